import json
import test_tabs { BrowserTab, css, open_tab }
import ./helpers/careful_learner { play_next, watch_for_signal }
import ./helpers/drill_steps {
  heading, latest_reading, pass, percent, reasons, show_up_to, stop_for, switch_rule, verdict,
}
import ./helpers/samples { clear_run, passed_to }
import ./helpers/saves { open_after, open_owed, open_with, saved_circle, saved_text }
import ./rules/circle { Circle }
import ./rules/member { Member }

with test_tabs

test "a finished chart is remembered after a reload, and an unfinished one starts again" {
  tab = open_tab("/")
  stop_for(tab, [1])
  expect heading(tab) == "Chart 1: Gear hobbing"
  tab.click("Next chart")
  show_up_to(tab, 5)
  tab.reload()
  expect heading(tab) == "Chart 2: Bottling" and tab.count(css(".dot")) == 1
}

test "two tabs can't both answer the same chart" {
  (first, second) = (open_tab("/"), open_tab("/"))
  show_up_to(second, 4)
  second.click("Stop the line")
  stop_for(first, [1])
  expect heading(second) == "Chart 2: Bottling" and second.count(css(".dot")) == 1
  stop_for(second, [1])
  first.click("Next chart")
  expect heading(first) == "Chart 3: Wheel assembly"
}

test "the drill goes on when nothing can be saved" {
  tab = open_tab("/")
  tab.set_storage_full(true)
  stop_for(tab, [1])
  tab.click("Next chart")
  expect heading(tab) == "Chart 2: Bottling"
}

test "saved data that breaks a rule is set aside" {
  tab = open_tab("/")
  stop_for(tab, [1])
  text = saved_text(tab)
  tab.store(:local, "circle", text.replace("true", "false"))
  tab.reload()
  expect heading(tab) == "Chart 1: Gear hobbing"
}

test "a circle that can't be read is said to be so, and its text is kept" {
  tab = open_tab("/")
  stop_for(tab, [1])
  expect not tab.is_visible(css("main > .alert"))
  saved = saved_text(tab)

  // A later version of the page might save a kind of follow-up that this one doesn't know.
  unknown = saved.replace("near_miss", "rematch")
  tab.store(:local, "circle", unknown)
  tab.reload()
  expect tab.has_text(css("main > .alert"), "couldn't be read")
  stop_for(tab, [1])
  expect not tab.is_visible(css("main > .alert"))
  expect tab.stored(:local, "circle.unread") == unknown
}

test "the instructions make way for the second point, and don't come back" {
  tab = open_tab("/")
  expect tab.is_visible("Would you know when to stop the line?")
  tab.click("Next point")
  expect not tab.is_visible(css(".welcome"))
  stop_for(tab, [1])
  tab.click("Next chart")
  expect not tab.is_visible(css(".welcome"))
}

// How far the furthest point of the marked signal is from the center line, in tenths of a sigma.
fn furthest_of_signal(tab: BrowserTab) -> F64 {
  var furthest = 0.0
  for nth in 1..=tab.count(css("circle.fit")) {
    height = percent(tab, "circle:nth-child({nth} of .fit)", "cy")
    furthest = max(furthest, (50.0 - height).abs() / 1.25)
  }

  furthest
}

test "a missed run is back within three charts, closer to the center line" {
  tab = open_with(:signal(:run(8), :subtle))
  pass(tab)
  expect furthest_of_signal(tab) > 5.0

  // Only a follow-up is ever this faint.
  var has_returned = false
  for _ in 0..3 {
    if play_next(tab).starts_with("Long run") and furthest_of_signal(tab) <= 5.0 {
      has_returned = true
    }
  }

  expect has_returned
}

test "a false alarm for a spike brings one that falls just short within three charts" {
  tab = open_with(:near_miss(:spike(3)))
  while latest_reading(tab).abs() < 27 { tab.click("Next point") }
  stop_for(tab, [tab.count(css(".dot"))])
  expect verdict(tab) == "False alarm"

  var told = ""
  for _ in 0..3 { told += play_next(tab) }
  expect told.contains("It came close to “1 point beyond 3σ”")
}

fn saved_learner(tab: BrowserTab) -> Member { saved_circle(tab).learner() }

fn stop_at_point_2(tab: BrowserTab) {
  show_up_to(tab, 2)
  stop_for(tab, [2])
  expect verdict(tab) == "False alarm"
}

fn expect_nothing_owed(tab: BrowserTab) {
  expect saved_learner(tab).upcoming == [none, none, none] and saved_learner(tab).waiting.is_empty()
}

fn expect_clear_run_next(tab: BrowserTab) {
  expect play_next(tab).starts_with("Long run") and furthest_of_signal(tab) <= 13.0
}

test "a return that's cut short is on the first chart that isn't the near miss" {
  tab = open_with(clear_run)
  for _ in 0..each(0..4) { tab.reload() }  // This varies the near miss's place.
  stop_at_point_2(tab)
  expect tab.texts(css(".outlook")) == [
    "A pattern that falls just short will come within 3 charts.",
    "The signal that you missed earlier is still to come.",
  ]

  near_miss_at =
    saved_learner(tab).upcoming.find_where(place => place is not none) else panic("none is due")
  run_at = if near_miss_at == 0 { 1 } else { 0 }
  for at in 0..=max(near_miss_at, run_at) {
    if at == run_at {
      expect_clear_run_next(tab)
    } else {
      expect play_next(tab).contains("It came close to") or at != near_miss_at
    }
  }

  expect_nothing_owed(tab)
}

test "a waiting return lets the follow-ups go first, through a reload and another's turn" {
  var circle = Circle()
  circle.add("Ana")
  circle.give_turn(2)
  tab = open_owed([clear_run, :near_miss(:spike(3)), passed_to(:climb(6), :clear)], circle)
  stop_at_point_2(tab)
  tab.reload()
  pass(tab)
  expect reasons(tab).contains("It came close to “1 point beyond 3σ”")

  tab.type("Whose turn", "Guest")
  stop_for(tab, [1])
  expect tab.count(css(".outlook")) == 1
  tab.type("Whose turn", "Ana")
  stop_for(tab, watch_for_signal(tab) else panic("there was no signal"))
  expect reasons(tab).starts_with("Steady")
  expect play_next(tab).contains("It came close to")
  expect_clear_run_next(tab)
  expect_nothing_owed(tab)
}

test "a return that's open in two tabs is cut short once, and the other tab moves on" {
  first = open_owed([clear_run, none, none], Circle())
  second = open_tab("/")
  show_up_to(second, 2)
  second.click("Stop the line")
  stop_at_point_2(first)
  expect saved_learner(second).waiting == [clear_run] and second.count(css(".dot")) == 1
  if saved_learner(second).upcoming[0] is not none {
    pass(second)
    second.click("Next chart")
  }

  stop_at_point_2(second)
  expect second.is_visible("The signal that you missed earlier is still to come.")
  expect saved_learner(first).waiting == [clear_run]
}

test "a missed run of 8 comes back as a run of 9 once Nelson is chosen" {
  tab = open_with(clear_run)
  for control in ["Rules", "Nelson", "Drill"] { tab.click(control) }
  pass(tab)
  expect reasons(tab).starts_with("Long run") and tab.count(css("circle.fit")) == 9
  expect furthest_of_signal(tab) <= 13.0
}

test "a return whose kind of rule is off for its chart is no longer owed" {
  tab = open_with(clear_run)
  run_rule = "8 in a row on one side of the center line"
  switch_rule(tab, run_rule)
  while watch_for_signal(tab) is not none { tab.reload() }
  pass(tab)
  expect verdict(tab) == "Rightly passed"
  switch_rule(tab, run_rule)
  expect_nothing_owed(tab)
}

test "a follow-up may be any of the next three charts" {
  set_time_limit(2m)
  tab = open_tab("/")
  var places = Set<Int>()
  for _ in 0..20 {
    tab.store(:local, "circle", json.encode(Circle()))
    tab.reload()
    stop_for(tab, [1])
    places.add(saved_learner(tab).upcoming.find_where(place => place is not none) else -1)
  }

  expect places == Set.of([0, 1, 2])
}

test "every screen fits a small phone" {
  set_time_limit(2m)
  tab = open_after([(:missed(3), :run(8)), (:false_alarm, :climb(6))])
  tab.resize(340, 700)
  stop_for(tab, [1])
  for screen in ["Drill", "Rules", "Sheets", "Report", "Circle"] {
    tab.click(screen)
    expect not tab.overflows_horizontally(css("html"))
  }
}

test "nothing breaks under random use" {
  set_time_limit(3m)
  open_after([(:missed(3), :run(8))]).run_random_steps(120)
}
