// How a missed signal comes back on the page, from a made-up chart and then from a sheet.
import test_tabs { BrowserTab, css, open_tab }
import ./helpers/careful_learner { play_carefully, play_next, watch_for_signal }
import ./helpers/circles { circle_with }
import ./helpers/drill_steps {
  gauge, heading, latest_reading, pass, percent, place, reasons, show_up_to, stop_for, switch_rule,
  verdict,
}
import ./helpers/samples { clear_run, passed_to, typed_sheet }
import ./helpers/saves { open_circle_as, open_owed, open_sheet, open_with, saved_circle }
import ./helpers/sheet_steps { remove_sheet, revise }
import ./rules/circle { Circle }
import ./rules/member { Member }
import ./rules/sheet_form { SheetForm }

with test_tabs

fn saved_learner(tab: BrowserTab) -> Member { saved_circle(tab).learner() }

// How far the furthest point of the marked signal is from the center line, in tenths of a sigma.
fn furthest_of_signal(tab: BrowserTab) -> F64 {
  var furthest = 0.0
  for nth in 1..=tab.count(css("circle.fit")) {
    height = percent(tab, "circle:nth-child({nth} of .fit)", "cy")
    furthest = max(furthest, (50.0 - height).abs() / 1.25)
  }

  furthest
}

test "a missed run is back within three charts, closer to the center line" {
  tab = open_with(:signal(:run(8), :subtle))
  pass(tab)
  expect furthest_of_signal(tab) > 5.0

  // Only a follow-up is ever this faint.
  var has_returned = false
  for _ in 0..3 {
    if play_next(tab).starts_with("Long run") and furthest_of_signal(tab) <= 5.0 {
      has_returned = true
    }
  }

  expect has_returned
}

fn stop_at_point_2(tab: BrowserTab) {
  show_up_to(tab, 2)
  stop_for(tab, [2])
  expect verdict(tab) == "False alarm"
}

fn expect_nothing_owed(tab: BrowserTab) {
  expect saved_learner(tab).upcoming == [none, none, none] and saved_learner(tab).waiting.is_empty()
}

fn expect_clear_run_next(tab: BrowserTab) {
  expect play_next(tab).starts_with("Long run") and furthest_of_signal(tab) <= 13.0
}

test "a return that's cut short is on the first chart that isn't the near miss" {
  tab = open_with(clear_run)
  for _ in 0..each(0..4) { tab.reload() }  // This varies the near miss's place.
  stop_at_point_2(tab)
  expect tab.texts(css(".outlook")) == [
    "A pattern that falls just short will come within 3 charts.",
    "The signal that you missed earlier is still to come.",
  ]

  near_miss_at =
    saved_learner(tab).upcoming.find_where(place => place is not none) else panic("none is due")
  run_at = if near_miss_at == 0 { 1 } else { 0 }
  for at in 0..=max(near_miss_at, run_at) {
    if at == run_at {
      expect_clear_run_next(tab)
    } else {
      expect play_next(tab).contains("It came close to") or at != near_miss_at
    }
  }

  expect_nothing_owed(tab)
}

test "a waiting return lets the follow-ups go first, through a reload and another's turn" {
  var circle = Circle()
  circle.add("Ana")
  circle.give_turn(2)
  tab = open_owed([clear_run, :near_miss(:spike(3)), passed_to(:climb(6), :clear)], circle)
  stop_at_point_2(tab)
  tab.reload()
  pass(tab)
  expect reasons(tab).contains("It came close to “1 point beyond 3σ”")

  tab.type("Whose turn", "Guest")
  stop_for(tab, [1])
  expect tab.count(css(".outlook")) == 1
  tab.type("Whose turn", "Ana")
  stop_for(tab, watch_for_signal(tab) else panic("there was no signal"))
  expect reasons(tab).starts_with("Steady")
  expect play_next(tab).contains("It came close to")
  expect_clear_run_next(tab)
  expect_nothing_owed(tab)
}

test "a return that's open in two tabs is cut short once, and the other tab moves on" {
  first = open_owed([clear_run, none, none], Circle())
  second = open_tab("/")
  show_up_to(second, 2)
  second.click("Stop the line")
  stop_at_point_2(first)
  expect saved_learner(second).waiting == [clear_run] and second.count(css(".dot")) == 1
  if saved_learner(second).upcoming[0] is not none {
    pass(second)
    second.click("Next chart")
  }

  stop_at_point_2(second)
  expect second.is_visible("The signal that you missed earlier is still to come.")
  expect saved_learner(first).waiting == [clear_run]
}

test "a missed run of 8 comes back as a run of 9 once Nelson is chosen" {
  tab = open_with(clear_run)
  for control in ["Rules", "Nelson", "Drill"] { tab.click(control) }
  pass(tab)
  expect reasons(tab).starts_with("Long run") and tab.count(css("circle.fit")) == 9
  expect furthest_of_signal(tab) <= 13.0
}

test "a return whose kind of rule is off for its chart is no longer owed" {
  tab = open_with(clear_run)
  run_rule = "8 in a row on one side of the center line"
  switch_rule(tab, run_rule)
  while watch_for_signal(tab) is not none { tab.reload() }
  pass(tab)
  expect verdict(tab) == "Rightly passed"
  switch_rule(tab, run_rule)
  expect_nothing_owed(tab)
}

test "a bolder signal comes back made up, and the sheet then resumes" {
  tab = open_sheet("50", "56", "500 {"49 51 ".repeat(49)}")
  pass(tab)
  var batches = List<Text>(), peaks = List<Int>()
  for _ in 0..4 {
    tab.click("Next chart")
    if heading(tab).ends_with("Bore") {
      batches.push(place(tab).cut(',').0)
      pass(tab)
    } else {
      play_carefully(tab)
      expect reasons(tab).starts_with("Spike")
      peaks.push(latest_reading(tab).abs())
    }
  }

  expect batches == ["Batch 2", "Batch 3", "Batch 4"] and peaks is [31..=36]
}

test "a spike that's fainter than any made-up one is back within 3 charts, though its sheet has gone" {
  tab = open_sheet("25", "25.03", "25.01 25.03 24.99 24.995 25.0301")
  pass(tab)
  expect verdict(tab) == "Missed signal" and not reasons(tab).contains("chance")
  remove_sheet(tab, "Bore")
  tab.click("Drill")
  expect not tab.is_visible("Drill on")

  var waited = 0
  while not heading(tab).ends_with("Bore") {
    play_carefully(tab)
    tab.click("Next chart")
    waited += 1
    expect waited < 3
  }

  show_up_to(tab, 5)
  expect gauge(tab) == "Point 5 of 5 25.0301 mm"
  stop_for(tab, [5])
  expect verdict(tab) == "Caught on the dot"
  expect tab.is_visible("This batch came again as a return, so it changes no call on the sheet.")
}

test "a batch that comes again is logged as a return, and is drawn to its own scale" {
  tab = open_sheet("25", "25.03", "25.01 25.03 24.99 24.995 25.0301")
  pass(tab)
  for _ in 0..3 {
    tab.click("Next chart")
    pass(tab)
    if heading(tab).ends_with("Bore") { break }
  }

  tab.click("Report")
  expect tab.texts(css(".logbook tbody tr"))[0]
    .ends_with(" Bore, batch 1, as a return Missed signal 1 point beyond 3σ 0")

  // The spike is at 3.01σ, on a scale that reaches half a σ past it.
  expect percent(tab, ".logbook tbody tr:first-child circle", "cy").to_fixed(1) == "7.1"
}

test "a batch doesn't come again once another rule would be first in it, and its return is made up" {
  cluster_rule = "2 of 3 in a row beyond 2σ, on the same side"
  tab = open_sheet("50", "56", "55 55 49 56.0001 51")
  switch_rule(tab, cluster_rule)
  pass(tab)
  expect verdict(tab) == "Missed signal" and reasons(tab).starts_with("Spike: point 4 was above")
  expect tab.has_text(css(".outlook"), "It's already as faint as they come.")
  switch_rule(tab, cluster_rule)

  var has_returned = false
  for _ in 0..3 {
    expect not heading(tab).ends_with("Bore")
    play_carefully(tab)
    if reasons(tab).starts_with("Spike") and latest_reading(tab).abs() == 31 { has_returned = true }
    tab.click("Next chart")
  }

  expect has_returned
}

// Passes a batch whose spike is fainter than any made-up one, so that the batch has to come again.
fn after_missing_bore() -> BrowserTab {
  bore = SheetForm { ..typed_sheet("50", "56", "49 51 56.0001 51 49"), unit: "in" }
  tab = open_circle_as(circle_with([bore]))
  pass(tab)
  tab
}

// Goes to the drill, and answers whatever comes first, until the batch comes again.
fn go_to_return(tab: BrowserTab) {
  tab.click("Drill")
  if tab.is_visible("Drill on") { tab.type("Drill on", "Made-up charts") }
  for _ in 0..3 {
    if place(tab).starts_with("Batch") { return }
    play_carefully(tab)
    tab.click("Next chart")
  }

  panic("the batch didn't come again")
}

// Catches the spike, and returns the logbook's rows.
fn catch_return(tab: BrowserTab) -> List<Text> {
  show_up_to(tab, 3)
  stop_for(tab, [3])
  expect verdict(tab) == "Caught on the dot"
  tab.click("Report")
  tab.texts(css(".logbook tbody tr"))
}

test "a batch that comes again has its sheet's present name and unit, unless the limit has changed" {
  (limit, name, unit) = each(("56", "Shaft", "mm"), ("57", "Bore", "in"))
  tab = after_missing_bore()
  revise(tab, "Bore", [("Name", "Shaft"), ("Unit, if any", "mm"), ("Upper limit", limit)])
  go_to_return(tab)
  expect heading(tab).ends_with(": {name}") and gauge(tab) == "Point 1 of 5 49 {unit}"
  rows = catch_return(tab)
  expect rows[0].contains(" {name}, batch 1, as a return Caught on the dot")
  expect rows[rows.size - 1].starts_with("1 Bore, batch 1 Missed signal")
}

// What may happen to the sheet after it's renamed, and whether it then still has the batch.
table Change  | keeps_batch: Bool | field: Str     | typed: Str {
  retyped     | true              | "Measurements" | "49.0 51 56.0001 51 49"
  rows_after  | true              | "Measurements" | "49 51 56.0001 51 49 51"
  rows_before | true              | "Measurements" | "51 49 51 56.0001 51 49"
  row_between | false             | "Measurements" | "49 51 56.0001 50 51 49"
  new_figure  | false             | "Measurements" | "49 51 56.0001 51 48"
  new_center  | false             | "Center line"  | "49.5"
  new_limit   | false             | "Upper limit"  | "57"
  removed     | false             | ""             | ""
}

test "whatever happens to its sheet, and even once it's on the screen, a return is named as it should be" {
  set_time_limit(2m)
  (change, is_under_way) = (each(Change.all), each(false, true))
  tab = after_missing_bore()
  if is_under_way {
    go_to_return(tab)
    show_up_to(tab, 2)
  }

  revise(tab, "Bore", [("Name", "Shaft"), ("Unit, if any", "mm")])
  if change == :removed {
    remove_sheet(tab, "Shaft")
  } else {
    revise(tab, "Shaft", [(change.field, change.typed.replace(" ", "\n"))])
  }

  go_to_return(tab)
  (name, unit) = if change.keeps_batch { ("Shaft", "mm") } else { ("Bore", "in") }
  expect heading(tab).ends_with(": {name}")
  expect place(tab) == "Batch 1, {unit}: Point {if is_under_way { 2 } else { 1 }} of 5"
  expect catch_return(tab)[0].contains(" {name}, batch 1, as a return ")
}

test "a return that's missed again keeps the name that it had that time, once its sheet has gone" {
  tab = after_missing_bore()
  revise(tab, "Bore", [("Name", "Shaft")])
  go_to_return(tab)
  pass(tab)
  remove_sheet(tab, "Shaft")
  tab.click("Drill")
  expect verdict(tab) == "Missed signal" and heading(tab).ends_with(": Shaft")
  tab.click("Next chart")
  go_to_return(tab)
  expect heading(tab).ends_with(": Shaft")
}
