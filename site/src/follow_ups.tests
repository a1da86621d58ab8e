// When a follow-up comes, and to whom. What a return is like is in returns.tests.
import json
import test_tabs { css, open_tab }
import ./helpers/careful_learner { play_next }
import ./helpers/drill_steps {
  latest_reading, pass, place, reasons, show_up_to, stop_for, switch_rule, verdict,
}
import ./helpers/saves { open_pair, open_with, saved_circle, saved_text }
import ./rules/circle { Circle }

with test_tabs

test "a false alarm for a spike brings one that falls just short within three charts" {
  tab = open_with(:near_miss(:spike(3)))
  while latest_reading(tab).abs() < 27 { tab.click("Next point") }
  stop_for(tab, [tab.count(css(".dot"))])
  expect verdict(tab) == "False alarm"

  var told = ""
  for _ in 0..3 { told += play_next(tab) }
  expect told.contains("It came close to “1 point beyond 3σ”")
}

test "a follow-up may be any of the next three charts" {
  set_time_limit(2m)
  tab = open_tab("/")
  var places = Set<Int>()
  for _ in 0..20 {
    tab.store(:local, "circle", json.encode(Circle()))
    tab.reload()
    stop_for(tab, [1])
    places.add(saved_circle(tab).learner().upcoming.find_where(place => place is not none) else -1)
  }

  expect places == Set.of([0, 1, 2])
}

test "a false alarm's near miss takes any of the next three places, among the batches" {
  set_time_limit(2m)
  var orders = Set<Text>()
  tab = open_pair()
  switch_rule(tab, "6 in a row, all rising or all falling")
  show_up_to(tab, 25)
  saved = saved_text(tab)
  for _ in 0..30 {
    tab.store(:local, "circle", saved)
    tab.reload()
    stop_for(tab, [20, 21, 22, 23, 24, 25])
    expect verdict(tab) == "False alarm"

    var order = List<Text>()
    for _ in 0..3 {
      tab.click("Next chart")
      pass(tab)
      is_near_miss = reasons(tab).contains("It came close to “8 in a row on one side")
      order.push(if is_near_miss { "Near miss" } else { place(tab).cut(',').0 })
    }

    orders.add(order.join(", "))
    if orders.size == 3 { break }
  }

  expect orders == Set.of([
    Text("Near miss, Batch 2, Batch 3"),
    "Batch 2, Near miss, Batch 3",
    "Batch 2, Batch 3, Near miss",
  ])
}

test "a member's follow-up waits through another's turn and a reload, and is dealt to them" {
  var circle = Circle()
  circle.add("Ana")
  tab = open_with(:near_miss(:climb(6)), circle: circle)
  stop_for(tab, [1])
  tab.type("Whose turn", "Ana")
  show_up_to(tab, 3)
  tab.reload()
  pass(tab)
  expect reasons(tab).contains("It came close to “6 in a row, all rising or all falling”")
}
