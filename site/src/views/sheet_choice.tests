import test_tabs { BrowserTab, css, open_tab, wait }
import ../helpers/careful_learner { play_carefully }
import ../helpers/circles { circle_with }
import ../helpers/drill_steps {
  gauge, heading, latest_reading, pass, place, reasons, show_up_to, stop_for, switch_rule, verdict,
}
import ../helpers/samples { fifty_three, typed_sheet }
import ../helpers/saves { open_circle_as, open_pair, open_sheet, saved_text }
import ../helpers/sheet_steps { remove_sheet, revise }
import ../rules/sheet_form { SheetForm }

with test_tabs

const climb_rule = "6 in a row, all rising or all falling"

test "a batch is labeled and read out in the sheet's own figures" {
  tab = open_sheet("25", "25.03", "25.01 25.03 24.99 24.995 25.0301")
  expect heading(tab) == "Chart 1: Bore" and not tab.is_visible(css(".welcome"))
  expect tab.texts(css(".figure")).join(" ") == "24.97 24.98 24.99 25.00 25.01 25.02 25.03"
  expect gauge(tab) == "Point 1 of 5 25.01 mm"
  expect not tab.texts(css(".drill"))[0].contains("scatter")
  show_up_to(tab, 5)
  expect gauge(tab) == "Point 5 of 5 25.0301 mm"
  stop_for(tab, [5])
  expect verdict(tab) == "Caught on the dot"
}

test "a member takes the batches in order, is told when they've finished, and gets made-up charts" {
  tab = open_sheet("50", "56", fifty_three)
  for (number, size) in [(1, 25), (2, 25), (3, 3)] {
    expect place(tab) == "Batch {number}, mm: Point 1 of {size}"
    expect tab.texts(css(".progress")) == ["Guest has answered {number - 1} of 3 batches."]
    pass(tab)
    expect verdict(tab) == "Rightly passed"
    tab.click("Next chart")
  }

  expect tab.is_visible("Guest has finished this sheet, and now gets made-up charts.")
  expect heading(tab) == "Chart 4: Biscuit oven"
}

test "a place outlasts a reload and a change of member or sheet, but not of the active rules" {
  tab = open_pair()
  show_up_to(tab, 7)
  tab.type("Whose turn", "Bo")
  expect place(tab) == "Batch 1, mm: Point 1 of 25"
  show_up_to(tab, 3)
  tab.type("Whose turn", "Guest")
  expect place(tab) == "Batch 1, mm: Point 7 of 25"
  tab.reload()
  expect place(tab) == "Batch 1, mm: Point 7 of 25"

  for (choice, title) in [("Torque", "Torque"), ("Made-up charts", "Gear hobbing")] {
    tab.type("Drill on", choice)
    expect heading(tab) == "Chart 1: {title}"
    tab.reload()
    expect heading(tab) == "Chart 1: {title}"
  }

  // The list of sheets has the focus, and the keys still work.
  tab.type("Drill on", "Bore")
  tab.press("n")
  expect place(tab) == "Batch 1, mm: Point 8 of 25"

  switch_rule(tab, climb_rule)
  expect place(tab) == "Batch 1, mm: Point 1 of 25"
  switch_rule(tab, climb_rule)
  tab.type("Whose turn", "Bo")
  expect place(tab) == "Batch 1, mm: Point 1 of 25"
}

test "the feed runs through a batch, and its place is saved too" {
  tab = open_pair()
  tab.click("Auto-feed")
  wait(3700ms)
  tab.reload()
  expect place(tab) == "Batch 1, mm: Point 4 of 25"
}

test "two tabs keep to one place, and give one call for a batch" {
  (first, second) = (open_pair(), open_tab("/"))
  show_up_to(first, 4)
  second.click("Next point")
  expect place(first) == "Batch 1, mm: Point 5 of 25"
  second.click("Stop the line")
  pass(first)
  expect place(second) == "Batch 2, mm: Point 1 of 25" and verdict(first) == "Rightly passed"
}

test "a sheet goes on when nothing can be saved" {
  tab = open_pair()
  tab.set_storage_full(true)
  pass(tab)
  tab.click("Next chart")
  expect place(tab) == "Batch 2, mm: Point 1 of 25"
}

test "a false alarm's near miss takes any of the next three places, among the batches" {
  set_time_limit(2m)
  var orders = Set<Text>()
  tab = open_pair()
  switch_rule(tab, climb_rule)
  show_up_to(tab, 25)
  saved = saved_text(tab)
  for _ in 0..30 {
    tab.store(:local, "circle", saved)
    tab.reload()
    stop_for(tab, [20, 21, 22, 23, 24, 25])
    expect verdict(tab) == "False alarm"

    var order = List<Text>()
    for _ in 0..3 {
      tab.click("Next chart")
      pass(tab)
      is_near_miss = reasons(tab).contains("It came close to “8 in a row on one side")
      order.push(if is_near_miss { "Near miss" } else { place(tab).cut(',').0 })
    }

    orders.add(order.join(", "))
    if orders.size == 3 { break }
  }

  expect orders == Set.of([
    Text("Near miss, Batch 2, Batch 3"),
    "Batch 2, Near miss, Batch 3",
    "Batch 2, Batch 3, Near miss",
  ])
}

test "a spike that's fainter than any made-up one is back within 3 charts, though its sheet has gone" {
  tab = open_sheet("25", "25.03", "25.01 25.03 24.99 24.995 25.0301")
  pass(tab)
  expect verdict(tab) == "Missed signal" and not reasons(tab).contains("chance")
  remove_sheet(tab, "Bore")
  tab.click("Drill")
  expect not tab.is_visible("Drill on")

  var waited = 0
  while not heading(tab).ends_with("Bore") {
    play_carefully(tab)
    tab.click("Next chart")
    waited += 1
    expect waited < 3
  }

  show_up_to(tab, 5)
  expect gauge(tab) == "Point 5 of 5 25.0301 mm"
  stop_for(tab, [5])
  expect verdict(tab) == "Caught on the dot"
  expect tab.is_visible("This batch came again as a return, so it changes no call on the sheet.")
}

// Passes a batch whose spike is fainter than any made-up one, so that the batch has to come again.
fn after_missing_bore() -> BrowserTab {
  bore = SheetForm { ..typed_sheet("50", "56", "49 51 56.0001 51 49"), unit: "in" }
  tab = open_circle_as(circle_with([bore]))
  pass(tab)
  tab
}

// Goes to the drill, and answers whatever comes first, until the batch comes again.
fn go_to_return(tab: BrowserTab) {
  tab.click("Drill")
  if tab.is_visible("Drill on") { tab.type("Drill on", "Made-up charts") }
  for _ in 0..3 {
    if place(tab).starts_with("Batch") { return }
    play_carefully(tab)
    tab.click("Next chart")
  }

  panic("the batch didn't come again")
}

// Catches the spike, and returns the logbook's rows.
fn catch_return(tab: BrowserTab) -> List<Text> {
  show_up_to(tab, 3)
  stop_for(tab, [3])
  expect verdict(tab) == "Caught on the dot"
  tab.click("Report")
  tab.texts(css(".logbook tbody tr"))
}

test "a batch that comes again has its sheet's present name and unit, unless the limit has changed" {
  (limit, name, unit) = each(("56", "Shaft", "mm"), ("57", "Bore", "in"))
  tab = after_missing_bore()
  revise(tab, "Bore", [("Name", "Shaft"), ("Unit, if any", "mm"), ("Upper limit", limit)])
  go_to_return(tab)
  expect heading(tab).ends_with(": {name}") and gauge(tab) == "Point 1 of 5 49 {unit}"
  rows = catch_return(tab)
  expect rows[0].contains(" {name}, batch 1, as a return Caught on the dot")
  expect rows[rows.size - 1].starts_with("1 Bore, batch 1 Missed signal")
}

// What may happen to the sheet after it's renamed, and whether it then still has the batch.
table Change  | keeps_batch: Bool | field: Str     | typed: Str {
  retyped     | true              | "Measurements" | "49.0 51 56.0001 51 49"
  rows_after  | true              | "Measurements" | "49 51 56.0001 51 49 51"
  rows_before | true              | "Measurements" | "51 49 51 56.0001 51 49"
  row_between | false             | "Measurements" | "49 51 56.0001 50 51 49"
  new_figure  | false             | "Measurements" | "49 51 56.0001 51 48"
  new_center  | false             | "Center line"  | "49.5"
  new_limit   | false             | "Upper limit"  | "57"
  removed     | false             | ""             | ""
}

test "whatever happens to its sheet, and even once it's on the screen, a return is named as it should be" {
  set_time_limit(2m)
  (change, is_under_way) = (each(Change.all), each(false, true))
  tab = after_missing_bore()
  if is_under_way {
    go_to_return(tab)
    show_up_to(tab, 2)
  }

  revise(tab, "Bore", [("Name", "Shaft"), ("Unit, if any", "mm")])
  if change == :removed {
    remove_sheet(tab, "Shaft")
  } else {
    revise(tab, "Shaft", [(change.field, change.typed.replace(" ", "\n"))])
  }

  go_to_return(tab)
  (name, unit) = if change.keeps_batch { ("Shaft", "mm") } else { ("Bore", "in") }
  expect heading(tab).ends_with(": {name}")
  expect place(tab) == "Batch 1, {unit}: Point {if is_under_way { 2 } else { 1 }} of 5"
  expect catch_return(tab)[0].contains(" {name}, batch 1, as a return ")
}

test "a return that's missed again keeps the name that it had that time, once its sheet has gone" {
  tab = after_missing_bore()
  revise(tab, "Bore", [("Name", "Shaft")])
  go_to_return(tab)
  pass(tab)
  remove_sheet(tab, "Shaft")
  tab.click("Drill")
  expect verdict(tab) == "Missed signal" and heading(tab).ends_with(": Shaft")
  tab.click("Next chart")
  go_to_return(tab)
  expect heading(tab).ends_with(": Shaft")
}

test "a bolder signal comes back made up, and the sheet then resumes" {
  tab = open_sheet("50", "56", "500 {"49 51 ".repeat(49)}")
  pass(tab)
  var batches = List<Text>(), peaks = List<Int>()
  for _ in 0..4 {
    tab.click("Next chart")
    if heading(tab).ends_with("Bore") {
      batches.push(place(tab).cut(',').0)
      pass(tab)
    } else {
      play_carefully(tab)
      expect reasons(tab).starts_with("Spike")
      peaks.push(latest_reading(tab).abs())
    }
  }

  expect batches == ["Batch 2", "Batch 3", "Batch 4"] and peaks is [31..=36]
}

test "a batch doesn't come again once another rule would be first in it, and its return is made up" {
  cluster_rule = "2 of 3 in a row beyond 2σ, on the same side"
  tab = open_sheet("50", "56", "55 55 49 56.0001 51")
  switch_rule(tab, cluster_rule)
  pass(tab)
  expect verdict(tab) == "Missed signal" and reasons(tab).starts_with("Spike: point 4 was above")
  expect tab.has_text(css(".outlook"), "It's already as faint as they come.")
  switch_rule(tab, cluster_rule)

  var has_returned = false
  for _ in 0..3 {
    expect not heading(tab).ends_with("Bore")
    play_carefully(tab)
    if reasons(tab).starts_with("Spike") and latest_reading(tab).abs() == 31 { has_returned = true }
    tab.click("Next chart")
  }

  expect has_returned
}
