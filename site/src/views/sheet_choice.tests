import test_tabs { css, open_tab, wait }
import ../helpers/drill_steps {
  gauge, heading, pass, place, show_up_to, stop_for, switch_rule, verdict,
}
import ../helpers/samples { fifty_three }
import ../helpers/saves { open_pair, open_sheet }

with test_tabs

const climb_rule = "6 in a row, all rising or all falling"

test "a batch is labeled and read out in the sheet's own figures" {
  tab = open_sheet("25", "25.03", "25.01 25.03 24.99 24.995 25.0301")
  expect heading(tab) == "Chart 1: Bore" and not tab.is_visible(css(".welcome"))
  expect tab.texts(css(".figure")).join(" ") == "24.97 24.98 24.99 25.00 25.01 25.02 25.03"
  expect gauge(tab) == "Point 1 of 5 25.01 mm"
  expect not tab.texts(css(".drill"))[0].contains("scatter")
  show_up_to(tab, 5)
  expect gauge(tab) == "Point 5 of 5 25.0301 mm"
  stop_for(tab, [5])
  expect verdict(tab) == "Caught on the dot"
}

test "a member takes the batches in order, is told when they've finished, and gets made-up charts" {
  tab = open_sheet("50", "56", fifty_three)
  for (number, size) in [(1, 25), (2, 25), (3, 3)] {
    expect place(tab) == "Batch {number}, mm: Point 1 of {size}"
    expect tab.texts(css(".progress")) == ["Guest has answered {number - 1} of 3 batches."]
    pass(tab)
    expect verdict(tab) == "Rightly passed"
    tab.click("Next chart")
  }

  expect tab.is_visible("Guest has finished this sheet, and now gets made-up charts.")
  expect heading(tab) == "Chart 4: Biscuit oven"
}

test "a place outlasts a reload and a change of member or sheet, but not of the active rules" {
  tab = open_pair()
  show_up_to(tab, 7)
  tab.type("Whose turn", "Bo")
  expect place(tab) == "Batch 1, mm: Point 1 of 25"
  show_up_to(tab, 3)
  tab.type("Whose turn", "Guest")
  expect place(tab) == "Batch 1, mm: Point 7 of 25"
  tab.reload()
  expect place(tab) == "Batch 1, mm: Point 7 of 25"

  for (choice, title) in [("Torque", "Torque"), ("Made-up charts", "Gear hobbing")] {
    tab.type("Drill on", choice)
    expect heading(tab) == "Chart 1: {title}"
    tab.reload()
    expect heading(tab) == "Chart 1: {title}"
  }

  // The list of sheets has the focus, and the keys still work.
  tab.type("Drill on", "Bore")
  tab.press("n")
  expect place(tab) == "Batch 1, mm: Point 8 of 25"

  switch_rule(tab, climb_rule)
  expect place(tab) == "Batch 1, mm: Point 1 of 25"
  switch_rule(tab, climb_rule)
  tab.type("Whose turn", "Bo")
  expect place(tab) == "Batch 1, mm: Point 1 of 25"
}

test "the feed runs through a batch, and its place is saved too" {
  tab = open_pair()
  tab.click("Auto-feed")
  wait(3700ms)
  tab.reload()
  expect place(tab) == "Batch 1, mm: Point 4 of 25"
}

test "two tabs keep to one place, and give one call for a batch" {
  (first, second) = (open_pair(), open_tab("/"))
  show_up_to(first, 4)
  second.click("Next point")
  expect place(first) == "Batch 1, mm: Point 5 of 25"
  second.click("Stop the line")
  pass(first)
  expect place(second) == "Batch 2, mm: Point 1 of 25" and verdict(first) == "Rightly passed"
}

test "a sheet goes on when nothing can be saved" {
  tab = open_pair()
  tab.set_storage_full(true)
  pass(tab)
  tab.click("Next chart")
  expect place(tab) == "Batch 2, mm: Point 1 of 25"
}
