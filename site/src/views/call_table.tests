import test_tabs { BrowserTab, css }
import ../helpers/answers { passed, stopped }
import ../helpers/circles { circle_with, grown_by_ones }
import ../helpers/drill_steps { heading, pass, place, show_up_to, stop_for }
import ../helpers/samples { fifty_three, starting_with, typed_sheet }
import ../helpers/saves { open_circle_as, open_pair, saved_circle }
import ../helpers/sheet_steps { calls, start_edit }
import ../rules/chart { Chart }
import ../rules/sheet_form

with test_tabs

const both_calls = "1 False alarm stopped at point 25 Rightly passed ran to point 25"

// Guest raises a false alarm on batch 1, and then it's Bo's turn.
fn after_false_alarm() -> BrowserTab {
  tab = open_pair()
  show_up_to(tab, 25)
  stop_for(tab, [20, 21, 22, 23, 24, 25])
  tab.type("Whose turn", "Bo")
  tab
}

fn after_both_calls() -> BrowserTab {
  tab = after_false_alarm()
  pass(tab)
  tab
}

test "a batch's calls are hidden until the member whose turn it is has answered it" {
  tab = after_false_alarm()
  show_up_to(tab, 25)
  expect calls(tab) == ["Batch Guest Bo", "1 – –", "2 – –", "3 – –"]
  tab.type("Whose turn", "Guest")
  expect calls(tab)[1] == "1 False alarm stopped at point 25 Not answered"

  tab.type("Whose turn", "Bo")
  tab.click("Drill")
  pass(tab)
  expect calls(tab)[1..3] == [both_calls, "2 – –"]
}

test "a new name keeps the calls, and a new limit clears them but not logs or what's owed" {
  tab = after_both_calls()
  start_edit(tab, "Bore", [("Name", "Shaft")])
  tab.click("Save")
  expect calls(tab)[1] == both_calls

  before = saved_circle(tab)
  start_edit(tab, "Shaft", [("Upper limit", "53")])
  tab.click("Save")
  tab.press("escape")
  expect saved_circle(tab) == before
  for control in ["Save", "Change and clear"] { tab.click(control) }
  expect calls(tab)[1] == "1 – –"

  after = saved_circle(tab)
  expect after.members == before.members and after.members[0].upcoming.has(:near_miss(:run(8)))
  expect after.binder.sheets[0].place_of(1)?.batch.number == 1
  tab.click("Drill")
  expect place(tab) == "Batch 1, mm: Point 1 of 25" and heading(tab) == "Chart 2: Shaft"
  expect tab.texts(css(".limit .figure")) == ["47", "53"]
  pass(tab)
  expect calls(tab)[1] == "1 Not answered Rightly passed ran to point 25"
}

test "a new name and unit keep a place, and show on the batch that's under way" {
  tab = open_pair()
  show_up_to(tab, 7)
  start_edit(tab, "Bore", [("Name", "Shaft")])
  tab.click("Save")
  start_edit(tab, "Shaft", [("Unit, if any", "µm")])
  tab.click("Save")
  tab.click("Drill")
  expect heading(tab) == "Chart 1: Shaft" and place(tab) == "Batch 1, µm: Point 7 of 25"
}

test "changing the rules alters no call, and a removed member leaves the table" {
  tab = after_both_calls()
  for control in ["Rules", "Nelson"] { tab.click(control) }
  expect calls(tab)[1] == both_calls
  for control in ["Circle", "Remove Guest", "Remove"] { tab.click(control) }
  expect calls(tab)[..2] == ["Batch Bo", "1 Rightly passed ran to point 25"]
}

test "a call outlasts the logbook's 30 charts" {
  var kept = circle_with([typed_sheet("50", "56", fifty_three)])
  rules = kept.rulebook.active()
  kept.record(1, stopped(Chart.of_batch(rules, kept.binder.sheets[0].batch(1)), 9, [8]), 0)
  for _ in 0..30 { kept.record(1, passed(starting_with(rules, [])), 0) }

  expect kept.learner().log.all(entry => entry.source is none)
  expect calls(open_circle_as(kept))[1] == "1 False alarm stopped at point 9"
}

test "a sheet of many short batches has them all in its table, a page at a time" {
  tab = open_circle_as(grown_by_ones(26))
  expect calls(tab)[25..] == ["25 Rightly passed ran to point 1"]
  tab.click("Next page")
  expect calls(tab)[1..] == ["26 Rightly passed ran to point 1", "27 –"]

  start_edit(tab, "Bore", [("Upper limit", "57")])
  tab.click("Save")
  tab.click("Change and clear")
  expect calls(tab)[1..] == ["1 –", "2 –"] and not tab.is_visible("Next page")
}

test "the longest names, unit and figures fit a small phone" {
  set_time_limit(2m)
  (least, most) = ("-999999.9999", "999999.9998")
  form = typed_sheet(least, most, "{least} {most} ".repeat(250), name: "W".repeat(24))
  var kept = circle_with([sheet_form.SheetForm { ..form, unit: "W".repeat(200) }])
  kept.rename(1, "Guest", "M".repeat(24))
  tab = open_circle_as(kept)
  tab.resize(340, 700)
  stop_for(tab, [1])
  for screen in ["Drill", "Sheets", "Report"] {
    tab.click(screen)
    expect not tab.overflows_horizontally(css("html"))
    if screen == "Drill" { expect not tab.overflows_horizontally(css(".bench")) }
  }
}

test "nothing breaks under random use with sheets" {
  set_time_limit(3m)
  after_false_alarm().run_random_steps(120)
}
