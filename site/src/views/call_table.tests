import test_tabs
import ../helpers/answers { passed, stopped }
import ../helpers/circles { circle_with, grown_by_ones }
import ../helpers/drill_steps { pass, show_up_to }
import ../helpers/samples { fifty_three, starting_with, typed_sheet }
import ../helpers/saves { after_both_calls, after_false_alarm, both_calls, open_circle_as }
import ../helpers/sheet_steps { calls, start_edit }
import ../rules/chart { Chart }

with test_tabs

test "a batch's calls are hidden until the member whose turn it is has answered it" {
  tab = after_false_alarm()
  show_up_to(tab, 25)
  expect calls(tab) == ["Batch Guest Bo", "1 – –", "2 – –", "3 – –"]
  tab.type("Whose turn", "Guest")
  expect calls(tab)[1] == "1 False alarm stopped at point 25 Not answered"

  tab.type("Whose turn", "Bo")
  tab.click("Drill")
  pass(tab)
  expect calls(tab)[1..3] == [both_calls, "2 – –"]
}

test "changing the rules alters no call, and a removed member leaves the table" {
  tab = after_both_calls()
  for control in ["Rules", "Nelson"] { tab.click(control) }
  expect calls(tab)[1] == both_calls
  for control in ["Circle", "Remove Guest", "Remove"] { tab.click(control) }
  expect calls(tab)[..2] == ["Batch Bo", "1 Rightly passed ran to point 25"]
}

test "a call outlasts the logbook's 30 charts" {
  var kept = circle_with([typed_sheet("50", "56", fifty_three)])
  rules = kept.rulebook.active()
  kept.record(1, stopped(Chart.of_batch(rules, kept.binder.sheets[0].batch(1)), 9, [8]), 0)
  for _ in 0..30 { kept.record(1, passed(starting_with(rules, [])), 0) }

  expect kept.learner().log.all(entry => entry.source is none)
  expect calls(open_circle_as(kept))[1] == "1 False alarm stopped at point 9"
}

test "a sheet of many short batches has them all in its table, a page at a time" {
  tab = open_circle_as(grown_by_ones(26))
  expect calls(tab)[25..] == ["25 Rightly passed ran to point 1"]
  tab.click("Next page")
  expect calls(tab)[1..] == ["26 Rightly passed ran to point 1", "27 –"]

  start_edit(tab, "Bore", [("Upper limit", "57")])
  tab.click("Save")
  tab.click("Change and clear")
  expect calls(tab)[1..] == ["1 –", "2 –"] and not tab.is_visible("Next page")
}
