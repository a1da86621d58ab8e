import test_tabs { BrowserTab, css, open_tab, role }
import ../helpers/circles { circle_with, pair_with }
import ../helpers/drill_steps { heading, pass, place, reasons, show_up_to, stop_for, verdict }
import ../helpers/samples { in_turn, typed_sheet }
import ../helpers/saves { open_circle_as, open_owed, saved_circle }
import ../helpers/sheet_steps { add_rows, calls, remove_sheet, start_adding_rows }
import ../rules/sheet_form { SheetForm }

with test_tabs

// Guest and Bo, with a chosen sheet of this many rows.
fn open_rows(count: Int) -> BrowserTab {
  open_circle_as(pair_with([typed_sheet("50", "56", in_turn(count))]))
}

fn refusal(tab: BrowserTab, rows: Str) -> Text {
  before = tab.stored(:local, "circle")
  tab.type("Measurements", rows)
  tab.click("Add")
  expect tab.value("Measurements") == rows and tab.stored(:local, "circle") == before
  tab.texts(role(:alert)).join("")
}

fn pass_batches(tab: BrowserTab, count: Int) {
  for _ in 0..count {
    pass(tab)
    tab.click("Next chart")
  }
}

fn size_text(tab: BrowserTab) -> Text { tab.texts(css(".sheet hgroup p"))[0].cut('.').0 }
fn progress(tab: BrowserTab) -> Text { tab.texts(css(".progress")).join("") }

fn saved_rows(tab: BrowserTab) -> Text {
  SheetForm.of(saved_circle(tab).binder.sheets[0].contents).rows
}

const passed_by_guest = "Rightly passed ran to point 25 Not answered"

test "a member who had finished goes back to the sheet at once, and the made-up chart costs nothing" {
  tab = open_rows(50)
  pass_batches(tab, 2)
  expect progress(tab) == "Guest has finished this sheet, and now gets made-up charts."
  show_up_to(tab, 4)
  add_rows(tab, "50\n52\n57\n49\n51")
  expect size_text(tab) == "55 measurements"
  expect calls(tab)[1..] == ["1 {passed_by_guest}", "2 {passed_by_guest}", "3 – –"]

  tab.click("Drill")
  expect progress(tab) == "Guest has answered 2 of 3 batches."
  expect place(tab) == "Batch 3, mm: Point 1 of 5"
  show_up_to(tab, 3)
  stop_for(tab, [3])
  expect verdict(tab) == "Caught on the dot"
  tab.click("Report")
  expect tab.count(css(".logbook tbody tr")) == 3
}

test "added rows are saved, and leave everyone's place as it was" {
  tab = open_rows(50)
  pass_batches(tab, 1)
  show_up_to(tab, 7)
  add_rows(tab, in_turn(30))
  tab.reload()
  kept = saved_circle(tab).binder.sheets[0]
  expect [1, 2, 3, 4].map(number => Int(kept.batch(number).figures.size)) == [25, 25, 25, 5]
  expect place(tab) == "Batch 2, mm: Point 7 of 25"
  tab.type("Whose turn", "Bo")
  expect place(tab) == "Batch 1, mm: Point 1 of 25"
  expect calls(tab)[1..] == ["1 – –", "2 – –", "3 – –", "4 – –"]
  expect size_text(tab) == "80 measurements"
}

test "a verdict, a logbook and a near miss outlast added rows, which come next but for it" {
  tab = open_rows(50)
  pass_batches(tab, 1)
  show_up_to(tab, 25)
  stop_for(tab, [25])
  (members, answered) = (saved_circle(tab).members, calls(tab))
  add_rows(tab, in_turn(25))
  expect saved_circle(tab).members == members and calls(tab) == answered + ["3 – –"]
  tab.click("Drill")
  expect verdict(tab) == "False alarm"

  due_at = members[0].upcoming.find_where(plan => plan is not none) else panic("nothing is owed")
  for at in 0..=max(due_at, 1) {
    tab.click("Next chart")
    expect place(tab).starts_with("Batch 3") == (at == if due_at == 0 { 1 } else { 0 })
    pass(tab)
    if at == due_at { expect reasons(tab).contains("It came close to") }
  }
}

test "a follow-up that's under way doesn't give way to added rows" {
  tab = open_owed([none, :near_miss(:run(8)), none], circle_with([
    typed_sheet("50", "56", in_turn(5)),
  ]))
  pass_batches(tab, 1)
  show_up_to(tab, 4)
  add_rows(tab, in_turn(6))
  tab.click("Drill")
  expect progress(tab) == "Guest has answered 1 of 2 batches."
  expect heading(tab) == "Chart 2: Bottling" and tab.count(css(".dot")) == 4
  pass_batches(tab, 1)
  expect place(tab) == "Batch 2, mm: Point 1 of 6"
}

test "a bad row is named within the pasted text, blank text is refused, and the text stays" {
  tab = open_rows(50)
  start_adding_rows(tab)
  expect refusal(tab, "51\n\n 49 \n50,5\n51").starts_with("Row 4, “50,5”, isn't a figure.")
  for blank in ["\n \n", ""] {
    expect refusal(tab, blank) == "Paste at least one measurement."
  }

  expect size_text(tab) == "50 measurements"

  tab.type("Measurements", "51\n\n 49 \n50.5\n51")
  expect not tab.is_visible(role(:alert))
  tab.click("Add")
  expect size_text(tab) == "54 measurements"
  expect saved_rows(tab) == "{in_turn(50)}\n51\n49\n50.5\n51"
}

const most = "A sheet takes up to 500 measurements."

test "rows that would take a sheet past 500 are refused, with how many would fit" {
  tab = open_rows(475)
  start_adding_rows(tab)
  expect refusal(tab, in_turn(26)) == "{most} You've pasted 26, and only 25 more would fit."
  tab.click("Cancel")
  add_rows(tab, in_turn(25))
  expect size_text(tab) == "500 measurements" and calls(tab)[1..].size == 20
  start_adding_rows(tab)
  expect refusal(tab, "50") == "{most} This one is full, so no more would fit."
}

test "one added row is a batch that's marked exactly, and a new name then keeps every call" {
  (row, expected) = each(("56.0001", "Caught on the dot"), ("56", "Rightly passed"))
  tab = open_rows(50)
  pass_batches(tab, 2)
  add_rows(tab, row)
  tab.click("Drill")
  expect place(tab) == "Batch 3, mm: Point 1 of 1"
  if row == "56" { pass(tab) } else { stop_for(tab, [1]) }
  expect verdict(tab) == expected

  answered = calls(tab)
  tab.click("Edit Bore")
  expect tab.value("Measurements") == "{in_turn(50)}\n{row}"
  tab.type("Name", "Shaft")
  tab.click("Save")
  expect not tab.is_visible(css("dialog")) and tab.is_visible("Shaft")
  expect calls(tab) == answered and answered[3].starts_with("3 {expected}")
}

test "a short batch grows around someone's point, but not once it has been answered" {
  tab = open_rows(6)
  show_up_to(tab, 6)
  add_rows(tab, in_turn(2))
  tab.click("Drill")
  expect place(tab) == "Batch 1, mm: Point 6 of 8"
  pass_batches(tab, 1)

  add_rows(tab, in_turn(4))
  expect calls(tab)[1..] == ["1 Rightly passed ran to point 8 Not answered", "2 – –"]
  tab.reload()
  expect place(tab) == "Batch 2, mm: Point 1 of 4"
  tab.type("Whose turn", "Bo")
  expect place(tab) == "Batch 1, mm: Point 1 of 8"
}

test "the keys go on to a batch of one point, and answer it" {
  tab = open_rows(25)
  add_rows(tab, "51")
  tab.click("Drill")
  pass(tab)
  for key in ["n", "p"] { tab.press(key) }
  expect progress(tab) == "Guest has finished this sheet, and now gets made-up charts."
}

test "two tabs that add at once lose no row, and go by the sheet as it is now" {
  (tab, other) = (open_rows(496), open_tab("/"))
  start_adding_rows(tab)
  add_rows(other, "50.10\n50.20")
  expect refusal(tab, "1\n2\n3") == "{most} You've pasted 3, and only 2 more would fit."
  tab.type("Measurements", "-.5")
  tab.click("Add")
  expect saved_rows(other) == "{in_turn(496)}\n50.10\n50.20\n−0.5"

  start_adding_rows(tab)
  remove_sheet(other, "Bore")
  expect refusal(tab, "50") == "This sheet has been removed, so nothing was added."
}
