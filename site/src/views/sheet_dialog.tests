// Adding a sheet, editing one, and then editing one while another tab changes it.
import json
import test_tabs { BrowserTab, css, open_tab, role }
import ../helpers/circles { circle_with }
import ../helpers/drill_steps { heading, pass, place, show_up_to }
import ../helpers/samples { in_turn, typed_sheet }
import ../helpers/saves {
  after_both_calls, both_calls, open_pair, open_sheet, open_sheets, saved_circle,
}
import ../helpers/sheet_steps { add_rows, calls, listed_sheets, remove_sheet, revise, start_edit }
import ../rules/sheet_form { SheetForm }

with test_tabs

const bore = SheetForm {
  name: "Bore",
  unit: "mm",
  center: "25",
  limit: "25.03",
  rows: "25.01\n\n 25.02 \n25.03\n25.04\n25\n24.99",
}

fn add(tab: BrowserTab, form: SheetForm) {
  tab.click("Add a sheet")
  tab.type("Name", form.name)
  tab.type("Unit, if any", form.unit)
  tab.type("Center line", form.center)
  tab.type("Upper limit", form.limit)
  tab.type("Measurements", form.rows)
  tab.click("Save")
}

test "a bad row is named, nothing is saved, and the text stays for mending" {
  tab = open_tab("/")
  tab.click("Sheets")
  expect tab.has_text(css(".empty"), "There are no sheets yet.")
  rows = bore.rows.replace("25.03", "25,03")
  add(tab, SheetForm { ..bore, rows })
  expect tab.texts(role(:alert))[0].starts_with("Row 4, “25,03”, isn't a figure.")
  expect tab.value("Measurements") == rows and tab.stored(:local, "circle") is none

  tab.type("Measurements", rows.replace("25,03", "−0.5"))
  expect not tab.is_visible(role(:alert))
  tab.click("Save")
  expect not tab.is_visible(css("dialog"))
  tab.reload()
  tab.click("Sheets")
  expect listed_sheets(tab)
    == ["Bore 6 measurements. The center line is 25.00 mm, and the limits are 24.97 and 25.03 mm."]
}

test "a form's flaws are named one at a time, and a long row is cut short" {
  tab = open_tab("/")
  tab.click("Sheets")
  add(tab, typed_sheet("5O", "56,0", "49,51,49,51,49,51,49,51,49,51"))
  expect tab.texts(role(:alert))[0].starts_with("The center line isn't a figure.")
  for (field, typed, next_flaw) in [
    ("Center line", "50", "The upper limit isn't a figure."),
    ("Upper limit", "56", "Row 1, “49,51,49,51,49,51,49,51,…”, isn't a figure."),
  ] {
    tab.type(field, typed)
    expect not tab.is_visible(role(:alert))
    tab.click("Save")
    expect tab.texts(role(:alert))[0].starts_with(next_flaw)
  }

  expect tab.stored(:local, "circle") is none
}

test "too few or too many measurements, a limit on the center line and a taken name are refused" {
  (form, message) = each(
    (typed_sheet("0", "1", "1 ".repeat(4)), "A sheet takes 5 to 500 measurements, and this has 4."),
    (
      typed_sheet("0", "1", "1 ".repeat(501)),
      "A sheet takes 5 to 500 measurements, and this has 501.",
    ),
    (SheetForm { ..bore, limit: "25.0" }, "The upper limit has to be above the center line."),
    (SheetForm { ..bore, name: " torque " }, "Another sheet already has that name."),
  )

  tab = open_sheets(forms: [SheetForm { ..bore, name: "Torque" }])
  before = tab.stored(:local, "circle")
  add(tab, form)
  expect tab.texts(role(:alert)) == [message] and tab.stored(:local, "circle") == before
}

test "a ninth sheet is refused, before anything has been typed" {
  tab = open_sheets(forms: List.filled_by(7, at => SheetForm { ..bore, name: "Gauge {at}" }))
  add(tab, bore)
  tab.click("Add a sheet")
  expect tab.texts(role(:alert)) == ["The circle keeps 8 sheets at most. Remove one to make room."]
  expect tab.is_disabled("Save") and listed_sheets(tab).size == 8
}

test "a change of figures asks first, and declining keeps both the sheet and what was typed" {
  (field, typed) =
    each(("Center line", "25.001"), ("Upper limit", "26"), ("Measurements", bore.rows + "\n25"))

  tab = open_sheets(forms: [bore])
  before = listed_sheets(tab)
  tab.click("Edit Bore")
  tab.type(field, typed)
  tab.click("Save")
  tab.press("escape")
  expect listed_sheets(tab) == before and tab.value(field) == typed
  tab.click("Save")
  tab.click("Change and clear")
  expect listed_sheets(tab) != before and not tab.is_visible(css("dialog"))
}

test "a new name, a new unit or the same figure written another way asks nothing" {
  tab = open_sheets(forms: [bore])
  tab.click("Edit Bore")
  expect tab.value("Measurements") == "25.01\n25.02\n25.03\n25.04\n25\n24.99"
  tab.type("Name", "Shaft")
  tab.type("Unit, if any", "")
  tab.type("Upper limit", "+25.030")
  tab.click("Save")
  expect listed_sheets(tab)
    == ["Shaft 6 measurements. The center line is 25.000, and the limits are 24.970 and 25.030."]
}

test "a new name keeps the calls, and a new limit clears them but not logs or what's owed" {
  tab = after_both_calls()
  start_edit(tab, "Bore", [("Name", "Shaft")])
  tab.click("Save")
  expect calls(tab)[1] == both_calls

  before = saved_circle(tab)
  start_edit(tab, "Shaft", [("Upper limit", "53")])
  tab.click("Save")
  tab.press("escape")
  expect saved_circle(tab) == before
  for control in ["Save", "Change and clear"] { tab.click(control) }
  expect calls(tab)[1] == "1 – –"

  after = saved_circle(tab)
  expect after.members == before.members and after.members[0].upcoming.has(:near_miss(:run(8)))
  expect after.binder.sheets[0].place_of(1)?.batch.number == 1
  tab.click("Drill")
  expect place(tab) == "Batch 1, mm: Point 1 of 25" and heading(tab) == "Chart 2: Shaft"
  expect tab.texts(css(".limit .figure")) == ["47", "53"]
  pass(tab)
  expect calls(tab)[1] == "1 Not answered Rightly passed ran to point 25"
}

test "a new name and unit keep a place, and show on the batch that's under way" {
  tab = open_pair()
  show_up_to(tab, 7)
  start_edit(tab, "Bore", [("Name", "Shaft")])
  tab.click("Save")
  start_edit(tab, "Shaft", [("Unit, if any", "µm")])
  tab.click("Save")
  tab.click("Drill")
  expect heading(tab) == "Chart 1: Shaft" and place(tab) == "Batch 1, µm: Point 7 of 25"
}

const changed = "This sheet has changed since you opened this form, so nothing was saved. Cancel, and edit it again."
const gone = "This sheet has been removed, so nothing was saved."
const first_call = "1 Rightly passed ran to point 25"

// Such as "Bore 50 measurements".
fn title(tab: BrowserTab) -> Text { listed_sheets(tab).join("").cut('.').0 }

test "an edit is refused once another tab has added rows, even while its question is open" {
  set_time_limit(2m)
  (field, typed, is_asking) =
    each(("Name", "Shaft", false), ("Upper limit", "57", false), ("Upper limit", "57", true))

  (tab, other) = (open_sheet("50", "56", in_turn(50)), open_tab("/"))
  pass(tab)
  start_edit(tab, "Bore", [(field, typed)])
  if is_asking { tab.click("Save") }
  add_rows(other, in_turn(30))
  tab.click(if is_asking { "Change and clear" } else { "Save" })
  expect not tab.is_visible("Change and clear")
  expect tab.texts(role(:alert)) == [changed] and tab.value(field) == typed

  tab.reload()
  expect calls(tab)[1] == first_call and title(tab) == "Bore 80 measurements"
  start_edit(tab, "Bore", [("Name", "Shaft")])
  tab.click("Save")
  expect calls(tab)[1] == first_call and title(tab) == "Shaft 80 measurements"
}

test "a call or a place that's made meanwhile doesn't hold up an edit" {
  (tab, other) = (open_sheet("50", "56", in_turn(50)), open_tab("/"))
  start_edit(tab, "Bore", [])
  pass(other)
  for control in ["Next chart", "Next point"] { other.click(control) }
  tab.type("Name", "Shaft")
  tab.click("Save")
  expect not tab.is_visible(css("dialog"))
  expect calls(tab)[1] == first_call and title(tab) == "Shaft 50 measurements"
}

test "an edit of a sheet that another tab has removed is refused, and the text stays" {
  (tab, other) = (open_sheet("50", "56", in_turn(50)), open_tab("/"))
  start_edit(tab, "Bore", [])
  remove_sheet(other, "Bore")
  tab.type("Name", "Shaft")
  tab.click("Save")
  expect tab.texts(role(:alert)) == [gone] and tab.value("Name") == "Shaft"
  tab.click("Cancel")
  expect tab.has_text(css(".empty"), "There are no sheets yet.")
}

// The last of these only retypes a figure, which the form would undo all the same.
const changes: List<(Text, Text)> = [
  ("Name", "Crank"),
  ("Unit, if any", "in"),
  ("Center line", "49"),
  ("Upper limit", "58"),
  ("Measurements", in_turn(6)),
  ("Measurements", "51\n51\n49\n51\n49"),
  ("Upper limit", "56.0"),
]

test "whatever another tab has changed, and whatever was typed, an edit saves nothing over it" {
  set_time_limit(2m)
  (theirs, ours) = (each(changes), each(("Name", "Shaft"), ("Center line", "51"), ("Name", "")))
  (tab, other) = (open_sheet("50", "56", in_turn(5)), open_tab("/"))
  start_edit(tab, "Bore", [ours])
  revise(other, "Bore", [(theirs.0, theirs.1)])
  before = other.stored(:local, "circle")
  tab.click("Save")
  expect tab.texts(role(:alert)) == [changed] and not tab.is_visible("Change and clear")
  expect tab.stored(:local, "circle") == before and tab.value(ours.0) == ours.1
}

test "a tab that slept through a change is refused too, and isn't asked first" {
  tab = open_sheet("50", "56", in_turn(5))
  start_edit(tab, "Bore", [("Upper limit", "57")])
  longer = json.encode(circle_with([typed_sheet("50", "56", in_turn(6))]))
  tab.store(:local, "circle", longer, is_heard: false)
  tab.click("Save")
  expect tab.texts(role(:alert)) == [changed] and tab.stored(:local, "circle") == longer
}

test "a form that was refused can be saved once the other tab has changed the sheet back" {
  (tab, other) = (open_sheet("50", "56", in_turn(5)), open_tab("/"))
  start_edit(tab, "Bore", [("Name", "Shaft")])
  for unit in ["in", "mm"] {
    start_edit(other, "Bore", [("Unit, if any", unit)])
    other.click("Save")
    tab.click("Save")
    if unit == "in" { expect tab.texts(role(:alert)) == [changed] }
  }

  expect not tab.is_visible(css("dialog"))
  expect listed_sheets(tab)
    == ["Shaft 5 measurements. The center line is 50 mm, and the limits are 44 and 56 mm."]
}
