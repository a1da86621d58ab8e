import json
import test_tabs { BrowserTab, css, open_tab, role }
import ../helpers/circles { circle_with }
import ../helpers/drill_steps { pass }
import ../helpers/samples { in_turn, typed_sheet }
import ../helpers/saves { open_sheet }
import ../helpers/sheet_steps { add_rows, calls, remove_sheet, revise, start_edit }

with test_tabs

const changed = "This sheet has changed since you opened this form, so nothing was saved. Cancel, and edit it again."
const gone = "This sheet has been removed, so nothing was saved."
const first_call = "1 Rightly passed ran to point 25"

// Such as "Bore 50 measurements".
fn title(tab: BrowserTab) -> Text { tab.texts(css(".sheet hgroup")).join("").cut('.').0 }

test "an edit is refused once another tab has added rows, even while its question is open" {
  set_time_limit(2m)
  (field, typed, is_asking) =
    each(("Name", "Shaft", false), ("Upper limit", "57", false), ("Upper limit", "57", true))

  (tab, other) = (open_sheet("50", "56", in_turn(50)), open_tab("/"))
  pass(tab)
  start_edit(tab, "Bore", [(field, typed)])
  if is_asking { tab.click("Save") }
  add_rows(other, in_turn(30))
  tab.click(if is_asking { "Change and clear" } else { "Save" })
  expect not tab.is_visible("Change and clear")
  expect tab.texts(role(:alert)) == [changed] and tab.value(field) == typed

  tab.reload()
  expect calls(tab)[1] == first_call and title(tab) == "Bore 80 measurements"
  start_edit(tab, "Bore", [("Name", "Shaft")])
  tab.click("Save")
  expect calls(tab)[1] == first_call and title(tab) == "Shaft 80 measurements"
}

test "a call or a place that's made meanwhile doesn't hold up an edit" {
  (tab, other) = (open_sheet("50", "56", in_turn(50)), open_tab("/"))
  start_edit(tab, "Bore", [])
  pass(other)
  for control in ["Next chart", "Next point"] { other.click(control) }
  tab.type("Name", "Shaft")
  tab.click("Save")
  expect not tab.is_visible(css("dialog"))
  expect calls(tab)[1] == first_call and title(tab) == "Shaft 50 measurements"
}

test "an edit of a sheet that another tab has removed is refused, and the text stays" {
  (tab, other) = (open_sheet("50", "56", in_turn(50)), open_tab("/"))
  start_edit(tab, "Bore", [])
  remove_sheet(other, "Bore")
  tab.type("Name", "Shaft")
  tab.click("Save")
  expect tab.texts(role(:alert)) == [gone] and tab.value("Name") == "Shaft"
  tab.click("Cancel")
  expect tab.has_text(css(".empty"), "There are no sheets yet.")
}

// The last of these only retypes a figure, which the form would undo all the same.
const changes: List<(Text, Text)> = [
  ("Name", "Crank"),
  ("Unit, if any", "in"),
  ("Center line", "49"),
  ("Upper limit", "58"),
  ("Measurements", in_turn(6)),
  ("Measurements", "51\n51\n49\n51\n49"),
  ("Upper limit", "56.0"),
]

test "whatever another tab has changed, and whatever was typed, an edit saves nothing over it" {
  set_time_limit(2m)
  (theirs, ours) = (each(changes), each(("Name", "Shaft"), ("Center line", "51"), ("Name", "")))
  (tab, other) = (open_sheet("50", "56", in_turn(5)), open_tab("/"))
  start_edit(tab, "Bore", [ours])
  revise(other, "Bore", [(theirs.0, theirs.1)])
  before = other.stored(:local, "circle")
  tab.click("Save")
  expect tab.texts(role(:alert)) == [changed] and not tab.is_visible("Change and clear")
  expect tab.stored(:local, "circle") == before and tab.value(ours.0) == ours.1
}

test "a tab that slept through a change is refused too, and isn't asked first" {
  tab = open_sheet("50", "56", in_turn(5))
  start_edit(tab, "Bore", [("Upper limit", "57")])
  longer = json.encode(circle_with([typed_sheet("50", "56", in_turn(6))]))
  tab.store(:local, "circle", longer, is_heard: false)
  tab.click("Save")
  expect tab.texts(role(:alert)) == [changed] and tab.stored(:local, "circle") == longer
}

test "a form that was refused can be saved once the other tab has changed the sheet back" {
  (tab, other) = (open_sheet("50", "56", in_turn(5)), open_tab("/"))
  start_edit(tab, "Bore", [("Name", "Shaft")])
  for unit in ["in", "mm"] {
    start_edit(other, "Bore", [("Unit, if any", unit)])
    other.click("Save")
    tab.click("Save")
    if unit == "in" { expect tab.texts(role(:alert)) == [changed] }
  }

  expect not tab.is_visible(css("dialog"))
  expect tab.texts(css(".sheet hgroup"))
    == ["Shaft 5 measurements. The center line is 50 mm, and the limits are 44 and 56 mm."]
}
