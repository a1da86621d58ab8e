import test_tabs { BrowserTab, css, open_tab, role }
import ../helpers/circles { circle_with }
import ../helpers/samples { typed_sheet }
import ../helpers/saves { open_circle_as }
import ../rules/sheet_form { SheetForm }

with test_tabs

const bore = SheetForm {
  name: "Bore",
  unit: "mm",
  center: "25",
  limit: "25.03",
  rows: "25.01\n\n 25.02 \n25.03\n25.04\n25\n24.99",
}

fn open_sheets(forms: [SheetForm] = []) -> BrowserTab {
  tab = open_circle_as(circle_with(forms))
  tab.click("Sheets")
  tab
}

fn add(tab: BrowserTab, form: SheetForm) {
  tab.click("Add a sheet")
  tab.type("Name", form.name)
  tab.type("Unit, if any", form.unit)
  tab.type("Center line", form.center)
  tab.type("Upper limit", form.limit)
  tab.type("Measurements", form.rows)
  tab.click("Save")
}

fn listed(tab: BrowserTab) -> List<Text> { tab.texts(css(".sheet hgroup")) }

test "a bad row is named, nothing is saved, and the text stays for mending" {
  tab = open_tab("/")
  tab.click("Sheets")
  expect tab.has_text(css(".empty"), "There are no sheets yet.")
  rows = bore.rows.replace("25.03", "25,03")
  add(tab, SheetForm { ..bore, rows })
  expect tab.texts(role(:alert))[0].starts_with("Row 4, “25,03”, isn't a figure.")
  expect tab.value("Measurements") == rows and tab.stored(:local, "circle") is none

  tab.type("Measurements", rows.replace("25,03", "−0.5"))
  expect not tab.is_visible(role(:alert))
  tab.click("Save")
  expect not tab.is_visible(css("dialog"))
  tab.reload()
  tab.click("Sheets")
  expect listed(tab)
    == ["Bore 6 measurements. The center line is 25.00 mm, and the limits are 24.97 and 25.03 mm."]
}

test "a form's flaws are named one at a time, and a long row is cut short" {
  tab = open_tab("/")
  tab.click("Sheets")
  add(tab, typed_sheet("5O", "56,0", "49,51,49,51,49,51,49,51,49,51"))
  expect tab.texts(role(:alert))[0].starts_with("The center line isn't a figure.")
  for (field, typed, next_flaw) in [
    ("Center line", "50", "The upper limit isn't a figure."),
    ("Upper limit", "56", "Row 1, “49,51,49,51,49,51,49,51,…”, isn't a figure."),
  ] {
    tab.type(field, typed)
    expect not tab.is_visible(role(:alert))
    tab.click("Save")
    expect tab.texts(role(:alert))[0].starts_with(next_flaw)
  }

  expect tab.stored(:local, "circle") is none
}

test "too few or too many measurements, a limit on the center line and a taken name are refused" {
  (form, message) = each(
    (typed_sheet("0", "1", "1 ".repeat(4)), "A sheet takes 5 to 500 measurements, and this has 4."),
    (
      typed_sheet("0", "1", "1 ".repeat(501)),
      "A sheet takes 5 to 500 measurements, and this has 501.",
    ),
    (SheetForm { ..bore, limit: "25.0" }, "The upper limit has to be above the center line."),
    (SheetForm { ..bore, name: " torque " }, "Another sheet already has that name."),
  )

  tab = open_sheets(forms: [SheetForm { ..bore, name: "Torque" }])
  before = tab.stored(:local, "circle")
  add(tab, form)
  expect tab.texts(role(:alert)) == [message] and tab.stored(:local, "circle") == before
}

test "a ninth sheet is refused, before anything has been typed" {
  tab = open_sheets(forms: List.filled_by(7, at => SheetForm { ..bore, name: "Gauge {at}" }))
  add(tab, bore)
  tab.click("Add a sheet")
  expect tab.texts(role(:alert)) == ["The circle keeps 8 sheets at most. Remove one to make room."]
  expect tab.is_disabled("Save") and listed(tab).size == 8
}

test "a change of figures asks first, and declining keeps both the sheet and what was typed" {
  (field, typed) =
    each(("Center line", "25.001"), ("Upper limit", "26"), ("Measurements", bore.rows + "\n25"))

  tab = open_sheets(forms: [bore])
  before = listed(tab)
  tab.click("Edit Bore")
  tab.type(field, typed)
  tab.click("Save")
  tab.press("escape")
  expect listed(tab) == before and tab.value(field) == typed
  tab.click("Save")
  tab.click("Change and clear")
  expect listed(tab) != before and not tab.is_visible(css("dialog"))
}

test "a new name, a new unit or the same figure written another way asks nothing" {
  tab = open_sheets(forms: [bore])
  tab.click("Edit Bore")
  expect tab.value("Measurements") == "25.01\n25.02\n25.03\n25.04\n25\n24.99"
  tab.type("Name", "Shaft")
  tab.type("Unit, if any", "")
  tab.type("Upper limit", "+25.030")
  tab.click("Save")
  expect listed(tab)
    == ["Shaft 6 measurements. The center line is 25.000, and the limits are 24.970 and 25.030."]
}

test "removing a sheet asks first" {
  tab = open_sheets(forms: [bore])
  tab.click("Remove Bore")
  tab.press("escape")
  expect listed(tab).size == 1
  tab.click("Remove Bore")
  tab.click("Remove")
  expect listed(tab).is_empty()
}
