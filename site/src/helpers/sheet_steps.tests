// Steps and questions on the Sheets screen. Each step goes there first.
import test_tabs { BrowserTab, css }

// The rows of the first sheet's table, with its header first.
pub fn calls(tab: BrowserTab) -> List<Text> {
  tab.click("Sheets")
  tab.texts(css(".sheet:first-of-type tr"))
}

// Opens a sheet's form, and types in the fields that have these labels.
pub fn start_edit(tab: BrowserTab, name: Str, fields: [(Str, Str)]) {
  for control in ["Sheets", "Edit {name}"] { tab.click(control) }
  for (field, typed) in fields { tab.type(field, typed) }
}

// The same, and then saves it, agreeing to clear the calls if that's asked.
pub fn revise(tab: BrowserTab, name: Str, fields: [(Str, Str)]) {
  start_edit(tab, name, fields)
  tab.click("Save")
  if tab.is_visible("Change and clear") { tab.click("Change and clear") }
}

pub fn remove_sheet(tab: BrowserTab, name: Str) {
  for control in ["Sheets", "Remove {name}", "Remove"] { tab.click(control) }
}

// Opens Bore's form for more measurements.
pub fn start_adding_rows(tab: BrowserTab) {
  for control in ["Sheets", "Add measurements to Bore"] { tab.click(control) }
  expect tab.value("Measurements") == "" and tab.is_focused("Measurements")
}

// Adds these rows to Bore. Nothing is asked or refused.
pub fn add_rows(tab: BrowserTab, rows: Str) {
  start_adding_rows(tab)
  tab.type("Measurements", rows)
  tab.click("Add")
  expect not tab.is_visible(css("dialog"))
}

// Each sheet's name and summary.
pub fn listed_sheets(tab: BrowserTab) -> List<Text> { tab.texts(css(".sheet hgroup")) }
