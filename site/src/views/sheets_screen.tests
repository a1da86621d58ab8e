import test_tabs
import ../helpers/samples { in_turn, typed_sheet }
import ../helpers/saves { open_sheets }
import ../helpers/sheet_steps { listed_sheets }

with test_tabs

test "removing a sheet asks first" {
  tab = open_sheets(forms: [typed_sheet("50", "56", in_turn(5))])
  tab.click("Remove Bore")
  tab.press("escape")
  expect listed_sheets(tab).size == 1
  tab.click("Remove Bore")
  tab.click("Remove")
  expect listed_sheets(tab).is_empty()
}
