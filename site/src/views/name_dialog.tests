import test_tabs { css, open_tab, role }
import ../helpers/circle_steps { add_member, chase_noise, member_names, open_members }

with test_tabs

test "a name can't be blank, too long or someone else's" {
  tab = open_members(["Émile"])
  add_member(tab, "  ")
  expect tab.texts(role(:alert)) == ["Give a name of 1 to 24 characters."]
  tab.type("Name", "x".repeat(25))
  expect not tab.is_visible(role(:alert))
  tab.click("Save")
  expect tab.is_visible(role(:alert))
  tab.type("Name", " émile ")
  tab.click("Save")
  expect tab.texts(role(:alert)) == ["Someone in the circle already has that name."]
  tab.click("Cancel")
  expect member_names(tab) == ["Guest", "Émile"]
}

test "renaming keeps the record, and may change just the case" {
  tab = open_members([])
  chase_noise(tab, "Guest")
  for (before, after) in [("Guest", "kim"), ("kim", "Kim")] {
    tab.click("Rename {before}")
    expect tab.value("Name") == before
    tab.type("Name", after)
    tab.press("enter")
  }

  expect tab.texts(css("tbody tr"))[0].contains("Kim 3 Chases noise")
}

test "a rename is refused once another tab has renamed that member, and the text stays" {
  (tab, other) = (open_members(["Ana"]), open_tab("/"))
  tab.click("Rename Ana")
  for control in ["Circle", "Rename Ana"] { other.click(control) }
  other.type("Name", "Anna")
  other.click("Save")
  tab.click("Save")
  expect member_names(other) == ["Guest", "Anna"] and tab.value("Name") == "Ana"
  expect tab.texts(role(:alert))
    == ["This member has been renamed since you opened this form, so nothing was saved."]
}

test "a rename is refused once another tab has removed that member, and the text stays" {
  (tab, other) = (open_members(["A"]), open_tab("/"))
  tab.click("Rename A")
  tab.type("Name", "B")
  for control in ["Circle", "Remove A", "Remove"] { other.click(control) }
  tab.click("Save")
  expect tab.texts(role(:alert)) == ["This member has been removed, so nothing was saved."]
  expect tab.value("Name") == "B" and member_names(tab) == ["Guest"]
}
