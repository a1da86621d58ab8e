import test_tabs { BrowserTab, css, open_tab, role }
import ../helpers { heading, open_with, pass, reasons, show_up_to, stop_for }
import ../rules/circle { Circle }

with test_tabs

fn add(tab: BrowserTab, name: Str) {
  tab.click("Add a member")
  tab.type("Name", name)
  tab.click("Save")
}

fn open_circle(names: [Str]) -> BrowserTab {
  tab = open_tab("/")
  tab.click("Circle")
  for name in names { add(tab, name) }
  tab
}

fn chase_noise(tab: BrowserTab, name: Str) {
  tab.click("Drill as {name}")
  for _ in 0..3 {
    stop_for(tab, [1])
    tab.click("Next chart")
  }

  tab.click("Circle")
}

fn names(tab: BrowserTab) -> List<Text> { tab.texts(css(".who b")) }

test "each member has a record of their own" {
  tab = open_circle(["Ana", "Bo"])
  chase_noise(tab, "Ana")
  rows = tab.texts(css("tbody tr"))
  expect rows[1].ends_with("Ana 3 Chases noise 3 of 3 0 of 0")
  expect rows[2].ends_with("Bo 0 Too early to tell 0 of 0 0 of 0")
  expect tab.name_of(css(".pin")) == "Ana: 3 of 3 false alarms, 0 of 0 slow changes overlooked"

  chase_noise(tab, "Bo")
  expect tab.count(css(".spot")) == 1 and tab.count(css(".pin")) == 2
}

test "a chart that one member began isn't handed to the next" {
  tab = open_circle(["Ana"])
  tab.click("Drill")
  show_up_to(tab, 5)
  tab.click("Stop the line")
  tab.type("Whose turn", "Ana")
  expect tab.count(css(".dot")) == 1
  stop_for(tab, [1])
  tab.type("Whose turn", "Guest")
  expect heading(tab) == "Chart 1: Gear hobbing" and tab.is_visible("Next point")
}

test "a member's follow-up waits through another's turn and a reload, and is dealt to them" {
  var circle = Circle()
  circle.add("Ana")
  tab = open_with(:near_miss(:climb(6)), circle: circle)
  stop_for(tab, [1])
  tab.type("Whose turn", "Ana")
  show_up_to(tab, 3)
  tab.reload()
  pass(tab)
  expect reasons(tab).contains("It came close to “6 in a row, all rising or all falling”")
}

test "a name can't be blank, too long or someone else's" {
  tab = open_circle(["Émile"])
  add(tab, "  ")
  expect tab.texts(role(:alert)) == ["Give a name of 1 to 24 characters."]
  tab.type("Name", "x".repeat(25))
  expect not tab.is_visible(role(:alert))
  tab.click("Save")
  expect tab.is_visible(role(:alert))
  tab.type("Name", " émile ")
  tab.click("Save")
  expect tab.texts(role(:alert)) == ["Someone in the circle already has that name."]
  tab.click("Cancel")
  expect names(tab) == ["Guest", "Émile"]
}

test "renaming keeps the record, and may change just the case" {
  tab = open_circle([])
  chase_noise(tab, "Guest")
  for (before, after) in [("Guest", "kim"), ("kim", "Kim")] {
    tab.click("Rename {before}")
    expect tab.value("Name") == before
    tab.type("Name", after)
    tab.press("enter")
  }

  expect tab.texts(css("tbody tr"))[0].contains("Kim 3 Chases noise")
}

test "removing a member asks first, leaves the turn where it was, and spares the last one" {
  tab = open_circle(["Ana", "Bo"])
  tab.type("Whose turn", "Ana")
  tab.click("Remove Guest")
  tab.press("escape")
  expect names(tab) == ["Guest", "Ana", "Bo"]
  tab.click("Remove Guest")
  tab.click("Remove")
  expect tab.value("Whose turn") == "2"
  tab.click("Remove Ana")
  tab.click("Remove")
  expect names(tab) == ["Bo"] and tab.value("Whose turn") == "3" and tab.is_disabled("Remove Bo")
}
