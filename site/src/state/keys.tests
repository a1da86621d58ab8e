import test_tabs { BrowserTab, css, open_tab, wait }
import ../helpers/drill_steps { heading, verdict }
import ../helpers/saves { open_with }
import ../rules/circle { Circle }
import ../rules/member { Name }

with test_tabs

test "a whole chart can be played by the keys" {
  tab = open_tab("/")
  for key in ["n", "s", "escape", "space"] { tab.press(key) }
  expect tab.count(css(".dot")) == 3
  for key in ["s", "c"] { tab.press(key) }
  expect tab.is_visible("0 selected.")
  for key in ["space", "c"] { tab.press(key) }
  expect verdict(tab) == "False alarm" and tab.is_focused("Next chart")
  tab.press("n")
  expect heading(tab) == "Chart 2: Bottling" and tab.is_focused("Next point")
}

test "P passes only a whole batch, and N goes no further than its end" {
  tab = open_tab("/")
  for key in ["p", "a"] { tab.press(key) }
  wait(1m)
  tab.press("n")
  expect tab.count(css(".debrief")) == 0 and tab.count(css(".dot")) == 25
  tab.press("p")
  expect tab.count(css(".debrief")) == 1
}

test "a key that's held reveals one point, and keys do nothing on other screens" {
  tab = open_tab("/")
  tab.key_down("n")
  tab.key_repeat("n")
  tab.key_up("n")
  tab.click("Rules")
  tab.press("n")
  tab.click("Drill")
  expect tab.count(css(".dot")) == 2
}

// Gives the turn to Bo, whose id is 2, and leaves the focus on the list of names.
fn after_choosing_bo() -> BrowserTab {
  var circle = Circle()
  for name in ["Bo", "Ana", "Cy", "Mia", "Nina", "Pat", "Sam"] {
    circle.add(Name.of(name) else panic("that's no name"))
  }

  tab = open_with(:scatter, circle: circle)
  tab.type("Whose turn", "Bo")
  expect tab.is_focused("Whose turn")
  tab
}

test "just after a member is chosen, N shows their next point, and doesn't choose Nina" {
  tab = after_choosing_bo()
  tab.press("n")
  expect tab.value("Whose turn") == "2"
  expect tab.count(css(".dot")) == 2
}

// P and C don't apply yet, and M is a slip of the finger.
test "on the drill, a letter does the same from the list of names as from anywhere else" {
  key = each("n", "s", "a", "p", "c", "m")
  tab = after_choosing_bo()
  tab.key_down(key)
  tab.key_repeat(key)
  tab.key_up(key)
  expect tab.value("Whose turn") == "2"
  expect tab.count(css(".dot")) == if key == "n" { 2 } else { 1 }
  expect tab.is_visible(css(".picker")) == (key == "s")
  expect tab.is_visible(css(`.buttons [aria-pressed="true"]`)) == (key == "a")
}

test "the list of names keeps its arrows on the drill, and its letters on other screens" {
  tab = after_choosing_bo()
  tab.press("down")
  expect tab.value("Whose turn") == "3"
  tab.click("Report")
  tab.press_in("Whose turn", "s")
  expect tab.is_visible("Report for Sam")
}
