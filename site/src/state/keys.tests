import test_tabs { css, open_tab, wait }
import ../helpers { heading, verdict }

with test_tabs

test "a whole chart can be played by the keys" {
  tab = open_tab("/")
  for key in ["n", "s", "escape", "space"] { tab.press(key) }
  expect tab.count(css(".dot")) == 3
  for key in ["s", "c"] { tab.press(key) }
  expect tab.is_visible("0 selected.")
  for key in ["space", "c"] { tab.press(key) }
  expect verdict(tab) == "False alarm" and tab.is_focused("Next chart")
  tab.press("n")
  expect heading(tab) == "Chart 2: Bottling" and tab.is_focused("Next point")
}

test "P passes only a whole batch, and N goes no further than its end" {
  tab = open_tab("/")
  for key in ["p", "a"] { tab.press(key) }
  wait(1m)
  tab.press("n")
  expect tab.count(css(".debrief")) == 0 and tab.count(css(".dot")) == 25
  tab.press("p")
  expect tab.count(css(".debrief")) == 1
}

test "a key that's held reveals one point, and keys do nothing on other screens" {
  tab = open_tab("/")
  tab.key_down("n")
  tab.key_repeat("n")
  tab.key_up("n")
  tab.click("Rules")
  tab.press("n")
  tab.click("Drill")
  expect tab.count(css(".dot")) == 2
}
