import test_tabs { css, open_tab, wait }
import ../helpers { show_up_to }

with test_tabs

test "the feed shows a point on each beat, and waits for an answer at the end" {
  tab = open_tab("/")
  tab.click("Auto-feed")
  wait(3700ms)
  expect tab.count(css(".dot")) == 4
  wait(1m)
  expect tab.count(css(".dot")) == 25 and tab.is_enabled("Pass the batch")
}

test "the feed stays off after a stop is taken back" {
  tab = open_tab("/")
  tab.click("Auto-feed")
  wait(1300ms)
  tab.click("Stop the line")
  tab.click("Restart line")
  wait(10s)
  expect tab.count(css(".dot")) == 2
}

test "the feed doesn't run on while nobody can see it" {
  tab = open_tab("/")
  tab.click("Auto-feed")
  tab.hide()
  wait(10s)
  tab.show()
  expect tab.count(css(".dot")) == 1 and tab.attribute("Auto-feed", "aria-pressed") == "false"
}

test "a batch can't be passed before its last point" {
  tab = open_tab("/")
  show_up_to(tab, 24)
  expect not tab.is_visible("Pass the batch")
  tab.click("Next point")
  expect tab.is_visible("Pass the batch") and tab.is_enabled("Stop the line")
}

test "a double click on Restart line doesn't pass the batch" {
  tab = open_tab("/")
  show_up_to(tab, 25)
  tab.click("Stop the line")
  tab.double_click("Restart line")
  expect tab.is_visible("Pass the batch")
}
