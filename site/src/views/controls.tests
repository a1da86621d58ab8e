import test_tabs { BrowserTab, css, open_tab, wait }
import ../helpers { open_sheet, show_up_to, stop_for, verdict }
import ../rules/circle { in_turn }

with test_tabs

test "the feed shows a point on each beat, and waits for an answer at the end" {
  tab = open_tab("/")
  tab.click("Auto-feed")
  wait(3700ms)
  expect tab.count(css(".dot")) == 4
  wait(1m)
  expect tab.count(css(".dot")) == 25 and tab.is_enabled("Pass the batch")
}

test "the feed stays off after a stop is taken back" {
  tab = open_tab("/")
  tab.click("Auto-feed")
  wait(1300ms)
  tab.click("Stop the line")
  tab.click("Restart line")
  wait(10s)
  expect tab.count(css(".dot")) == 2
}

test "the feed doesn't run on while nobody can see it" {
  tab = open_tab("/")
  tab.click("Auto-feed")
  tab.hide()
  wait(10s)
  tab.show()
  expect tab.count(css(".dot")) == 1 and tab.attribute("Auto-feed", "aria-pressed") == "false"
}

test "a batch can't be passed before its last point" {
  tab = open_tab("/")
  show_up_to(tab, 24)
  expect not tab.is_visible("Pass the batch")
  tab.click("Next point")
  expect tab.is_visible("Pass the batch") and tab.is_enabled("Stop the line")
}

test "a double click on Restart line doesn't pass the batch" {
  tab = open_tab("/")
  show_up_to(tab, 25)
  tab.click("Stop the line")
  tab.double_click("Restart line")
  expect tab.is_visible("Pass the batch")
}

// Clicks or taps a place in the window, whatever is there by now.
fn press_at(tab: BrowserTab, x: F64, y: F64, is_tap: Bool) {
  page = tab.bounding_box(css(".page"))
  if is_tap {
    tab.finger_down(css(".page"), x - page.x, y - page.y)
    tab.finger_up()
  } else {
    tab.point_at(css(".page"), x - page.x, y - page.y)
    tab.pointer_down()
    tab.pointer_up()
  }
}

test "a click that comes too late to pause the feed doesn't pass the batch" {
  set_time_limit(2m)
  width = each(1280, 390)
  tab = open_sheet("50", "56", "{in_turn(23)} 57 49")
  tab.resize(width, 900)
  show_up_to(tab, 24)
  feed = tab.bounding_box("Auto-feed")
  tab.click("Auto-feed")
  wait(2s)
  expect tab.count(css(".dot")) == 25
  press_at(tab, feed.x + feed.width / 2.0, feed.y + feed.height / 2.0, width == 390)
  expect verdict(tab) == "" and tab.is_visible("Guest has answered 0 of 1 batch.")
  stop_for(tab, [24])
  expect verdict(tab) == "Caught, 1 point late"
}
