import test_tabs { BoundingBox, BrowserTab, css, open_tab, wait }
import ../helpers/circles { circle_with }
import ../helpers/drill_steps { show_up_to, stop_for, verdict }
import ../helpers/samples { in_turn, typed_sheet }
import ../helpers/saves { open_circle_as, open_sheet }
import ../rules/sheet_form { SheetForm }

with test_tabs

test "the feed shows a point on each beat, and waits for an answer at the end" {
  tab = open_tab("/")
  tab.click("Auto-feed")
  wait(3700ms)
  expect tab.count(css(".dot")) == 4
  wait(1m)
  expect tab.count(css(".dot")) == 25 and tab.is_enabled("Pass the batch")
}

test "the feed stays off after a stop is taken back" {
  tab = open_tab("/")
  tab.click("Auto-feed")
  wait(1300ms)
  tab.click("Stop the line")
  tab.click("Restart line")
  wait(10s)
  expect tab.count(css(".dot")) == 2
}

test "the feed doesn't run on while nobody can see it" {
  tab = open_tab("/")
  tab.click("Auto-feed")
  tab.hide()
  wait(10s)
  tab.show()
  expect tab.count(css(".dot")) == 1 and tab.attribute("Auto-feed", "aria-pressed") == "false"
}

test "a batch can't be passed before its last point" {
  tab = open_tab("/")
  show_up_to(tab, 24)
  expect not tab.is_visible("Pass the batch")
  tab.click("Next point")
  expect tab.is_visible("Pass the batch") and tab.is_enabled("Stop the line")
}

test "a double click on Restart line doesn't pass the batch" {
  tab = open_tab("/")
  show_up_to(tab, 25)
  tab.click("Stop the line")
  tab.double_click("Restart line")
  expect tab.is_visible("Pass the batch")
}

// Clicks or taps a place in the window, whatever is there by now.
fn press_at(tab: BrowserTab, x: F64, y: F64, is_tap: Bool) {
  page = tab.bounding_box(css(".page"))
  if is_tap {
    tab.finger_down(css(".page"), x - page.x, y - page.y)
    tab.finger_up()
  } else {
    tab.point_at(css(".page"), x - page.x, y - page.y)
    tab.pointer_down()
    tab.pointer_up()
  }
}

test "a click that comes too late to pause the feed doesn't pass the batch" {
  set_time_limit(2m)
  width = each(1280, 390)
  tab = open_sheet("50", "56", "{in_turn(23)} 57 49")
  tab.resize(width, 900)
  show_up_to(tab, 24)
  feed = tab.bounding_box("Auto-feed")
  tab.click("Auto-feed")
  wait(2s)
  expect tab.count(css(".dot")) == 25
  press_at(tab, feed.x + feed.width / 2.0, feed.y + feed.height / 2.0, width == 390)
  expect verdict(tab) == "" and tab.is_visible("Guest has answered 0 of 1 batch.")
  stop_for(tab, [24])
  expect verdict(tab) == "Caught, 1 point late"
}

// These are on both sides of each change of layout.
const widths: List<Int> = [320, 390, 640, 641, 768, 860, 1050, 1051, 1200, 1280, 1920]

// Where these controls are at each width.
fn places_of(tab: BrowserTab, targets: [Str]) -> List<List<BoundingBox>> {
  widths.map(width => {
    tab.resize(width, 1200)
    targets.map(target => tab.bounding_box(target))
  })
}

test "at any width, the button that passes is clear of all that was pressed to pause, go on or stop" {
  set_time_limit(3m)

  // A long unit wraps the line under the chart, which may then move the buttons at the last point.
  rows = each("49 51 49 51 49", "49 51 49 50.0001 57", "49 51 49 57 50.0001")
  unit = if rows.contains("57") { "thousandths of an inch, by the gauge at the door" } else { "" }
  tab = open_circle_as(circle_with([SheetForm { ..typed_sheet("50", "56", rows), unit }]))
  show_up_to(tab, 4)
  watching = places_of(tab, ["Auto-feed", "Next point", "Stop the line"])
  tab.click("Next point")
  passing = places_of(tab, ["Pass the batch", "Stop the line"])
  tab.click("Stop the line")
  picking = places_of(tab, ["Restart line"])
  for at in 0..widths.size {
    (pass, stop) = (passing[at][0], passing[at][1])
    expect not (watching[at] + picking[at]).any(before => before.overlaps(pass))
    expect not watching[at][..2].any(before => before.overlaps(stop))
  }
}

test "a double click on Next chart doesn't pass a batch of one point" {
  tab = open_sheet("50", "56", in_turn(26))
  tab.resize(each(1280, 390), 900)
  for _ in 0..24 { tab.press("n") }
  tab.click("Pass the batch")
  wait(1s)
  tab.double_click("Next chart")
  expect tab.is_visible("Guest has answered 1 of 2 batches.") and tab.is_enabled("Pass the batch")
}

test "a key that comes too late to pause or go on gives no answer, and P still passes" {
  set_time_limit(2m)
  tab = open_sheet("50", "56", in_turn(5))
  show_up_to(tab, 4)
  tab.click(each("Auto-feed", "Next point"))
  wait(2s)
  for key in ["space", "enter", "a", "n"] { tab.press(key) }
  expect tab.count(css(".dot")) == 5 and verdict(tab) == ""
  tab.press("p")
  expect verdict(tab) == "Rightly passed"
}
