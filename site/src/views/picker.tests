import test_tabs { BrowserTab, css, open_tab }
import ../helpers/drill_steps { latest_reading, point, show_up_to }

with test_tabs

fn stopped_after(count: Int) -> BrowserTab {
  tab = open_tab("/")
  show_up_to(tab, count)
  tab.click("Stop the line")
  tab
}

// The numbers of the points that look picked.
fn picked(tab: BrowserTab) -> List<Int> {
  numbers = List.filled_by(tab.count(css(".picker button")), at => at + 1)
  numbers.filter(number => tab.attribute(point(number), "aria-pressed") == "true")
}

test "a click picks a point, and another unpicks it" {
  tab = stopped_after(6)
  expect tab.count(css(".picker button")) == 6 and tab.is_disabled("Check my call")
  for number in [2, 5, 6, 5] { tab.click(point(number)) }
  expect picked(tab) == [2, 6] and tab.is_visible("2 selected.") and tab.is_enabled("Check my call")
  tab.click("Clear")
  expect picked(tab) == [] and tab.is_disabled("Check my call")
}

test "a drag picks a range, or unpicks one if it starts on a picked point" {
  tab = stopped_after(10)
  tab.drag(point(8), point(3))
  expect picked(tab) == [3, 4, 5, 6, 7, 8]
  tab.drag(point(5), point(6))
  expect picked(tab) == [3, 4, 7, 8] and tab.is_visible("4 selected.")
}

test "a drag that ends off the chart stops at the last point shown" {
  tab = stopped_after(6)
  tab.hover(point(4))
  tab.pointer_down()
  tab.point_at(css(".picker"), 700.0, -90.0)
  expect picked(tab) == [4, 5, 6] and tab.is_visible("0 selected.")
  tab.pointer_up()
  expect tab.is_visible("3 selected.")
}

test "a finger can tap or slide, and a slide that's interrupted picks nothing" {
  tab = stopped_after(8)
  tab.tap(point(1))
  tab.finger_down(point(3), 5.0, 100.0)
  tab.finger_move(point(6), 5.0, 100.0)
  expect picked(tab) == [1, 3, 4, 5, 6]
  tab.cancel_touch()
  expect picked(tab) == [1]
  tab.finger_down(point(7), 5.0, 100.0)
  tab.finger_move(point(8), 5.0, 100.0)
  tab.finger_up()
  expect picked(tab) == [1, 7, 8]
}

test "Shift and a click pick everything back to the last point used" {
  tab = stopped_after(8)
  tab.click(point(2))
  tab.key_down("shift")
  tab.click(point(5))
  tab.key_up("shift")
  expect picked(tab) == [2, 3, 4, 5]
}

test "the keys start at the latest point" {
  tab = stopped_after(8)
  for key in ["space", "left", "left", "shift+left", "shift+left", "home", "enter"] {
    tab.press(key)
  }

  expect picked(tab) == [1, 4, 5, 6, 8]
}

test "restarting the line forgets the picks, and shows nothing new" {
  tab = stopped_after(4)
  tab.click(point(4))
  tab.click("Restart line")
  expect tab.count(css(".dot")) == 4 and tab.count(css(".picker")) == 0
  tab.click("Stop the line")
  expect picked(tab) == []
}

test "a point's button names its reading and rings its dot, while the lamp is red" {
  tab = stopped_after(3)
  reading = latest_reading(tab)
  top = tab.attribute(css(".picker button:last-child span"), "style") else ""
  expect top.replace("top: ", "").replace("%;", "").to_float() == 50.0 - 1.25 * F64(reading)
  expect tab.name_of(point(3)) == "Point 3, {tab.texts(css(".gauge small:last-child"))[0]}"
  expect tab.count(css(".conveyor.stopped")) == 1
  tab.click("Restart line")
  expect tab.count(css(".conveyor.stopped")) == 0
}
