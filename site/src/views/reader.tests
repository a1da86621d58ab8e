import test_tabs { BrowserTab, css }
import ../helpers/drill_steps { point, show_up_to, stop_for }
import ../helpers/saves { open_sheet }

with test_tabs

fn at_point_5() -> BrowserTab {
  tab = open_sheet("25", "25.03", "25.01 25.03 25.030 24.995 25.0301 24.9 25")
  show_up_to(tab, 5)
  tab
}

fn readout(tab: BrowserTab) -> Text { tab.texts(css(".readout")).join("") }
fn column(number: Int) -> Text { css(".reader button:nth-child({number})") }

test "the mouse reads any shown point, and a new point is read as it comes" {
  tab = at_point_5()
  expect tab.count(css(".reader button")) == 5
  read = [1, 2, 3, 4, 5].map(number => {
    tab.hover(column(number))
    readout(tab)
  })

  expect read == [
    "Point 1: 25.01 mm, on the +1σ line",
    "Point 2: 25.03 mm, on the upper limit, up from point 1",
    "Point 3: 25.030 mm, on the upper limit, level with point 2",
    "Point 4: 24.995 mm, between CL and −1σ, down from point 3",
    "Point 5: 25.0301 mm, beyond +3σ, up from point 4",
  ]

  tab.hover(column(2))
  tab.click("Next point")
  expect readout(tab) == "Point 6: 24.9 mm, beyond −3σ, down from point 5"
}

test "a finger reads a point, before the answer, while selecting and afterward" {
  tab = at_point_5()
  tab.tap(column(2))
  expect readout(tab).starts_with("Point 2: 25.03 mm")
  tab.click("Stop the line")
  tab.tap(point(4))
  expect readout(tab).starts_with("Point 4: 24.995 mm")
  tab.click("Check my call")
  tab.tap(column(1))
  expect readout(tab).starts_with("Point 1: 25.01 mm")
}

test "the keys read a point, and stop at the latest" {
  tab = at_point_5()
  tab.focus("Auto-feed")
  tab.press("shift+tab")
  for (key, number) in [("right", 5), ("left", 4), ("left", 3), ("home", 1)] {
    tab.press(key)
    expect readout(tab).starts_with("Point {number}:") and tab.is_focused(column(number))
  }

  tab.press("s")
  expect readout(tab).starts_with("Point 5:")
  tab.press("left")
  expect readout(tab).starts_with("Point 4:") and tab.name_of(point(4)) == readout(tab)
  tab.hover(point(2))
  expect readout(tab).starts_with("Point 2:")
}

test "a made-up chart has no reader" {
  tab = at_point_5()
  stop_for(tab, [5])
  tab.hover(column(4))
  tab.click("Next chart")
  expect tab.count(css(".reader, .readout, .exact")) == 0
}
