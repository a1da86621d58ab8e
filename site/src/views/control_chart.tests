import test_tabs { css, open_tab }
import ../helpers/drill_steps { gauge, latest_reading, percent }

with test_tabs

test "points come one at a time, and each is drawn where the gauge says it is" {
  tab = open_tab("/")
  for count in 1..=25 {
    reading = latest_reading(tab)
    figure = (25.0 + F64(reading) / 1000.0).to_fixed(3)
    expect gauge(tab).starts_with("Point {count} of 25 {figure} mm")
    expect tab.count(css(".dot")) == count and tab.count(css(".trace line")) == count - 1
    expect percent(tab, ".dot:last-of-type", "cx") == 4.0 * F64(count) - 2.0
    expect percent(tab, ".dot:last-of-type", "cy") == 50.0 - 1.25 * F64(reading)
    if count > 1 {
      expect percent(tab, ".trace line:last-of-type", "y2") == 50.0 - 1.25 * F64(reading)
    }

    if count < 25 { tab.click("Next point") }
  }

  expect tab.is_disabled("Next point")
}

test "the center line and the limits are labeled, and are on the points' scale" {
  tab = open_tab("/")
  expect tab.texts(css(".limit text")) == ["24.970", "−3σ", "25.030", "+3σ"]
  expect tab.texts(css(".center text")) == ["25.000", "CL"]
  expect percent(tab, ".center line", "y1") == 50.0
  expect percent(tab, ".level + .limit line", "y1") == 12.5
}
