import test_tabs { css, open_tab }
import ../helpers/careful_learner { play_carefully }
import ../helpers/circles { grown_by_ones }
import ../helpers/drill_steps { pass, stop_for }
import ../helpers/saves { open_circle_as }
import ../helpers/sheet_steps { add_rows }

with test_tabs

test "the active rules are listed beside the chart, each with its picture" {
  tab = open_tab("/")
  expect tab.texts(css(".rules li")) == [
    "Spike 1 point beyond 3σ",
    "Long run 8 in a row on one side of the center line",
    "Steady climb 6 in a row, all rising or all falling",
    "Cluster 2 of 3 in a row beyond 2σ, on the same side",
  ]
  expect [1, 2, 3, 4].map(row => tab.count(css(".rules li:nth-child({row}) circle")))
    == [1, 8, 6, 2]
}

test "recent calls are listed in order, with the streak" {
  tab = open_tab("/")
  stop_for(tab, [1])
  expect tab.is_visible("The next right call starts a streak.")
  for _ in 0..2 {
    tab.click("Next chart")
    play_carefully(tab)
  }

  expect tab.name_of(css(".calls li:first-child")) == "Chart 1: False alarm"
  expect tab.count(css(".calls .call-success")) == 2 and tab.count(css(".calls li")) == 8
  expect tab.is_visible("2 right in a row.")
}

test "a streak that's longer than the logbook is said to be 30 or more" {
  tab = open_circle_as(grown_by_ones(29))
  pass(tab)
  expect tab.texts(css(".streak")) == ["30 right in a row."]
  add_rows(tab, "51")
  for control in ["Drill", "Next chart"] { tab.click(control) }
  pass(tab)
  expect tab.texts(css(".streak")) == ["30 right in a row, or more."]
  tab.click("Report")
  expect tab.is_visible("From the latest 30 charts.")
}
