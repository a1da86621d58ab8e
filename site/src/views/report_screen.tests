import test_tabs { BrowserTab, css, open_tab }
import ../helpers/answers { stopped }
import ../helpers/careful_learner { watch_for_signal }
import ../helpers/drill_steps { pass, percent, reasons, show_up_to, stop_for, verdict }
import ../helpers/samples { fifty_three, starting_with }
import ../helpers/saves { open_after, open_circle_as, open_sheet, open_with }
import ../rules/circle { Circle }

with test_tabs

fn open_report() -> BrowserTab {
  tab = open_after([
    (:stopped(1, :sound), :run(8)),
    (:false_alarm, :climb(6)),
    (:missed(7), :run(8)),
    (:cleared, none),
    (:stopped(4, :sound), :run(8)),
    (:stopped(0, :sound), :spike(3)),
    (:cleared, none),
    (:stopped(0, :lacking), :climb(6)),
    (:stopped(2, :padded), :zigzag(14)),
    (:cleared, none),
  ])
  tab.click("Report")
  tab
}

test "the report counts each kind of mistake, and names the habit" {
  tab = open_report()
  expect tab.is_visible("From the latest 10 charts.")
  expect tab.texts(css(".diagnosis h3")) == ["Overlooks slow changes"]
  expect tab.texts(css(".diagnosis dl > div")) == [
    "False alarms 1 of 4",
    "Slow changes overlooked 3 of 5",
    "Spikes overlooked 0 of 1",
    "Average points late 1.4",
  ]
  expect tab.texts(css(".habit dt")) == ["Slow changes overlooked"]
  expect tab.attribute(css(".habit .bar i"), "style") == "width: 60%;"
  expect tab.attribute(css(".spot"), "style") == "left: 25%; bottom: 60%;"
}

test "each active rule has its own figures" {
  tab = open_report()
  expect tab.texts(css(".by-rule tbody tr")) == [
    "Spike 1 point beyond 3σ 1 1 0.0 0",
    "Long run 8 in a row on one side of the center line 3 1 2.5 0",
    "Steady climb 6 in a row, all rising or all falling 1 0 0.0 1",
    "Cluster 2 of 3 in a row beyond 2σ, on the same side 0 0 – 0",
  ]
}

test "the logbook has the latest chart first, with a dot where its signal was complete" {
  tab = open_report()
  rows = tab.texts(css(".logbook tbody tr"))
  expect rows.size == 10 and rows[0] == "10 Rightly passed"
  expect rows[7] == "3 Missed signal 8 in a row on one side of the center line 7"
  expect rows[8] == "2 False alarm 6 in a row, all rising or all falling"

  // Seven points before the twelfth is the fifth, which is 18% of the way across.
  expect percent(tab, ".logbook tbody tr:nth-child(8) circle", "cx") == 18.0
  expect tab.count(css(".logbook circle")) == 6

  // Its reading is 6, on a scale that reaches 5 past the largest reading of 18.
  expect percent(tab, ".logbook tbody tr:nth-child(8) circle", "cy").to_fixed(1) == "37.0"
}

test "a report starts empty, and learns from the drill" {
  tab = open_tab("/")
  tab.click("Report")
  tab.click("Go to the drill")
  for count in 1..=3 {
    stop_for(tab, [1])
    tab.click("Report")
    expect tab.texts(css(".diagnosis h3"))
      == [if count < 3 { "Too early to tell" } else { "Chases noise" }]
    expect tab.count(css(".pin.provisional")) == if count < 3 { 0 } else { 1 }
    tab.click("Drill")
    tab.click("Next chart")
  }
}

test "the logbook has the verdict, the rule and the lateness that the drill gave" {
  tab = open_with(:signal(:run(8), :bold))
  run = watch_for_signal(tab) else panic("there was no signal")
  (late, picks, expected) = each(
    (1, run, "Caught, 1 point late"),
    (3, run, "Too slow, 3 points late"),
    (2, run[1..], "Right stop, wrong points"),
    (0, [1] + run, "Right stop, extra points"),
    (3, [1] + run, "Too slow, 3 points late"),
  )

  show_up_to(tab, run[7] + late)
  stop_for(tab, picks)
  expect verdict(tab) == expected
  tab.reload()
  tab.click("Report")
  expect tab.texts(css(".logbook tbody tr"))
    == ["1 {expected} 8 in a row on one side of the center line {late}"]
}

test "a stop that's a point early on a climb is logged against the climb, and owed its near miss" {
  var circle = Circle()
  dealt = starting_with(circle.rulebook.active(), [12, 19, 2, 4, 7, -6, -4, -2, -1, 1])
  circle.record(1, stopped(dealt, 10, [5, 6, 7, 8, 9]), 0)
  tab = open_circle_as(circle)
  tab.click("Report")
  expect tab.texts(css(".logbook tbody tr"))
    == ["1 False alarm 6 in a row, all rising or all falling"]
  expect tab.texts(css(".by-rule tbody tr"))[1..3] == [
    "Long run 8 in a row on one side of the center line 0 0 – 0",
    "Steady climb 6 in a row, all rising or all falling 0 0 – 1",
  ]

  tab.click("Drill")
  pass(tab)
  expect reasons(tab).contains("It came close to “6 in a row, all rising or all falling”")
}

test "the logbook names a batch's sheet and number, and batches count toward habits" {
  tab = open_sheet("50", "56", fifty_three)
  for _ in 0..3 {
    pass(tab)
    tab.click("Next chart")
  }

  stop_for(tab, [1])
  tab.click("Report")
  rows = tab.texts(css(".logbook tbody tr"))
  expect rows[0].starts_with("4 False alarm")
  expect rows[1..] == [3, 2, 1].map(number => "{number} Bore, batch {number} Rightly passed")
  expect tab.texts(css(".diagnosis dl > div"))[0] == "False alarms 1 of 4"
}
