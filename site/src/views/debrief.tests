import test_tabs { BrowserTab, css, open_tab }
import ../helpers/careful_learner { watch_for_signal }
import ../helpers/drill_steps {
  latest_reading, pass, percent, reasons, show_up_to, stop_for, verdict,
}
import ../helpers/samples { passed_to, return_of }
import ../helpers/saves { open_sheet, open_with }

with test_tabs

// Opens a chart with a run on it, and returns the numbers of its points once it's complete.
fn at_a_run() -> (BrowserTab, List<Int>) {
  tab = open_with(:signal(:run(8), :bold))
  (tab, watch_for_signal(tab) else panic("there was no signal"))
}

// The numbers of the points that these circles are drawn on.
fn circled(tab: BrowserTab, class: Str) -> List<Int> {
  List.filled_by(tab.count(css("circle.{class}")), at => {
    circle = "circle:nth-child({at + 1} of .{class})"
    number = ((percent(tab, circle, "cx") + 2.0) / 4.0).round().to_int_clamped(0, 99)
    expect percent(tab, circle, "cy") == percent(tab, ".dot:nth-of-type({number})", "cy")
    number
  })
}

test "a stop at the point that completes a run is on the dot" {
  (tab, run) = at_a_run()
  expect tab.count(css(".unseen circle, .band")) == 0
  stop_for(tab, run)
  expect verdict(tab) == "Caught on the dot" and not tab.is_visible(css(".outlook"))
  expect reasons(tab).starts_with("Long run: points {run[0]} to {run[7]} were all ")
  expect reasons(tab)
    .ends_with("complete at point {run[7]}. You stopped at point {run[7]}, 0 points late.")
  expect circled(tab, "fit") == run and circled(tab, "pick") == run
  expect percent(tab, ".band", "x") == 4.0 * F64(run[0] - 1)
    and percent(tab, ".band", "width") == 32.0
  expect tab.count(css(".unseen circle")) == 25 - run[7]
}

test "lateness is counted off on the chart, point by point" {
  (tab, run) = at_a_run()
  show_up_to(tab, run[7] + 3)
  stop_for(tab, run)
  expect verdict(tab) == "Too slow, 3 points late"
  expect tab.texts(css(".late-count")) == ["+1", "+2", "+3"]
  expect percent(tab, ".flag", "x1") == 4.0 * F64(run[7]) and percent(tab, ".late", "width") == 12.0
  expect tab.is_visible("This signal will be back within 3 charts, in a subtler form.")
}

test "a stop one point early is a false alarm, whatever was about to come" {
  tab = open_with(:signal(:run(8), :bold))
  var in_a_row = 1
  while in_a_row < 7 {
    before = latest_reading(tab)
    tab.click("Next point")
    in_a_row = if before * latest_reading(tab) > 0 { in_a_row + 1 } else { 1 }
  }

  run = List.filled_by(8, at => tab.count(css(".dot")) - 6 + at)
  stop_for(tab, run[..7])
  expect verdict(tab) == "False alarm"
  expect reasons(tab)
    .contains("but points {run[0]} to {run[6]} are 7 in a row and the rule needs 8.")
  expect reasons(tab).contains("A signal would have come at point {run[7]},")
  expect not reasons(tab).contains("break")
  expect circled(tab, "fit") == run[..7] and circled(tab, "break") == [run[0] - 1]

  // The first point never shown is the one that would have finished the run.
  next = percent(tab, ".unseen circle:first-of-type", "cy")
  expect next == percent(tab, ".unseen line:first-of-type", "y2")
  expect (next < 50.0) == (latest_reading(tab) > 0)
  expect tab.is_visible("A pattern that falls just short will come within 3 charts.")
}

test "a climb that's a point short is marked on the chart as its reason counts it" {
  tab = open_with(passed_to(:climb(6), :bold))
  var in_a_row = 1, last_step = 0
  while in_a_row < 5 {
    before = latest_reading(tab)
    tab.click("Next point")
    step = latest_reading(tab) - before
    in_a_row = if step * last_step > 0 { in_a_row + 1 } else { 2 }
    last_step = step
  }

  climb = List.filled_by(5, at => tab.count(css(".dot")) - 4 + at)
  stop_for(tab, climb)
  expect reasons(tab)
    .contains("points {climb[0]} to {climb[4]} are 5 in a row and the rule needs 6.")
  expect circled(tab, "fit") == climb and circled(tab, "break") == [climb[0] - 1]
}

test "none of a gentle climb's points is ringed as not fitting" {
  rows = each("51 49 51 49.2 49.7 50.2 50.7 49 51", "49 51 49 50.8 50.3 49.8 49.3 51 49")
  (stop, misfit) = each((7, 3), (8, 8))
  tab = open_sheet("50", "56", rows)
  show_up_to(tab, stop)
  stop_for(tab, [4, 5, 6, 7])
  expect verdict(tab) == "False alarm"
  expect circled(tab, "fit") == [4, 5, 6, 7] and circled(tab, "break") == [misfit]
}

fn caption(tab: BrowserTab) -> Text { tab.texts(css(".caption")).join("") }

test "a fall that's caught a point late is named in the reasons, on the chart and in the legend" {
  tab = open_sheet("50", "56", "49 53 52 51 49 48 47 46.5 51")
  show_up_to(tab, 8)
  stop_for(tab, [2, 3, 4, 5, 6, 7])
  expect verdict(tab) == "Caught, 1 point late" and caption(tab) == "Steady fall"
  expect reasons(tab)
    == "Steady fall: points 2 to 7 fell at every step. The signal was complete at point 7. "
      + "You stopped at point 8, 1 point late."
  expect tab.texts(css(".legend:has(.fit) li")) == ["First signal", "Your selection", "Never shown"]
}

const but_the_climb =
  "No listed rule had been met. The nearest is “6 in a row, all rising or all falling”, but"

test "two selected points are counted with the one before them that belongs to the pattern" {
  tab = open_sheet("50", "56", "51 49 51 49 48 51")
  show_up_to(tab, 5)
  stop_for(tab, [4, 5])
  expect verdict(tab) == "False alarm" and caption(tab) == "Falls short"
  expect reasons(tab) == "{but_the_climb} points 3 to 5 are 3 in a row and the rule needs 6."
  expect circled(tab, "fit") == [3, 4, 5] and circled(tab, "break") == [2]
}

test "a selected rise that ends before the latest point may be said to break on both sides" {
  tab = open_sheet("50", "56", "51 48 49 51 52 49 51")
  show_up_to(tab, 6)
  stop_for(tab, [3, 4, 5])
  expect verdict(tab) == "False alarm" and circled(tab, "break") == [2, 6]
  expect reasons(tab) == "{but_the_climb} in points 1 to 6, the pattern breaks at points 2 and 6."
}

test "the wrong points, or too many, are named" {
  (tab, run) = at_a_run()
  if each(true, false) {
    stop_for(tab, run[2..])
    expect verdict(tab) == "Right stop, wrong points"
    expect reasons(tab).ends_with("Your selection left out points {run[0]} and {run[1]}.")
  } else {
    stop_for(tab, [1] + run)
    expect verdict(tab) == "Right stop, extra points"
    expect reasons(tab).ends_with("No signal includes point 1.")
  }
}

test "passing a batch that had a signal is a miss" {
  (tab, run) = at_a_run()
  pass(tab)
  expect verdict(tab) == "Missed signal"
  expect reasons(tab).ends_with("The line ran on for {25 - run[7]} points.")
  expect not reasons(tab).contains("by chance")
}

test "a signal that comes back is marked like any other, and isn't put down to chance" {
  tab = open_with(return_of(:run(8), :faint, [3, 5, 2, 8, 4, 7, 1, 6]))
  stop_for(tab, watch_for_signal(tab) else panic("there was no signal"))
  expect verdict(tab) == "Caught on the dot"
  expect reasons(tab).starts_with("Long run") and not reasons(tab).contains("by chance")
}

test "a near miss meets no rule, and is pointed out afterward" {
  tab = open_with(:near_miss(:climb(6)))
  expect watch_for_signal(tab) is none
  pass(tab)
  expect verdict(tab) == "Rightly passed"
  expect reasons(tab).contains("It came close to “6 in a row, all rising or all falling”")
  expect circled(tab, "fit").size == 5 and circled(tab, "break").size == 1
}

test "a signal that comes by chance is marked like any other" {
  set_time_limit(2m)
  tab = open_with(:scatter)
  for _ in 0..40 {
    if watch_for_signal(tab) is some(numbers) {
      stop_for(tab, numbers)
      expect verdict(tab) == "Caught on the dot"
      expect reasons(tab).contains("It came by chance, and counts all the same.")
      return
    }

    tab.reload()
  }

  panic("no chart had a signal")
}

test "a careful learner is right every time" {
  set_time_limit(2m)
  tab = open_tab("/")
  for _ in 0..20 {
    if watch_for_signal(tab) is some(numbers) {
      stop_for(tab, numbers)
      expect verdict(tab) == "Caught on the dot"
    } else {
      pass(tab)
      expect verdict(tab) == "Rightly passed"
    }

    tab.click("Next chart")
  }
}
