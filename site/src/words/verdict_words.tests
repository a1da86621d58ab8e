import ../rules/chart
import ../rules/rule { Reading, Rule }
import ../rules/trial

const rules: List<Rule> = [:spike(3), :run(5)]

// What's said of a stop after these points, on a chart that had a signal planted.
fn told(shown: List<Reading>, picks: List<Size>) -> List<Text> {
  explanation(trial.stopped(chart.starting_with(rules, shown), shown.size, picks))
}

test "a stop is called too slow just when it's over 2 points late, whatever was selected" {
  late = each(0..25)
  said = headline(:stopped(late, each(marking.Evidence.all)))
  expect said.starts_with("Too slow, {late} points late") == (late > 2)
  expect (said.starts_with("Right") or said.starts_with("Caught")) == (late <= 2)
}

test "someone who picks a later signal is told about both" {
  expect told([-34, 1, 2, 1, 3, 2], [1, 2, 3, 4, 5]) == [
    "Spike: point 1 was below −3σ.",
    "The signal was complete at point 1.",
    "You stopped at point 6, 5 points late.",
    "You selected another signal: points 2 to 6 were all above the center line.",
  ]
}

test "a later part of the same run isn't another signal" {
  expect told([4, 1, 2, 1, 3, 2], [1, 2, 3, 4, 5]).last() == "You stopped at point 6, 1 point late."
}

test "a subtler return is promised only if there's room for one" {
  (peak, ending) = each(
    (19, ", in a subtler form."),
    (13, ". Your other rules leave little room to make it subtler."),
  )

  run: List<Reading> = [3, 5, 2, peak, 4, 7, 1, 6, peak, 2, 8, 3]
  missed = trial.stopped(chart.starting_with([:run(12), :hugging(9)], run), 12, [0])
  expect promise(missed) == "This signal will be back within 3 charts{ending}"
}

test "a faint signal isn't promised to be any subtler" {
  expect promise(trial.stopped(chart.starting_with(rules, [31]), 5, [0]))
    == "This signal will be back within 3 charts. It's already as faint as they come."
}
