import ../helpers/samples { two_of_three }
import ./rule { tenths }

// How many points had been shown when the rule was first satisfied.
fn complete_at(rule: Rule, points: [Reading]) -> Int? { first_signal([rule], tenths, points)?.end }

test "a spike has to be past its limit, on either side" {
  expect complete_at(:spike(3), [30, -30, 29]) is none
  expect complete_at(:spike(3), [5, 31]) == 2
  expect complete_at(:spike(2), [5, 20, -21, 35]) == 3
}

test "a run is broken by a point on the center line or across it" {
  expect complete_at(:run(5), [-1, 1, 2, 3, 2, 1, 4]) == 6
  expect complete_at(:run(5), [-1, -1, -1, -1, -1]) == 5
  expect complete_at(:run(5), [1, 2, 3, 2, 0, 1, 2, 3, 4, -1]) is none
}

test "a climb counts points and not steps, and a level step breaks it" {
  expect complete_at(:climb(5), [9, -4, -2, 0, 1, 7]) == 6
  expect complete_at(:climb(5), [9, 8, 7, 6, 5]) == 5
  expect complete_at(:climb(5), [1, 2, 3, 3, 4, 5, 6]) is none
}

test "a cluster's points have to be on the same side" {
  expect complete_at(two_of_three, [0, 21, -35, 22]) == 4
  expect complete_at(two_of_three, [21, -21, 0, 21, 20]) is none
}

test "a cluster at the start of a chart doesn't wait for its last place to be filled" {
  expect complete_at(two_of_three, [21, 22, 0]) == 2
}

test "a zigzag turns at every point, wherever the center line is" {
  expect complete_at(:zigzag(5), [1, 2, 9, 3, 8, 4]) == 6
  expect complete_at(:zigzag(5), [1, 9, 3, 3, 8, 4, 9]) is none
}

test "a point on the one-sigma line neither hugs the center nor avoids it" {
  expect complete_at(:hugging(5), [10, 9, -9, 0, 3, 4]) == 6
  expect complete_at(:straddle(5), [-10, 11, -11, 25, 12, -30]) == 6
}

test "the first signal is the earliest, and not that of the first rule" {
  rules = [Rule.spike(3), :run(5)]
  points: List<Reading> = [1, 2, 3, 4, 5, 35]
  expect first_signal(rules, tenths, points)
    == Stretch { rule: :run(5), sigma: tenths, way: :up, end: 5 }
  expect all_signals(rules, tenths, points).map(signal => (signal.rule, signal.end))
    == [(Rule.run(5), 5), (:spike(3), 6), (:run(5), 6)]
}

test "a cluster is made of just the points that are beyond its line" {
  signal = Stretch { rule: two_of_three, sigma: tenths, way: :down, end: 4 }
  expect signal.fitting([-25, -21, 5, -22]) == [1, 3]
}

test "a point on the line is one that breaks a pattern" {
  stretch = Stretch { rule: :run(5), sigma: tenths, way: :up, end: 6 }
  points: List<Reading> = [-9, 4, 0, 2, -1, 3]
  expect stretch.fitting(points) == [1, 3, 5] and stretch.breaking(points) == [2, 4]
}

expect first_signal([:spike(3), :run(5)], tenths, []) is none

test "the lines are wherever the chart's own sigma puts them" {
  expect first_signal([:spike(3)], 300, [900, -900, 31, 901])?.end == 4
  expect first_signal([two_of_three], 1, [2, 2, 3, 0, 3])?.end == 5
  expect first_signal([:hugging(5)], 7, [7, 6, -6, 0, 1, 2])?.end == 6
  expect first_signal([:straddle(5)], 7, [-7, 8, -8, 9, 8, -9])?.end == 6
}
