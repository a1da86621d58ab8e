import ../helpers/samples { two_of_three }
import ../rules/rule { tenths }

test "points are named from 1, with a range only if it has no gaps" {
  expect name_points([0]) == "point 1"
  expect name_points([2, 3]) == "points 3 and 4"
  expect name_points([2, 3, 4]) == "points 3 to 5"
  expect name_points([2, 4, 5]) == "points 3, 5 and 6"
}

fn told(rule: Rule, way: Way, points: [Reading]) -> Text {
  stretch = Stretch { rule, sigma: tenths, way, end: points.size }
  if stretch.is_signal(points) {
    what_happened(stretch, points)
  } else {
    shortfall(Account.of_stretch(stretch, points), points, none)
  }
}

test "a signal is described by its own points and side" {
  expect told(:spike(3), :down, [4, -32]) == "point 2 was below −3σ"
  expect told(:run(5), :down, [4, -1, -2, -1, -5, -3])
    == "points 2 to 6 were all below the center line"
  expect told(:climb(5), :up, [1, 2, 3, 4, 5]) == "points 1 to 5 rose at every step"
  expect told(two_of_three, :up, [1, 22, 3, 24]) == "points 2 and 4 were above +2σ"
}

test "a shortfall says what's missing" {
  expect told(:spike(3), :up, [4, 29]) == "point 2, at +2.9σ, isn't beyond 3σ"
  expect lack_of_length(:run(5), [0, 1, 2]) == "points 1 to 3 are 3 in a row and the rule needs 5"
  expect lack_of_length(:climb(6), [0]) == "point 1 is 1 in a row and the rule needs 6"
  expect told(:climb(5), :up, [9, 1, 2, 4, 3, 5])
    == "in points 2 to 6, the pattern breaks at point 5"
  expect told(two_of_three, :up, [1, 22, 3, 19]) == "in points 2 to 4, only point 2 is above +2σ"
  expect told(two_of_three, :down, [-19]) == "in point 1, nothing is below −2σ"
}
