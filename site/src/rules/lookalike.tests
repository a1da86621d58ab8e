import ../helpers/samples { two_of_three }

const rules: List<Rule> = [:spike(3), two_of_three, :run(8), :climb(6)]

fn suggested(shown: [Reading], picks: [Size]) -> Rule? {
  lookalike(rules, tenths, shown, picks)?.rule
}

test "one point just inside a limit looks like a spike, and two high ones like a cluster" {
  expect suggested([3, -5, -28], [2]) == :spike(3)
  expect suggested([3, 23, 19], [1, 2]) == two_of_three
}

test "the same chart suggests whichever pattern was picked" {
  shown: List<Reading> = [5, 2, 7, 3, 8, 2, 6, -12, -8, -3, 2, 9]
  expect suggested(shown, [0, 1, 2, 3, 4, 5, 6]) == :run(8)
  expect lookalike(rules, tenths, shown, [7, 8, 9, 10, 11])
    == Stretch { rule: :climb(6), sigma: tenths, way: :up, end: 12 }
}

test "any pick suggests some listed rule" (first: Reading, rest: List<Reading>) {
  expect suggested([first] + rest, [0]) is some(rule) and rules.has(rule)
}

test "of two stretches that are alike, the later is suggested" {
  expect lookalike([:spike(3)], tenths, [28, 3, 28], [0, 2])?.end == 3
}
