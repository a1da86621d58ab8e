import ../helpers/samples { two_of_three }
import ./rule { Cluster, tenths }

const rules: List<Rule> = [:spike(3), :run(5), two_of_three]

// Positions 2 to 6 make a run, which goes on to position 8.
const with_run: List<Reading> = [4, -3, 2, 5, 3, 8, 1, 6, 2, -4]

fn stop_after(count: Size, picks: List<Size>) -> Verdict {
  mark(rules, tenths, with_run[..count], :stop(picks))
}

test "a stop one point early is a false alarm, though the next point would have made a signal" {
  expect stop_after(6, [2, 3, 4, 5]) == :false_alarm
}

test "lateness starts at the point that completes the signal" {
  expect stop_after(7, [2, 3, 4, 5, 6]) == :stopped(0, :sound)
  expect stop_after(8, [2, 3, 4, 5, 6]) == :stopped(1, :sound)
  expect stop_after(10, [2, 3, 4, 5, 6]) == :stopped(3, :sound)
}

test "any whole part of a long run justifies a stop, but lateness is still from the first" {
  expect stop_after(9, [4, 5, 6, 7, 8]) == :stopped(2, :sound)
  expect stop_after(9, [2, 3, 4, 5, 6, 7, 8]) == :stopped(2, :sound)
}

test "picking a later signal doesn't hide that an earlier one went by" {
  expect mark(rules, tenths, [35, -2, 4, -33], :stop([3])) == :stopped(3, :sound)
}

test "picks have to hold a whole signal" {
  expect stop_after(9, [2, 3, 4, 5]) == :stopped(2, :lacking)
  expect stop_after(9, [2, 3, 4, 6, 7, 8]) == :stopped(2, :lacking)
  expect stop_after(9, [6, 6, 6, 6, 6]) == :stopped(2, :lacking)
  expect stop_after(9, []) == :stopped(2, :lacking)
}

test "picking everything isn't sound" {
  expect stop_after(7, [0, 1, 2, 3, 4, 5, 6]) == :stopped(0, :padded)
  expect strays(rules, tenths, with_run[..7], [0, 1, 2, 3, 4, 5, 6]) == [0, 1]
}

test "the picks may take in signals of several rules, whole or in part" {
  // Position 0 is a spike, and 3 to 7 make a run.
  shown: List<Reading> = [35, -2, -6, 4, 1, 7, 3, 5]
  expect mark(rules, tenths, shown, :stop([0, 3, 4, 5, 6, 7])) == :stopped(7, :sound)
  expect mark(rules, tenths, shown, :stop([0, 4, 5])) == :stopped(7, :sound)
  expect mark(rules, tenths, shown, :stop([0, 2, 3, 4, 5, 6, 7])) == :stopped(7, :padded)
  expect strays(rules, tenths, shown, [0, 2, 3, 4, 5, 6, 7]) == [2]
}

test "parts of two signals don't add up to a whole one" {
  shown: List<Reading> = [-22, -25, 4, 1, 7, 3, 5]
  expect mark(rules, tenths, shown, :stop([1, 3, 4, 5, 6])) == :stopped(5, :lacking)
}

test "a climb or a zigzag has to be picked from its first point" {
  turns = [Rule.climb(5), :zigzag(5)]
  shown: List<Reading> = if each(true, false) { [7, 7, 6, 5, 4, 3] } else { [1, 2, 9, 3, 8, 4] }
  expect mark(turns, tenths, shown, :stop([1, 2, 3, 4, 5])) == :stopped(0, :sound)
  expect mark(turns, tenths, shown, :stop([2, 3, 4, 5])) == :stopped(0, :lacking)
  expect mark(turns, tenths, shown, :stop([0, 1, 2, 3, 4, 5])) == :stopped(0, :padded)
}

test "a cluster can be picked with or without its gap" {
  shown: List<Reading> = [3, -22, 4, -25]
  expect mark(rules, tenths, shown, :stop([1, 3])) == :stopped(0, :sound)
  expect mark(rules, tenths, shown, :stop([1, 2, 3])) == :stopped(0, :sound)
  expect mark(rules, tenths, shown, :stop([2, 3])) == :stopped(0, :lacking)
}

test "a pass is right only if no listed rule was satisfied" {
  expect mark(rules, tenths, with_run, :pass) == :missed(3)
  expect mark([:spike(3)], tenths, with_run, :pass) == :cleared
}

test "a stop is in time for two points after the signal" {
  expect Verdict.stopped(2, :sound).is_right() and not Verdict.stopped(2, :sound).is_oversight()
  expect not Verdict.stopped(3, :sound).is_right() and Verdict.stopped(3, :sound).is_oversight()
}

test "extra picks aren't right, but only lacking ones mean that the signal was overlooked" {
  padded = Verdict.stopped(0, :padded)
  expect not padded.is_right() and not padded.is_oversight()
  expect Verdict.stopped(0, :lacking).is_oversight()
}

test "if a cluster is on both sides at once, either side justifies a stop" {
  two_of_four = [Rule.cluster(Cluster { needed: 2, among: 4, sigmas: 1 })]
  expect mark(two_of_four, tenths, [15, 16, -15, -16], :stop([0, 1])) == :stopped(2, :sound)
  expect mark(two_of_four, tenths, [15, 16, -15, -16], :stop([2, 3])) == :stopped(2, :sound)
}
