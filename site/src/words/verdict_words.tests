import random
import ../helpers/answers { from_to, passed, stopped }
import ../helpers/samples {
  drawn_batch, drawn_list, first_batch, seeded, starter, starting_with, two_of_three,
}
import ../rules/chart
import ../rules/dealer
import ../rules/rule { Reading, Rule }
import ../rules/rulebook { Preset, Rulebook }

const rules: List<Rule> = [:spike(3), :run(5)]

// What's said of a stop after these points, on a chart that had a signal planted.
fn told(shown: List<Reading>, picks: List<Size>) -> List<Text> {
  explanation(stopped(starting_with(rules, shown), shown.size, picks))
}

test "a stop is called too slow just when it's over 2 points late, whatever was selected" {
  late = each(0..25)
  said = headline(:stopped(late, each(marking.Evidence.all)))
  expect said.starts_with("Too slow, {late} points late") == (late > 2)
  expect (said.starts_with("Right") or said.starts_with("Caught")) == (late <= 2)
}

test "someone who picks a later signal is told about both" {
  expect told([-34, 1, 2, 1, 3, 2], [1, 2, 3, 4, 5]) == [
    "Spike: point 1 was below −3σ.",
    "The signal was complete at point 1.",
    "You stopped at point 6, 5 points late.",
    "You selected another signal: points 2 to 6 were all above the center line.",
  ]
}

test "a later part of the same run isn't another signal" {
  expect told([4, 1, 2, 1, 3, 2], [1, 2, 3, 4, 5]).last() == "You stopped at point 6, 1 point late."
}

test "a subtler return is promised only if there's room for one" {
  (peak, ending) = each(
    (19, ", in a subtler form."),
    (13, ". Your other rules leave little room to make it subtler."),
  )

  run: List<Reading> = [3, 5, 2, peak, 4, 7, 1, 6, peak, 2, 8, 3]
  missed = stopped(starting_with([:run(12), :hugging(9)], run), 12, [0])
  expect promise(missed) == "This signal will be back within 3 charts{ending}"
}

test "a faint signal isn't promised to be any subtler" {
  expect promise(stopped(starting_with(rules, [31]), 5, [0]))
    == "This signal will be back within 3 charts. It's already as faint as they come."
}

// Why a stop after these points is a false alarm, if they're all picked from position `from` on.
fn why_not(listed: [Rule], shown: List<Reading>, from: Size) -> Text {
  picks = from_to(from, shown.size)
  review = stopped(starting_with(listed, shown), shown.size, picks)
  expect review.verdict == :false_alarm
  explanation(review)[1].cut_text("”, but ").1 else panic("there's no reason")
}

test "a run that's a point short isn't said to break, and one that does break is" {
  expect why_not(starter, [-4, 6, 1, 3, 14, 7, 5, 8], 1)
    == "points 2 to 8 are 7 in a row and the rule needs 8."
  expect why_not(starter, [6, 1, 3, 14, -2, 7, 5, 8], 0)
    == "in points 1 to 8, the pattern breaks at point 5."
}

// Each is seven points of a pattern that needs 8, after two that lead up to it. The second of those
// doesn't belong, though the first would have.
const unfinished: List<(Rule, List<Reading>)> = [
  (:run(8), [5, -4, 6, 1, 3, 14, 7, 5, 8]),
  (:climb(8), [-5, 3, -12, -8, -3, 2, 6, 9, 14]),
  (:zigzag(8), [4, -9, -2, 5, -3, 7, 1, 8, 2]),
  (:hugging(8), [5, 17, 6, -1, 3, -4, 7, -5, 8]),
  (:straddle(8), [15, 4, 16, -11, 13, -14, 17, 12, -18]),
]

test "a pattern of any kind that only lacks length is counted, wherever it starts" {
  (rule, points) = each(unfinished)
  (lead, length, sign) = (each(0..=2), each(3..=7), each(1, -1))
  shown: List<Reading> = points[2 - lead..2 + length].map(point => sign * point)
  expect why_not([rule], shown, lead)
    == "points {lead + 1} to {lead + length} are {length} in a row and the rule needs 8."
}

test "a selection of any kind that reaches across a break is told of the break" {
  (rule, points) = each(unfinished)
  expect why_not([rule], points[..8], 0)
    .starts_with("in points 1 to 8, the pattern breaks at point ")
}

test "a false alarm never names a break at no point, or counts as many as the rule needs" {
  for seed in 0..300 {
    var rng = random.new(seed)
    listed = drawn_list(edit rng)
    count = rng.between(1, 12)
    (one, other) = (rng.below(count), rng.below(count))
    picks = from_to(min(one, other), max(one, other) + 1)
    review = stopped(dealer.deal(listed, :scatter, edit rng), count, picks)
    if review.verdict is not :false_alarm { continue }

    nearest = review.subject else panic("nothing was nearest")
    expect not explanation(review)[1].contains("no points")
    account = Account.of_false_alarm(nearest, review.shown, picks)
    if account.is_too_short { expect account.fitting.size < nearest.rule.needed() }
  }
}

// What's said to be nearest after a stop at the last of these points, which is a false alarm. The
// selection goes from one point's number to another's.
fn nearest_to(listed: [Rule], shown: List<Reading>, first: Int, last: Int) -> Text {
  picks = from_to(first - 1, last)
  review = stopped(starting_with(listed, shown), shown.size, picks)
  expect review.verdict == :false_alarm
  explanation(review)[1]
}

const the_climb = "The nearest is “6 in a row, all rising or all falling”"
const early_climb: List<Reading> = [12, 19, 2, 4, 7, -6, -4, -2, -1, 1]

test "a stop that's a point early on a climb is put down to the climb, and not to a run" {
  expect nearest_to(starter, early_climb, 6, 10)
    == "{the_climb}, but points 6 to 10 are 5 in a row and the rule needs 6."
}

test "a selection that's one short, and ends before the latest point, breaks at the point after it" {
  expect nearest_to(starter, early_climb + each([Reading(-5)], [-5, 3, 8]), 6, 10)
    == "{the_climb}, but in points 6 to 11, the pattern breaks at point 11."
}

test "a pattern of any kind that ends one short breaks at the next point, whichever way it goes" {
  (rule, points) = each(unfinished)
  sign = each(1, -1)
  shown: List<Reading> = points.reversed()[..each(8, 9)].map(point => sign * point)
  expect nearest_to([rule], shown, 1, 7)
    == "The nearest is “{definition(rule)}”, but in points 1 to 8, the pattern breaks at point 8."
}

test "five falling points are a climb, but with the point before them they're a run" {
  shown: List<Reading> = [-8, 4, 12, 9, 7, 3, 2]
  expect nearest_to(starter, shown, 3, 7)
    == "{the_climb}, but points 3 to 7 are 5 in a row and the rule needs 6."
  expect nearest_to(starter, shown, 2, 7)
    == "The nearest is “8 in a row on one side of the center line”, "
      + "but points 2 to 7 are 6 in a row and the rule needs 8."
}

test "on Nelson, a zigzag and hugging that are one short aren't taken for each other" {
  nelson = Rulebook.of(:nelson).active()
  expect nearest_to(nelson, [16, 11, 3, -2, 3, -9, -1, -6, 1, -6, 5, -7, 2, -8, -1], 3, 15)
    == "The nearest is “14 in a row, going up and down in turn”, "
      + "but points 3 to 15 are 13 in a row and the rule needs 14."
  expect nearest_to(nelson, [1, 12, -8, -9, 7, -7, 8, -9, 8, -8, 8, -9, 8, -7, -8, 9], 3, 16)
    == "The nearest is “15 in a row within 1σ of the center line”, "
      + "but points 3 to 16 are 14 in a row and the rule needs 15."
}

test "a rise that's one short isn't taken for a broken fall" {
  expect nearest_to([:climb(5)], [4, 17, -5, -3, -2, -1], 3, 6)
    == "The nearest is “5 in a row, all rising or all falling”, "
      + "but points 3 to 6 are 4 in a row and the rule needs 5."
}

test "a selection that's one short of two rules is put down to the first on the list" {
  shown: List<Reading> = [-4, 16, 14, 11, 7, 5]
  reason = "but points 2 to 6 are 5 in a row and the rule needs 6."
  var book = Rulebook.of(:starter)
  book.put(:run(6), :run(8))
  expect nearest_to(book.active(), shown, 2, 6)
    == "The nearest is “6 in a row on one side of the center line”, {reason}"

  book.remove(:run(6))
  book.put(:run(6), none)
  expect nearest_to(book.active(), shown, 2, 6) == "{the_climb}, {reason}"
}

test "a selection that's one short of nothing gets the best guess" {
  expect nearest_to(starter, [-5, 9, 2, 5, 8, 7, 11, 14], 3, 8)
    == "{the_climb}, but in points 3 to 8, the pattern breaks at point 6."
  expect nearest_to(starter, [6, -11, -27], 3, 3)
    == "The nearest is “1 point beyond 3σ”, but point 3, at −2.7σ, isn't beyond 3σ."
}

test "a selection that's a point short of any dealt pattern is told about that pattern" {
  listed = Rulebook.of(each(Preset.all)).active()
  for rule in listed.filter(rule => rule is not :spike(_) | :cluster(_)) {
    for seed in 0..40 {
      dealt = seeded(listed, :signal(rule, form.Form.all[seed % 4]), seed)
      :signal(planted, _) = dealt.design else panic("nothing was planted")
      (first, last) = (planted.start() + 1, planted.end - 1)
      expect nearest_to(listed, dealt.points[..last], first, last)
        == "The nearest is “{definition(rule)}”, but points {first} to {last} are "
          + "{rule.needed() - 1} in a row and the rule needs {rule.needed()}."
    }
  }
}

// What's said of a stop at the last of these measurements, on a sheet where σ is 2. The selection
// goes from one point's number to another's.
fn told_of_sheet(measurements: Str, first: Int, last: Int, listed: [Rule] = starter) -> List<Text> {
  dealt = first_batch("50", "56", "{measurements} 49 51 49 51", rules: listed)
  picks = from_to(first - 1, last)
  explanation(stopped(dealt, measurements.words().list().size, picks))
}

test "a run that breaks on the center line, and a climb on a level step, are said to" {
  expect told_of_sheet("51 52 51 53 51 52 51 50", 1, 7) == [
    "No listed rule had been met.",
    "The nearest is “8 in a row on one side of the center line”, "
      + "but in points 1 to 8, the pattern breaks at point 8.",
    "Point 8 is on the center line, which is on neither side.",
  ]
  expect told_of_sheet("47 48 49 51 52 52", 1, 5)[1..] == [
    "{the_climb}, but in points 1 to 6, the pattern breaks at point 6.",
    "Point 6 is level with point 5, which is neither up nor down.",
  ]
}

const gentle_climbs: List<Text> = [
  "51 49 51 49.2 49.7 50.2 50.7 49",
  "49 51 49 50.8 50.3 49.8 49.3 51",
]

test "a gentle climb or fall is counted, or breaks at the point after it, and never at its own steps" {
  rows = each(gentle_climbs).words().list()
  (stop, last, reason) = each(
    (7, 7, "points 4 to 7 are 4 in a row and the rule needs 6"),
    (6, 6, "points 4 to 6 are 3 in a row and the rule needs 6"),
    (8, 7, "in points 4 to 8, the pattern breaks at point 8"),
  )

  expect told_of_sheet(rows[..stop].join(" "), 4, last)[1] == "{the_climb}, but {reason}."
}

test "a gentle climb is found among more points, and takes in those that belong to it" {
  expect told_of_sheet(gentle_climbs[0], 4, 8)[1]
    == "{the_climb}, but in points 4 to 8, the pattern breaks at point 8."
  expect told_of_sheet("51 49 51 49 49.2 49.7 50.2 50.7", 5, 8)[1]
    == "{the_climb}, but points 4 to 8 are 5 in a row and the rule needs 6."
}

test "of two unbroken stretches that go opposite ways, neither is said to break all along" {
  expect told_of_sheet("52 53 52 53 48 47 48", 1, 7, listed: [:run(8)])[1]
    .ends_with("but in points 1 to 5, the pattern breaks at point 5.")
  expect told_of_sheet("46 48 51 53 51 48", 1, 6, listed: [:climb(6)])[1]
    .ends_with("but in points 1 to 5, the pattern breaks at point 5.")
}

test "a point that's merely close isn't said to be on a line, or level" {
  expect told_of_sheet("51 52 51 53 51 52 51 49.9999", 1, 7).size == 2
  expect told_of_sheet("47 48 49 51 52 51.9999", 1, 5).size == 2
  expect told_of_sheet("55.9999", 1, 1)[1..]
    == ["The nearest is “1 point beyond 3σ”, but point 1, at 55.9999 mm, isn't beyond 3σ."]
}

test "every kind of rule names the line or the level step that breaks it" {
  (rule, measurements, said) = each<(Rule, Str, Str)>(
    (:spike(3), "56", "Point 1 is on the upper limit, and not beyond it."),
    (:spike(3), "44", "Point 1 is on the lower limit, and not beyond it."),
    (:spike(2), "54", "Point 1 is on the +2σ line, and not beyond it."),
    (two_of_three, "45 46", "Point 2 is on the −2σ line, and not beyond it."),
    (:hugging(5), "50 52 51 48 49", "Points 2 and 4 are on a 1σ line, and not within it."),
    (:straddle(5), "53 47 48 53 53", "Point 3 is on a 1σ line, and not beyond it."),
    (:zigzag(5), "49 52 52 48 51", "Point 3 is level with point 2, which is neither up nor down."),
    (
      :climb(5),
      "47 48 48 48 49",
      "Points 3 and 4 are level with the point before, which is neither up nor down.",
    ),
  )

  count = measurements.words().list().size
  expect told_of_sheet(measurements, 1, count, listed: [rule])[2] == said
}

test "a tie is named when it keeps a pattern too short, or spoils a selection" {
  expect told_of_sheet("50 49 50 51 52 51 53 51 52 51", 4, 10)[2]
    == "Point 3 is on the center line, which is on neither side."
  expect told_of_sheet("47 47 48 49 51 52", 2, 6)[2].starts_with("Point 2 is level with point 1,")
  expect told_of_sheet("50 51 52 51 53 51 52 51 52", 1, 9)[3..]
    == ["No signal includes point 1.", "Point 1 is on the center line, which is on neither side."]
}

test "a batch isn't called ordinary scatter, and its signal isn't put down to chance" {
  quiet = first_batch("50", "56", each("51 52 51 53 51 52 51 50", "47 48 49 51 52 52 53"))
  expect explanation(passed(quiet))
    == ["No listed rule was ever met.", "You were right to let the line run."]
  expect explanation(passed(first_batch("25", "25.03", "25.01 25.03 24.99 24.995 25.0301"))) == [
    "Spike: point 5 was above +3σ.",
    "The signal was complete at point 5.",
    "That was the batch's last point.",
  ]
}

test "a sheet's signal is promised a subtler form only if a made-up chart can have one" {
  (measurements, ending) = each(
    ("1.5 ".repeat(8), ", in a subtler form."),
    ("1.5 {"0.01 ".repeat(7)}", ", and no bolder."),
    ("0.01 ".repeat(8), ". It's already as faint as they come."),
  )

  expect promise(passed(first_batch("0", "3", measurements)))
    == "This signal will be back within 3 charts{ending}"
}

test "any answer to any batch gets its reasons" {
  var rng = random.new(6)
  for _ in 0..500 {
    listed = drawn_list(edit rng)
    dealt = chart.Chart.of_batch(listed, drawn_batch(rng.between(1, 9), 1, edit rng))
    count = rng.between(1, dealt.points.size)
    (one, other) = (rng.below(count), rng.below(count))
    picks = from_to(min(one, other), max(one, other) + 1)
    said = explanation(stopped(dealt, count, picks)).join(" ")
    expect not ["no points", "chance", "scatter"].any(words => said.contains(words))
  }
}
