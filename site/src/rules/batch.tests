import random
import ../helpers/answers { passed, stopped }
import ../helpers/samples { drawn_batch, drawn_list, first_batch }
import ./chart { Chart }
import ./marking { Verdict }
import ./rule { Rule }

test "a point on the limit is no spike, and one that's a ten-thousandth over it is" {
  dealt = first_batch("25", "25.03", "25.01 25.03 24.99 24.995 25.0301")
  expect stopped(dealt, 2, [1]).verdict == :false_alarm
  expect stopped(dealt, 5, [4]).verdict == :stopped(0, :sound)
  expect passed(dealt).verdict == :missed(0)
}

test "a line at two thirds falls between 0.6666 and 0.6667" {
  dealt = first_batch("0", "1", "0.6666 0.6667 −0.1 0.6667 0.2")
  expect stopped(dealt, 2, [0, 1]).verdict == :false_alarm
  caught = stopped(dealt, 5, [1, 3])
  expect caught.verdict == :stopped(1, :sound)
  expect caught.subject is some(first) and first.rule is :cluster(_) and first.end == 4
}

test "points far off the chart still rise and fall by their figures" {
  (ending, expected) = each(("75 500", Verdict.stopped(0, :sound)), ("500 75", :false_alarm))
  dealt = first_batch("50", "56", "49 52 57 60 {ending}", rules: [:climb(6)])
  expect stopped(dealt, 6, [0, 1, 2, 3, 4, 5]).verdict == expected
}

test "the widest and the narrowest scales are marked exactly, to the furthest figures" {
  (least, most) = ("-999999.9999", "999999.9999")
  expect passed(first_batch(least, most, "{most} {least} {least} {most} 0")).verdict == :cleared
  expect passed(first_batch("999999.9998", most, "{most} 999999.9997 {least} 0 0")).verdict
    == :missed(2)
}

// Whether the last of these figures completes a signal, from the ticket's words. It's written apart
// from the rules, in ten-thousandths, and compares with a line by multiplying out its third.
fn completes(rule: Rule, center: Int, limit: Int, figures: [Int]) -> Bool {
  if figures.size < rule.needed() { return false }
  latest = figures[max(0, figures.size - rule.span())..]
  steps = List.filled_by(latest.size - 1, at => latest[at + 1] - latest[at])
  spread = limit - center
  [1, -1].any(side => match rule {
    :spike(3) => latest[0] > limit or latest[0] < center - spread
    :spike(_) => 3 * (latest[0] - center).abs() > 2 * spread
    :run(_) => latest.all(figure => side * figure > side * center)
    :climb(_) => steps.all(step => side * step > 0)
    :cluster(cluster) => latest.count(
      figure => 3 * side * (figure - center) > cluster.sigmas * spread
    ) >= cluster.needed
    :zigzag(_) => List
      .filled_by(steps.size, at => steps[at] * if at % 2 == 0 { side } else { -side })
      .all(step => step > 0)
    :hugging(_) => latest.all(figure => 3 * (figure - center).abs() < spread)
    :straddle(_) => latest.all(figure => 3 * (figure - center).abs() > spread)
  })
}

test "on coarse gauges and drawn lists, a batch is marked as a plain model marks its figures" {
  var rng = random.new(1), signal_count = 0
  for _ in 0..3000 {
    rules = drawn_list(edit rng)
    batch = drawn_batch(rng.between(1, 12), [1, 7, 100][rng.below(3)], edit rng)
    (center, limit) = (batch.scale.center.units, batch.scale.limit.units)
    figures: List<Int> = batch.figures.map(figure => Int(figure.units))
    last = List
      .filled_by(figures.size, at => at + 1)
      .first_where(count => rules.any(rule => completes(rule, center, limit, figures[..count])))

    expected = if last is some(count) { Verdict.missed(figures.size - count) } else { :cleared }
    expect passed(Chart.of_batch(rules, batch)).verdict == expected
    if last is not none { signal_count += 1 }
  }

  expect 1000 < signal_count < 2000
}
