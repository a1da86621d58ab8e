import random
import ../helpers/samples { drawn_list, return_of, seeded }
import ./rule { Cluster, Way }
import ./rulebook { Preset, Rulebook }
import ./search { can_come_first }

const all_kinds: List<Rule> = [
  :spike(3),
  :run(9),
  :climb(6),
  :zigzag(14),
  :cluster(Cluster { needed: 2, among: 3, sigmas: 2 }),
  :cluster(Cluster { needed: 4, among: 5, sigmas: 1 }),
  :hugging(15),
  :straddle(8),
]

test "with any preset, every rule can come back first in every form" {
  rules = Rulebook.of(each(Preset.all)).active()
  for rule in rules {
    expect Form.all.all(wanted => can_come_first(rules, rule, wanted, none))
  }
}

test "a signal can't be found by where it was last time, or which way it went" {
  plan = each(
    Plan.signal(:run(9), :subtle),
    return_of(:run(9), :subtle, List.filled_by(9, at => 1 + at % 3 * 6)),
  )
  firsts = List.filled_by(
    20,
    seed => signals.first_signal(all_kinds, tenths, seeded(all_kinds, plan, seed).points),
  )
  expect Set.of(firsts.map(first => first?.end)).size >= 6
  expect Way.all.all(way => firsts.any(first => first?.way == way))
}

test "drawn lists all get a near miss, and a planted signal" {
  var rng = random.new(3)
  for seed in 0..150 {
    rules = drawn_list(edit rng)
    expect can_fall_short(rules)
    expect seeded(rules, :near_miss(rules[0]), seed).design is :near_miss(_)
    expect seeded(rules, :signal(rules[0], Form.all[seed % 4]), seed).design is :signal(_, _)
  }
}

test "with Nelson's list, each rule in each form is the chart's first signal" {
  (rule, wanted) = (all_kinds[each(0..8)], Form.all[each(0..4)])
  for seed in 0..20 {
    chart = seeded(all_kinds, :signal(rule, wanted), seed)
    :signal(stretch, _) = chart.design else panic("nothing was planted")
    expect signals.first_signal(all_kinds, tenths, chart.points)?.end == stretch.end
    expect Int(form.form_of(stretch, chart.points)) >= Int(wanted)
  }
}

test "with Nelson's list, each rule has its own near miss" {
  rule = all_kinds[each(0..8)]
  for seed in 0..40 {
    expect seeded(all_kinds, :near_miss(rule), seed).design is :near_miss(stretch)
      and stretch.rule == rule
  }
}

test "any rule can be planted in any form, whatever else is listed" (
  rule: Rule,
  others: [Rule; 3],
  wanted: Form,
  seed: u16,
) {
  expect seeded([rule] + others, :signal(rule, wanted), seed).design is :signal(_, _)
}

test "any rule by itself has a near miss" (rule: Rule, seed: u16) {
  expect seeded([rule], :near_miss(rule), seed).design is :near_miss(_)
}

test "a near miss that would satisfy a shorter rule gives way to one of that rule" {
  chart = seeded([:run(9), :run(6)], :near_miss(:run(9)), each(0..10))
  expect chart.design is :near_miss(stretch)
  expect signals.first_signal([:run(6)], tenths, chart.points) is none
}

test "ordinary scatter keeps its chance signals, and has the spread that the lines say" {
  charts = List.filled_by(400, seed => seeded(all_kinds, :scatter, seed))
  expect 50
    < charts.count(chart => signals.first_signal(all_kinds, tenths, chart.points) is not none)
    < 150

  // About two thirds of 10,000 points should be within one standard deviation.
  expect 6400 < charts.sum(chart => chart.points.count(point => point.abs() < 10)) < 7100
}

test "no chart has a point on a line, or a level step" (rule: Rule, wanted: Form, seed: u16) {
  points = seeded([rule], each(Plan.scatter, :signal(rule, wanted), :near_miss(rule)), seed).points
  expect not points.any(point => [0, 10, 20, 30, 40].has(point.abs()))
  for at in 1..points.size { expect points[at] != points[at - 1] }
}

// This list leaves so little room that most charts would break it within a few points.
const strictest: List<Rule> = [
  :spike(2),
  :run(5),
  :run(16),
  :climb(5),
  :climb(16),
  :zigzag(5),
  :zigzag(16),
  :hugging(5),
  :hugging(16),
  :straddle(5),
  :cluster(Cluster { needed: 2, among: 7, sigmas: 1 }),
  :cluster(Cluster { needed: 7, among: 7, sigmas: 2 }),
]

test "the dealer is sure of a near miss on any list of the shortest rules" {
  shortest = strictest.filter(rule => rule.needed() <= 5)
  for chosen in 1..(1 << shortest.size) {
    var rules = List<Rule>()
    for at, rule in shortest {
      if (chosen >> at) & 1 == 1 { rules.push(rule) }
    }

    expect can_fall_short(rules)
  }
}

test "even the strictest list gets its signals and near misses" {
  rule = strictest[each(0..12)]
  expect seeded(strictest, :signal(rule, :faint), 1).design is :signal(_, _)
  expect seeded(strictest, :near_miss(rule), 1).design is :near_miss(_)
}

// Few sketches get past all of these, and with these seeds none of the dealer's first tries do.
test "a list that leaves little room still gets its near miss" {
  tight: List<Rule> = [
    :run(5),
    :climb(5),
    :zigzag(5),
    :hugging(5),
    :cluster(Cluster { needed: 2, among: 7, sigmas: 1 }),
  ]
  expect seeded(tight, :near_miss(:run(5)), each(256, 700, 993)).design is :near_miss(_)
}
