// Draws sketches at random until one has the pattern that's wanted, or the tries run out.
import random { Rng }
import ./chart { Chart }
import ./form { Average, Bounds, Form, falls_just_short, prominence, reach }
import ./rule { Rule, tenths }
import ./signals
import ./sketch

pub const tries_for_a_chart = 60
const tries_for_a_spare = 10

pub fn with_signal(rules: [Rule], rule: Rule, form: Form, edit rng: Rng) -> Chart? {
  require not rules.is_empty()

  // The signal should be the chart's first, but another rule on the list may always get in sooner.
  for avoided in [rules, [rule]] {
    for _ in 0..tries_for_a_chart {
      stretch = sketch.place(rule, edit rng)
      points = sketch.signal(stretch, form, Bounds { peak: reach(rule, form) }, avoided, edit rng)
      if signals.first_signal(avoided, tenths, points) is some(first)
          and (first.rule, first.end) == (rule, stretch.end)
          and stretch.is_signal(points)
          and prominence(stretch, points) <= reach(rule, form) {
        return Chart.made_up(rules, points, :signal(stretch, form))
      }
    }
  }

  none
}

pub fn with_first(
  rules: [Rule],
  rule: Rule,
  form: Form,
  bounds: Bounds,
  tries: Int,
  edit rng: Rng,
) -> Chart? {
  require not rules.is_empty()
  claim if result is some(chart) { chart.rules == rules and chart.leads_with(rule, bounds) }

  for _ in 0..tries {
    stretch = sketch.place(rule, edit rng)
    points = sketch.signal(stretch, form, bounds, rules, edit rng)
    if signals.first_signal(rules, tenths, points) is some(first)
        and (first.rule, first.end) == (rule, stretch.end)
        and bounds.admits(first, points) {
      return Chart.made_up(rules, points, :returning(first))
    }
  }

  none
}

// Whether the dealer can make a signal of this form the first on a chart, with no more than this
// average. Another rule may always get in sooner, as hugging of 9 does before a subtle run of 12.
pub fn can_come_first(rules: [Rule], rule: Rule, form: Form, average: Average?) -> Bool {
  require not rules.is_empty()
  claim never panics
  claim terminates

  specimen(rules, rule, form, average) is not none
}

// This is the same chart each time, so the page can tell beforehand what the dealer is sure of.
pub fn specimen(rules: [Rule], rule: Rule, form: Form, average: Average?) -> Chart? {
  require not rules.is_empty()
  claim if result is some(chart) {
    chart.rules == rules and chart.leads_with(rule, Bounds { peak: reach(rule, form), average })
  }

  var rng = random.new(1)
  bounds = Bounds { peak: reach(rule, form), average }
  with_first(rules, rule, form, bounds, tries_for_a_chart, edit rng)
}

pub fn with_any_near_miss(rules: [Rule], wanted: Rule, edit rng: Rng) -> Chart? {
  require not rules.is_empty()

  for rule in [wanted] + rules.filter(other => other != wanted) {
    for _ in 0..tries_for_a_chart {
      stretch = sketch.place(rule, edit rng)
      points = sketch.near_miss(stretch, rules, edit rng)
      if falls_just_short(stretch, points) and signals.first_signal(rules, tenths, points) is none {
        return Chart.made_up(rules, points, :near_miss(stretch))
      }
    }
  }

  none
}

// Whether the dealer is sure of a near miss on this list. No list is known on which it isn't.
pub fn can_fall_short(rules: [Rule]) -> Bool {
  require not rules.is_empty()
  claim never panics
  claim terminates

  spare_near_miss(rules) is not none
}

// Like a specimen, this is the same chart each time.
pub fn spare_near_miss(rules: [Rule]) -> Chart? {
  require not rules.is_empty()

  var rng = random.new(1)
  for _ in 0..tries_for_a_spare {
    if with_any_near_miss(rules, rules[0], edit rng) is some(chart) { return chart }
  }

  none
}
