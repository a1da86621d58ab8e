// Turns a plan into a chart. Sketches are drawn at random until one passes the checks here.
import random { Rng }
import ./form { Form, falls_just_short, prominence, reach }
import ./meaning { is_legible, is_quiet, is_satisfied }
import ./rule { Reading, Rule }
import ./signals { Stretch }
import ./sketch { chart_length }

const tries_for_a_chart = 60

pub type Plan = scatter | signal(rule: Rule, form: Form) | near_miss(rule: Rule)

// What was put into a chart. It's only for the story that's told afterward, and never for marking.
pub type Design = scatter | signal(stretch: Stretch, form: Form) | near_miss(stretch: Stretch)

pub type Chart {
  pub readonly rules: List<Rule>,
  pub readonly points: List<Reading>,
  pub readonly design: Design,
}
  claim @points.size == chart_length and not @rules.is_empty()
  claim is_legible(@points)

  // A near miss never satisfies any of the rules, anywhere on the chart.
  claim if @design is :near_miss(stretch) {
    is_quiet(@rules, @points) and stretch.end <= @points.size and falls_just_short(stretch, @points)
  }

  // A planted signal is really there, and stands out no more than its form allows.
  claim if @design is :signal(stretch, form) {
    stretch.end <= @points.size
      and is_satisfied(stretch.rule, @points[..stretch.end])
      and prominence(stretch, @points) <= reach(stretch.rule, form)
  }

// Some lists rule a plan out. With runs of both 6 and 9 listed, nothing can fall just short of 9.
// The chart is then a near miss of another rule, or failing that, ordinary scatter.
pub fn deal(rules: [Rule], plan: Plan, edit rng: Rng) -> Chart {
  require not rules.is_empty()
  claim result.rules == rules
  claim if result.design is :signal(stretch, form) { plan == :signal(stretch.rule, form) }

  planned = match plan {
    :scatter => none
    :signal(rule, form) => with_signal(rules, rule, form, edit rng)
    :near_miss(rule) => with_any_near_miss(rules, rule, edit rng)
  }

  planned else Chart { rules, points: sketch.scatter(edit rng), design: :scatter }
}

fn with_signal(rules: [Rule], rule: Rule, form: Form, edit rng: Rng) -> Chart? {
  require not rules.is_empty()

  // The signal should be the chart's first, but another rule on the list may always get in sooner.
  for avoided in [rules, [rule]] {
    for _ in 0..tries_for_a_chart {
      stretch = sketch.place(rule, edit rng)
      points = sketch.signal(stretch, form, avoided, edit rng)
      if signals.first_signal(avoided, points) is some(first)
          and (first.rule, first.end) == (rule, stretch.end)
          and stretch.is_signal(points)
          and prominence(stretch, points) <= reach(rule, form) {
        return Chart { rules, points, design: :signal(stretch, form) }
      }
    }
  }

  none
}

fn with_any_near_miss(rules: [Rule], wanted: Rule, edit rng: Rng) -> Chart? {
  require not rules.is_empty()

  for rule in [wanted] + rules.filter(other => other != wanted) {
    for _ in 0..tries_for_a_chart {
      stretch = sketch.place(rule, edit rng)
      points = sketch.near_miss(stretch, rules, edit rng)
      if falls_just_short(stretch, points) and signals.first_signal(rules, points) is none {
        return Chart { rules, points, design: :near_miss(stretch) }
      }
    }
  }

  none
}
