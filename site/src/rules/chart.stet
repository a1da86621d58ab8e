// A chart's points, and what was put into them.
import ./batch { Batch, Label, sigma_of }
import ./form { Bounds, Form, falls_just_short, prominence, reach }
import ./meaning { is_legible, is_quiet, is_satisfied }
import ./rule { Reading, Rule, Sigma, tenths }
import ./signals { Stretch }
import ./sketch { chart_length }

// What was put into a chart. It's only for the story that's told afterward, and never for marking.
// A batch that's taken in its turn is `measured`, and nobody knows what's in it.
pub type Design =
  | scatter
  | signal(stretch: Stretch, form: Form)
  | near_miss(stretch: Stretch)
  | returning(stretch: Stretch)
  | measured

spec fn Design.is_true_of(self, rules: [Rule], sigma: Sigma, points: [Reading]) -> Bool {
  match self {
    :scatter | :measured => true
    // A near miss never satisfies any of the rules, anywhere on the chart.
    :near_miss(stretch) => is_quiet(rules, sigma, points)
      and stretch.end <= points.size
      and falls_just_short(stretch, points)
    // A planted signal is really there, and stands out no more than its form allows.
    :signal(stretch, form) => stretch.end <= points.size
      and is_satisfied(stretch.rule, sigma, points[..stretch.end])
      and prominence(stretch, points) <= reach(stretch.rule, form)
    // A signal that comes back is the one that its chart is marked by.
    :returning(stretch) => signals.first_signal(rules, sigma, points) == stretch
  }
}

pub type Chart {
  pub readonly rules: List<Rule>,
  pub readonly points: List<Reading>,
  pub readonly design: Design,
  // It's none for a made-up chart.
  pub readonly batch: Batch? = none,
}
  claim 1 <= @points.size <= chart_length and not @rules.is_empty()
  claim if @batch is some(batch) {
    @points == batch.readings() and @design is :measured | :returning(_)
  } else {
    @points.size == chart_length and is_legible(@points) and @design is not :measured
  }

  claim @design.is_true_of(@rules, sigma_of(@batch), @points)

pub fn Chart.sigma(self) -> Sigma { sigma_of(@batch) }

pub fn Chart.made_up(rules: [Rule], take points: List<Reading>, design: Design) -> Chart {
  require not rules.is_empty()
  proved require points.size == chart_length and is_legible(points)
  proved require design is not :measured and design.is_true_of(rules, tenths, points)

  Chart { rules, points, design }
}

pub fn Chart.of_batch(rules: [Rule], batch: Batch, design: Design = :measured) -> Chart {
  require not rules.is_empty()
  proved require design is :measured | :returning(_)
    and design.is_true_of(rules, batch.scale.sigma(), batch.readings())
  claim result.rules == rules and result.batch == batch and result.design == design

  Chart { rules, points: batch.readings(), design, batch }
}

pub fn Chart.relabel(edit self, label: Label?) {
  if edit @batch is some(batch) { batch.relabel(label) }
}

// Whether the chart is made up, and its first signal is of this rule and within these bounds.
pub spec fn Chart.leads_with(self, rule: Rule, bounds: Bounds) -> Bool {
  @batch is none
    and @design is :returning(first)
    and first.rule == rule
    and bounds.admits(first, @points)
}
