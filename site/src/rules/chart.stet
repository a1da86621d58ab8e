// Turns a plan into a chart. Sketches are drawn at random until one passes the checks here.
import random { Rng }
import ./batch { Batch, sigma_of }
import ./form { Average, Bounds, Form, falls_just_short, prominence, reach }
import ./meaning { is_legible, is_quiet, is_satisfied }
import ./rule { Kind, Reading, Rule, Sigma, chart_edge, kind_of, tenths }
import ./signals { Stretch }
import ./sketch { chart_length }

const tries_for_a_chart = 60
const tries_for_a_limit = 20
const tries_for_a_spare = 10

// A comeback is an overlooked signal's return. `missed` has the points up to where it was complete.
// One from a sheet keeps its whole batch, which may have to come again after the sheet has gone.
pub type Plan =
  | scatter
  | signal(rule: Rule, form: Form)
  | near_miss(rule: Rule)
  | comeback(rule: Rule, form: Form, missed: List<Reading>)
  | sheet_comeback(rule: Rule, form: Form, batch: Batch)

// The kind of signal that a follow-up brings back, if it's a return. Older saves have a return as a
// plain signal.
pub fn Plan.returning(self) -> Kind? {
  match self {
    :comeback(rule, _, _) | :sheet_comeback(rule, _, _) | :signal(rule, _) => kind_of(rule)
    :scatter | :near_miss(_) => none
  }
}

// What was put into a chart. It's only for the story that's told afterward, and never for marking.
// A batch that's taken in its turn is `measured`, and nobody knows what's in it.
pub type Design =
  | scatter
  | signal(stretch: Stretch, form: Form)
  | near_miss(stretch: Stretch)
  | comeback(stretch: Stretch)
  | measured

pub type Chart {
  pub readonly rules: List<Rule>,
  pub readonly points: List<Reading>,
  pub readonly design: Design,
  // It's none for a made-up chart.
  pub readonly batch: Batch? = none,
}
  claim 1 <= @points.size <= chart_length and not @rules.is_empty()
  claim if @batch is some(batch) {
    @points == batch.readings() and @design is :measured | :comeback(_)
  } else {
    @points.size == chart_length and is_legible(@points) and @design is not :measured
  }

  // A near miss never satisfies any of the rules, anywhere on the chart.
  claim if @design is :near_miss(stretch) {
    is_quiet(@rules, tenths, @points)
      and stretch.end <= @points.size
      and falls_just_short(stretch, @points)
  }

  // A planted signal is really there, and stands out no more than its form allows.
  claim if @design is :signal(stretch, form) {
    stretch.end <= @points.size
      and is_satisfied(stretch.rule, tenths, @points[..stretch.end])
      and prominence(stretch, @points) <= reach(stretch.rule, form)
  }

  // A signal that comes back is the one that its chart is marked by.
  claim if @design is :comeback(stretch) {
    signals.first_signal(@rules, sigma_of(@batch), @points) == stretch
  }

pub fn Chart.sigma(self) -> Sigma { sigma_of(@batch) }

pub fn Chart.of_batch(rules: [Rule], batch: Batch) -> Chart {
  require not rules.is_empty()
  claim result.rules == rules and result.batch == batch and result.design == :measured

  Chart { rules, points: batch.readings(), design: :measured, batch }
}

pub fn Chart.relabel(edit self, sheet_name: Str, unit: Str) {
  if edit @batch is some(batch) {
    batch.sheet_name = sheet_name
    batch.unit = unit
  }
}

// Whether the chart is made up, and its first signal is of this rule and within these bounds.
pub spec fn Chart.leads_with(self, rule: Rule, bounds: Bounds) -> Bool {
  @batch is none
    and @design is :comeback(first)
    and first.rule == rule
    and bounds.admits(first, @points)
}

// What's owed to a comeback. It stands out no more than it did, at its peak or on average, unless
// the list has changed so that it wouldn't have been first. Within that, it's in the form that was
// asked for if that can come first.
pub spec fn Chart.brings_back(self, rule: Rule, form: Form, missed: [Reading]) -> Bool {
  if signals.first_signal(@rules, tenths, missed) is some(before)
      and before.rule == rule
      and missed.size <= chart_length
      and is_legible(missed) {
    was = Bounds.met_by(before, missed)
    @leads_with(rule, was) and @is_in_form_if_possible(rule, form, was.average)
  } else {
    @is_in_form_if_possible(rule, form, none)
  }
}

// What's owed to a signal that was missed on a sheet. It's the same, except that the batch itself
// may come again if no made-up chart is sure to do.
pub spec fn Chart.brings_back_from(self, batch: Batch, rule: Rule, form: Form) -> Bool {
  if signals.first_signal(@rules, batch.scale.sigma(), batch.readings()) is some(before)
      and before.rule == rule {
    was = Bounds.in_tenths(before, batch.readings())
    (@leads_with(rule, was) or (@batch == batch and @design == :comeback(before)))
      and (was.peak < reach(rule, form) or @is_in_form_if_possible(rule, form, was.average))
  } else {
    @is_in_form_if_possible(rule, form, none)
  }
}

spec fn Chart.is_in_form_if_possible(self, rule: Rule, form: Form, average: Average?) -> Bool {
  if can_come_first(@rules, rule, form, average) {
    @leads_with(rule, Bounds { peak: reach(rule, form), average })
  }
}

// Some lists rule a plan out. With runs of both 6 and 9 listed, nothing can fall just short of 9.
// The chart is then a near miss of another rule. Ordinary scatter is the last resort of any plan.
pub fn deal(rules: [Rule], plan: Plan, edit rng: Rng) -> Chart {
  require not rules.is_empty()
  claim never panics
  claim terminates
  claim result.rules == rules
  claim if result.design is :signal(stretch, form) {
    plan is :signal(rule, wanted) | :comeback(rule, wanted, _) | :sheet_comeback(rule, wanted, _)
      and rule == stretch.rule
      and wanted == form
  }

  claim if plan is :comeback(rule, form, missed) { result.brings_back(rule, form, missed) }
  claim if plan is :sheet_comeback(rule, form, batch) {
    result.brings_back_from(batch, rule, form)
  } else {
    result.batch is none
  }

  claim result.design is not :measured
  claim if plan is :near_miss(_) and can_fall_short(rules) { result.design is :near_miss(_) }

  planned = match plan {
    :scatter => none
    :signal(rule, form) => with_signal(rules, rule, form, edit rng)
    :comeback(rule, form, missed) => with_comeback(rules, rule, form, missed, edit rng)
      else with_signal(rules, rule, form, edit rng)
    :sheet_comeback(rule, form, batch) => with_sheet_comeback(rules, rule, form, batch, edit rng)
      else with_signal(rules, rule, form, edit rng)
    :near_miss(rule) => with_any_near_miss(rules, rule, edit rng) else spare_near_miss(rules)
  }

  planned else Chart { rules, points: sketch.scatter(edit rng), design: :scatter }
}

fn with_signal(rules: [Rule], rule: Rule, form: Form, edit rng: Rng) -> Chart? {
  require not rules.is_empty()

  // The signal should be the chart's first, but another rule on the list may always get in sooner.
  for avoided in [rules, [rule]] {
    for _ in 0..tries_for_a_chart {
      stretch = sketch.place(rule, edit rng)
      points = sketch.signal(stretch, form, Bounds { peak: reach(rule, form) }, avoided, edit rng)
      if signals.first_signal(avoided, tenths, points) is some(first)
          and (first.rule, first.end) == (rule, stretch.end)
          and stretch.is_signal(points)
          and prominence(stretch, points) <= reach(rule, form) {
        return Chart { rules, points, design: :signal(stretch, form) }
      }
    }
  }

  none
}

// Whether the dealer can make a signal of this form the first on a chart, with no more than this
// average. Another rule may always get in sooner, as hugging of 9 does before a subtle run of 12.
pub fn can_come_first(rules: [Rule], rule: Rule, form: Form, average: Average?) -> Bool {
  require not rules.is_empty()
  claim never panics
  claim terminates

  specimen(rules, rule, form, average) is not none
}

// This is the same chart each time, so the page can tell beforehand what the dealer is sure of.
fn specimen(rules: [Rule], rule: Rule, form: Form, average: Average?) -> Chart? {
  require not rules.is_empty()
  claim if result is some(chart) {
    chart.rules == rules and chart.leads_with(rule, Bounds { peak: reach(rule, form), average })
  }

  var rng = random.new(1)
  bounds = Bounds { peak: reach(rule, form), average }
  with_first(rules, rule, form, bounds, tries_for_a_chart, edit rng)
}

fn with_comeback(
  rules: [Rule],
  rule: Rule,
  form: Form,
  missed: [Reading],
  edit rng: Rng,
) -> Chart? {
  require not rules.is_empty()

  (replay, was) = replayed(rules, rule, missed, edit rng)
    else return subtlest(rules, rule, form, Bounds { peak: reach(rule, :bold) }, edit rng)

  subtlest(rules, rule, form, was, edit rng) else replay
}

fn with_sheet_comeback(
  rules: [Rule],
  rule: Rule,
  form: Form,
  batch: Batch,
  edit rng: Rng,
) -> Chart? {
  require not rules.is_empty()

  points = batch.readings()
  if signals.first_signal(rules, batch.scale.sigma(), points) is some(before)
      and before.rule == rule {
    return as_faint_as(rules, rule, form, Bounds.in_tenths(before, points), edit rng)
      else Chart { rules, points, design: :comeback(before), batch }
  }

  subtlest(rules, rule, form, Bounds { peak: reach(rule, :bold) }, edit rng)
}

// A made-up chart within the bounds of a sheet's signal, which may be fainter than any can be.
fn as_faint_as(rules: [Rule], rule: Rule, form: Form, was: Bounds, edit rng: Rng) -> Chart? {
  require not rules.is_empty()

  // Every made-up point that fits does so by at least a tenth.
  if was.peak < 1 { return none }
  if subtlest(rules, rule, form, was, edit rng) is some(chart) { return chart }

  // A sheet's points may fit by less, so its average may leave no room for so high a peak.
  for peak in reverse 1..min(reach(rule, form), was.peak) {
    if with_first(rules, rule, form, Bounds { ..was, peak }, tries_for_a_chart, edit rng)
        is some(chart) {
      return chart
    }
  }

  none
}

// A chart whose first signal is within `widest`, and as near to this form as the dealer can get.
fn subtlest(rules: [Rule], rule: Rule, form: Form, widest: Bounds, edit rng: Rng) -> Chart? {
  require not rules.is_empty()

  // A faint signal may have been well within the reach of its form already.
  limit = min(reach(rule, form), widest.peak)
  if with_first(rules, rule, form, Bounds { ..widest, peak: limit }, tries_for_a_chart, edit rng)
      is some(chart) {
    return chart
  }

  if limit == reach(rule, form) and specimen(rules, rule, form, widest.average) is some(chart) {
    return chart
  }

  // The other rules don't let it be so subtle, so it's let out a step at a time. No step is
  // longer than the chart is tall.
  for peak in limit + 1..=min(widest.peak, 2 * chart_edge) {
    if with_first(rules, rule, form, Bounds { ..widest, peak }, tries_for_a_limit, edit rng)
        is some(chart) {
      return chart
    }
  }

  none
}

// The very points that were missed with a new ending, which is one way that's known to work, and
// how far their signal stands out. It's none if that signal would no longer be the first.
fn replayed(rules: [Rule], rule: Rule, missed: [Reading], edit rng: Rng) -> (Chart, Bounds)? {
  require not rules.is_empty()
  claim if result is some((_, was)) { 1 <= was.peak }

  before = try signals.first_signal(rules, tenths, missed)
  if before.rule != rule { return none }
  points = try sketch.continued(missed, edit rng)
  proof signals.first_is_final(rules, tenths, missed, points)
  (Chart { rules, points, design: :comeback(before) }, Bounds.met_by(before, missed))
}

fn with_first(
  rules: [Rule],
  rule: Rule,
  form: Form,
  bounds: Bounds,
  tries: Int,
  edit rng: Rng,
) -> Chart? {
  require not rules.is_empty()
  claim if result is some(chart) { chart.rules == rules and chart.leads_with(rule, bounds) }

  for _ in 0..tries {
    stretch = sketch.place(rule, edit rng)
    points = sketch.signal(stretch, form, bounds, rules, edit rng)
    if signals.first_signal(rules, tenths, points) is some(first)
        and (first.rule, first.end) == (rule, stretch.end)
        and bounds.admits(first, points) {
      return Chart { rules, points, design: :comeback(first) }
    }
  }

  none
}

// Whether the dealer is sure of a near miss on this list. No list is known on which it isn't.
pub fn can_fall_short(rules: [Rule]) -> Bool {
  require not rules.is_empty()
  claim never panics
  claim terminates

  spare_near_miss(rules) is not none
}

// Like a specimen, this is the same chart each time.
fn spare_near_miss(rules: [Rule]) -> Chart? {
  require not rules.is_empty()

  var rng = random.new(1)
  for _ in 0..tries_for_a_spare {
    if with_any_near_miss(rules, rules[0], edit rng) is some(chart) { return chart }
  }

  none
}

fn with_any_near_miss(rules: [Rule], wanted: Rule, edit rng: Rng) -> Chart? {
  require not rules.is_empty()

  for rule in [wanted] + rules.filter(other => other != wanted) {
    for _ in 0..tries_for_a_chart {
      stretch = sketch.place(rule, edit rng)
      points = sketch.near_miss(stretch, rules, edit rng)
      if falls_just_short(stretch, points) and signals.first_signal(rules, tenths, points) is none {
        return Chart { rules, points, design: :near_miss(stretch) }
      }
    }
  }

  none
}
