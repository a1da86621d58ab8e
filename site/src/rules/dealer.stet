// Turns a plan into a chart, and decides what to settle for when the list rules it out.
import random { Rng }
import ./chart { Chart }
import ./form { Bounds, Form, reach }
import ./plan { Plan, Return }
import ./promises { brings_back }
import ./rule { Reading, Rule, chart_edge, tenths }
import ./search {
  can_fall_short, spare_near_miss, specimen, tries_for_a_chart, with_any_near_miss, with_first,
  with_signal,
}
import ./signals
import ./sketch

const tries_for_a_limit = 20

// Some lists rule a plan out. With runs of both 6 and 9 listed, nothing can fall just short of 9.
// The chart is then a near miss of another rule. Ordinary scatter is the last resort of any plan.
pub fn deal(rules: [Rule], plan: Plan, edit rng: Rng) -> Chart {
  require not rules.is_empty()
  claim never panics
  claim terminates
  claim result.rules == rules
  claim if result.design is :signal(stretch, form) {
    plan == :signal(stretch.rule, form)
      or (plan is :returning(owed) and owed.rule == stretch.rule and owed.form == form)
  }

  claim if plan is :returning(owed) { brings_back(result, owed) }
  claim result.batch is none or plan is :returning(Return { origin: :sheet(_), .. })
  claim result.design is not :measured
  claim if plan is :near_miss(_) and can_fall_short(rules) { result.design is :near_miss(_) }

  planned = match plan {
    :scatter => none
    :signal(rule, form) => with_signal(rules, rule, form, edit rng)
    :returning(owed) =>
      with_return(rules, owed, edit rng) else with_signal(rules, owed.rule, owed.form, edit rng)
    :near_miss(rule) => with_any_near_miss(rules, rule, edit rng) else spare_near_miss(rules)
  }

  planned else Chart.made_up(rules, sketch.scatter(edit rng), :scatter)
}

// A chart whose first signal is the one that's owed.
fn with_return(rules: [Rule], owed: Return, edit rng: Rng) -> Chart? {
  require not rules.is_empty()
  claim if result is some(chart) {
    chart.rules == rules and chart.design is :returning(first) and first.rule == owed.rule
  }

  (rule, form) = (owed.rule, owed.form)
  match owed.origin {
    :made_up(points) => if replayed(rules, rule, points, edit rng) is some((replay, was)) {
      return subtlest(rules, rule, form, was, edit rng) else replay
    }
    :sheet(batch) => {
      points = batch.readings()
      if signals.first_signal(rules, batch.scale.sigma(), points) is some(before)
          and before.rule == rule {
        return as_faint_as(rules, rule, form, Bounds.in_tenths(before, points), edit rng)
          else Chart.of_batch(rules, batch, design: :returning(before))
      }
    }
    :other_rule => {}
    :unrecorded => return none
  }

  // What was missed is no guide on this list, so the return is held only to its form.
  subtlest(rules, rule, form, Bounds { peak: reach(rule, :bold) }, edit rng)
}

// A made-up chart within the bounds of a sheet's signal, which may be fainter than any can be.
fn as_faint_as(rules: [Rule], rule: Rule, form: Form, was: Bounds, edit rng: Rng) -> Chart? {
  require not rules.is_empty()

  // Every made-up point that fits does so by at least a tenth.
  if was.peak < 1 { return none }
  if subtlest(rules, rule, form, was, edit rng) is some(chart) { return chart }

  // A sheet's points may fit by less, so its average may leave no room for so high a peak.
  for peak in reverse 1..min(reach(rule, form), was.peak) {
    if with_first(rules, rule, form, Bounds { ..was, peak }, tries_for_a_chart, edit rng)
        is some(chart) {
      return chart
    }
  }

  none
}

// A chart whose first signal is within `widest`, and as near to this form as the dealer can get.
fn subtlest(rules: [Rule], rule: Rule, form: Form, widest: Bounds, edit rng: Rng) -> Chart? {
  require not rules.is_empty()

  // A faint signal may have been well within the reach of its form already.
  limit = min(reach(rule, form), widest.peak)
  if with_first(rules, rule, form, Bounds { ..widest, peak: limit }, tries_for_a_chart, edit rng)
      is some(chart) {
    return chart
  }

  if limit == reach(rule, form) and specimen(rules, rule, form, widest.average) is some(chart) {
    return chart
  }

  // The other rules don't let it be so subtle, so it's let out a step at a time. No step is
  // longer than the chart is tall.
  for peak in limit + 1..=min(widest.peak, 2 * chart_edge) {
    if with_first(rules, rule, form, Bounds { ..widest, peak }, tries_for_a_limit, edit rng)
        is some(chart) {
      return chart
    }
  }

  none
}

// The very points that were missed with a new ending, which is one way that's known to work, and
// how far their signal stands out. It's none if that signal would no longer be the first.
fn replayed(rules: [Rule], rule: Rule, missed: [Reading], edit rng: Rng) -> (Chart, Bounds)? {
  require not rules.is_empty()
  claim if result is some((_, was)) { 1 <= was.peak }

  before = try signals.first_signal(rules, tenths, missed)
  if before.rule != rule { return none }
  points = try sketch.continued(missed, edit rng)
  proof signals.first_is_final(rules, tenths, missed, points)

  // Some point of a signal fits, so it stands out by a tenth at least.
  prove before.is_signal(missed)
  prove any margin in before.margins(missed) { margin > 0 }
  (Chart.made_up(rules, points, :returning(before)), Bounds.met_by(before, missed))
}
