// What's promised of the chart that brings back a missed signal. None of this runs, and the dealer
// is proved to keep to it.
import ./batch { Batch }
import ./chart { Chart }
import ./form { Average, Bounds, Form, reach }
import ./meaning { is_legible }
import ./rule { Reading, Rule, tenths }
import ./search { can_come_first }
import ./signals
import ./sketch { chart_length }

// What's owed to a comeback. It stands out no more than it did, at its peak or on average, unless
// the list has changed so that it wouldn't have been first. Within that, it's in the form that was
// asked for if that can come first.
pub spec fn brings_back(dealt: Chart, rule: Rule, form: Form, missed: [Reading]) -> Bool {
  if signals.first_signal(dealt.rules, tenths, missed) is some(before)
      and before.rule == rule
      and missed.size <= chart_length
      and is_legible(missed) {
    was = Bounds.met_by(before, missed)
    dealt.leads_with(rule, was) and is_in_form_if_possible(dealt, rule, form, was.average)
  } else {
    is_in_form_if_possible(dealt, rule, form, none)
  }
}

// What's owed to a signal that was missed on a sheet. It's the same, except that the batch itself
// may come again if no made-up chart is sure to do.
pub spec fn brings_back_from(dealt: Chart, batch: Batch, rule: Rule, form: Form) -> Bool {
  if signals.first_signal(dealt.rules, batch.scale.sigma(), batch.readings()) is some(before)
      and before.rule == rule {
    was = Bounds.in_tenths(before, batch.readings())
    (dealt.leads_with(rule, was) or (dealt.batch == batch and dealt.design == :comeback(before)))
      and (was.peak < reach(rule, form) or is_in_form_if_possible(dealt, rule, form, was.average))
  } else {
    is_in_form_if_possible(dealt, rule, form, none)
  }
}

spec fn is_in_form_if_possible(dealt: Chart, rule: Rule, form: Form, average: Average?) -> Bool {
  if can_come_first(dealt.rules, rule, form, average) {
    dealt.leads_with(rule, Bounds { peak: reach(rule, form), average })
  }
}
