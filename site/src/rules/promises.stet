// What's promised of the chart that brings back a missed signal. None of this runs, and the dealer
// is proved to keep to it.
import ./chart { Chart }
import ./form { Average, Bounds, reach }
import ./meaning { is_legible }
import ./plan { Return }
import ./rule { tenths }
import ./search { can_come_first }
import ./signals
import ./sketch { chart_length }

// A return stands out no more than it did, at its peak or on average. Within that, it's in the form
// that's owed if that can come first.
pub spec fn brings_back(dealt: Chart, owed: Return) -> Bool {
  match owed.origin {
    :made_up(points)
        if signals.first_signal(dealt.rules, tenths, points) is some(before)
          and before.rule == owed.rule
          and points.size <= chart_length
          and is_legible(points) => {
      was = Bounds.met_by(before, points)
      dealt.leads_with(owed.rule, was) and is_in_form_if_possible(dealt, owed, was.average)
    }
    // The batch itself may come again, if no made-up chart is sure to do.
    :sheet(batch)
        if signals.first_signal(dealt.rules, batch.scale.sigma(), batch.readings()) is some(before)
          and before.rule == owed.rule => {
      was = Bounds.in_tenths(before, batch.readings())
      is_repeated = dealt.batch == batch and dealt.design == :returning(before)
      (dealt.leads_with(owed.rule, was) or is_repeated)
        and (was.peak < reach(owed.rule, owed.form)
          or is_in_form_if_possible(dealt, owed, was.average))
    }
    // The list has changed, so that what was missed wouldn't have been first.
    :made_up(_) | :sheet(_) | :other_rule => is_in_form_if_possible(dealt, owed, none)
    :unrecorded => true
  }
}

pub spec fn is_in_form_if_possible(dealt: Chart, owed: Return, average: Average?) -> Bool {
  if can_come_first(dealt.rules, owed.rule, owed.form, average) {
    dealt.leads_with(owed.rule, Bounds { peak: reach(owed.rule, owed.form), average })
  }
}
