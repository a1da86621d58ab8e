// Decides what a learner should see next.
import random { Rng }
import ./form {
  Bounds, Form, average, form_of, is_no_bolder, prominence, same_margins_stand_out_alike,
}
import ./habits { Tendency }
import ./meaning
import ./plan { Origin, Plan, Return }
import ./promises { brings_back, is_in_form_if_possible }
import ./rule { Rule, kind_of }
import ./search
import ./signals
import ./trial { Review }

// What a mistake brings back. An overlooked signal returns one form subtler than it was seen to be,
// and a false alarm brings a near miss of the rule that it resembled.
pub fn follow_up(review: Review) -> Plan? {
  claim never panics
  claim if review.verdict.is_oversight() {
    signals.first_signal(review.chart.rules, review.chart.sigma(), review.shown) is some(first)
      and result is some(:returning(owed))
      and owed.rule == first.rule
      and owed.form == form_of(first, review.shown).subtler
      and if review.chart.batch is some(batch) {
        owed.origin == :sheet(batch)
      } else {
        owed.origin == :made_up(review.shown[..first.end])
      }
  } else if review.verdict is :false_alarm {
    review.subject is some(nearest) and result == :near_miss(nearest.rule)
  } else {
    result is none
  }

  // No follow-up is lost for being about a rule that wasn't on the list.
  claim if result is some(plan) { is_about_listed_rule(plan, review.chart.rules) }

  subject = try review.subject
  if review.verdict is :false_alarm { return :near_miss(subject.rule) }
  if not review.verdict.is_oversight() { return none }

  origin: Origin = match review.chart.batch {
    some(batch) => :sheet(batch)
    none => :made_up(review.shown[..subject.end])
  }

  :returning(Return { rule: subject.rule, form: form_of(subject, review.shown).subtler, origin })
}

// Whether an overlooked signal is sure to come back with a lower peak, and no higher an average.
pub fn will_be_subtler(review: Review) -> Bool {
  claim never panics
  claim terminates

  first = review.subject else return false
  form = form_of(first, review.shown)
  form != :faint
    and search.can_come_first(
      review.chart.rules,
      first.rule,
      form.subtler,
      Bounds.in_tenths(first, review.shown).average,
    )
}

// From one review to the next. If the list hasn't changed, an overlooked signal is the one that its
// return is marked by. It never stands out more than it did, at its peak or on average, and its
// peak is lower whenever that was promised.
pub proof fn a_missed_signal_returns(missed: Review, owed: Return, again: Review) {
  require missed.verdict.is_oversight() and again.chart.rules == missed.chart.rules
  require follow_up(missed) == :returning(owed) and owed.origin is :made_up(_)
  require brings_back(again.chart, owed)

  claim again.verdict is not :cleared
  claim if again.verdict is not :false_alarm {
    missed.subject is some(before)
      and again.subject is some(after)
      and after.rule == before.rule
      and average(after, again.shown).is_at_most(average(before, missed.shown))
      and if will_be_subtler(missed) {
        prominence(after, again.shown) < prominence(before, missed.shown)
      } else {
        prominence(after, again.shown) <= prominence(before, missed.shown)
      }
  }

  prove missed.chart.batch is none

  signals.first_is_final(again.chart.rules, again.chart.sigma(), again.shown, again.chart.points)
  if missed.subject is some(before) {
    spec start = missed.shown[..before.end]
    signals.first_is_final(missed.chart.rules, missed.chart.sigma(), start, missed.shown)
    same_margins_stand_out_alike(before, start, missed.shown)
    prove signals.first_signal(again.chart.rules, again.chart.sigma(), start) == before
    prove meaning.is_legible(start)
    prove Bounds.in_tenths(before, missed.shown) == Bounds.met_by(before, start)
    prove owed.rule == before.rule and owed.form == form_of(before, missed.shown).subtler
    prove owed.origin is :made_up(points)
      and points == start
      and Bounds.met_by(before, points) == Bounds.met_by(before, start)
    prove again.chart.leads_with(before.rule, Bounds.met_by(before, start))
    prove is_in_form_if_possible(again.chart, owed, average(before, start))
    if again.verdict is not :false_alarm and again.subject is some(after) {
      prove again.chart.design == :returning(after)
      same_margins_stand_out_alike(after, again.shown, again.chart.points)
      prove Bounds.met_by(before, start).admits(after, again.chart.points)
      prove prominence(after, again.chart.points) <= prominence(before, start)
      prove average(after, again.chart.points).is_at_most(average(before, start))
      prove prominence(after, again.shown) <= prominence(before, missed.shown)
      prove average(after, again.shown).is_at_most(average(before, missed.shown))
      if will_be_subtler(missed) {
        spec subtler = form_of(before, missed.shown).subtler
        form.next_form_is_subtler(before, missed.shown)
        prove search.can_come_first(again.chart.rules, before.rule, subtler, average(before, start))
        prove prominence(after, again.chart.points) <= form.reach(before.rule, subtler)
      }
    }
  }
}

// The same for a signal that's missed on a sheet, by its exact figures, whether it comes back on a
// made-up chart or on the batch itself.
pub proof fn a_sheets_signal_returns(missed: Review, owed: Return, again: Review) {
  require missed.verdict.is_oversight() and again.chart.rules == missed.chart.rules
  require follow_up(missed) == :returning(owed) and owed.origin is :sheet(_)
  require brings_back(again.chart, owed)

  claim again.verdict is not :cleared
  claim if again.verdict is not :false_alarm {
    missed.subject is some(before)
      and again.subject is some(after)
      and after.rule == before.rule
      and is_no_bolder(after, again.shown, before, missed.shown)
      and (not will_be_subtler(missed)
        or prominence(after, again.shown) * before.sigma
          < prominence(before, missed.shown) * after.sigma)
  }

  signals.first_is_final(again.chart.rules, again.chart.sigma(), again.shown, again.chart.points)
  signals.first_is_final(
    missed.chart.rules,
    missed.chart.sigma(),
    missed.shown,
    missed.chart.points,
  )
  if missed.subject is some(before) and missed.chart.batch is some(batch) {
    spec was = Bounds.in_tenths(before, missed.shown)
    spec subtler = form_of(before, missed.shown).subtler
    same_margins_stand_out_alike(before, missed.shown, missed.chart.points)
    prove signals.first_signal(again.chart.rules, batch.scale.sigma(), batch.readings()) == before
    prove Bounds.in_tenths(before, batch.readings()) == was
    prove owed == Return { rule: before.rule, form: subtler, origin: :sheet(batch) }
    if will_be_subtler(missed) {
      form.next_form_is_subtler(before, missed.shown)
      prove was.peak >= form.reach(before.rule, subtler)
      prove search.can_come_first(again.chart.rules, before.rule, subtler, was.average)
      prove again.chart.leads_with(before.rule, Bounds {
        ..was,
        peak: form.reach(before.rule, subtler),
      })
    }

    if again.verdict is not :false_alarm and again.subject is some(after) {
      prove again.chart.design == :returning(after)
      same_margins_stand_out_alike(after, again.shown, again.chart.points)
      if again.chart.batch is none {
        prove was.admits(after, again.chart.points)
        prove was.admits(after, again.shown)
        form.tenths_are_no_bolder(after, again.shown, before, missed.shown)
        if will_be_subtler(missed) {
          prove prominence(after, again.shown) <= form.reach(before.rule, subtler)
        }
      } else {
        prove after == before and again.chart.points == missed.chart.points
        prove prominence(after, again.shown) == prominence(before, missed.shown)
        prove average(after, again.shown) == average(before, missed.shown)
      }
    }
  }
}

// Out of a hundred charts that follow up nothing, how many have a signal planted, and how many a
// near miss. The rest are ordinary scatter.
table mix(tendency: Tendency) -> (Int, Int) {
  :unknown or :both                    => (50, 25)
  :steady                              => (45, 35)
  :chases_noise                        => (35, 45)
  :overlooks_slow or :overlooks_spikes => (65, 15)
}

// Whether `heir` is the rule itself, or if that isn't active, the first active one of its kind.
pub spec fn takes_over(heir: Rule, rule: Rule, rules: [Rule]) -> Bool {
  if rules.has(rule) { return heir == rule }
  kind_of(heir) == kind_of(rule) and any at in 0..rules.size {
    rules[at] == heir and every earlier in 0..at { kind_of(rules[earlier]) != kind_of(rule) }
  }
}

// Whether the plan gives what was owed, however the list has changed. A return keeps its form, and
// is let off only if no rule of its kind is on. A near miss is never let off.
pub spec fn honors(plan: Plan, owed: Plan, rules: [Rule]) -> Bool {
  match owed {
    :scatter | :signal(_, _) => true
    :near_miss(rule) =>
      plan is :near_miss(heir) and (takes_over(heir, rule, rules) or not has_kind_of(rule, rules))
    :returning(was) => not has_kind_of(was.rule, rules)
      or (plan is :returning(now)
        and takes_over(now.rule, was.rule, rules)
        and now.form == was.form)
  }
}

spec fn has_kind_of(rule: Rule, rules: [Rule]) -> Bool {
  any other in rules { kind_of(other) == kind_of(rule) }
}

// What's owed, as a plan for this list. It's none for a return that has to be dropped.
pub fn handed_on(owed: Plan, rules: [Rule]) -> Plan? {
  require not rules.is_empty()
  claim (result is none) == (owed is :returning(was) and not has_kind_of(was.rule, rules))

  if is_about_listed_rule(owed, rules) { return owed }
  match owed {
    :near_miss(rule) => :near_miss(first_of_kind(rule, rules) else rules[0])
    :returning(was) =>
      :returning(Return { ..was, rule: try first_of_kind(was.rule, rules), origin: :other_rule })
    // No mistake brings these.
    :scatter | :signal(_, _) => :scatter
  }
}

fn first_of_kind(rule: Rule, rules: [Rule]) -> Rule? {
  rules.first_where(other => kind_of(other) == kind_of(rule))
}

// `due` is the follow-up or waiting return whose turn it is.
pub fn next_plan(rules: [Rule], due: Plan?, tendency: Tendency, edit rng: Rng) -> Plan {
  require not rules.is_empty()
  claim if due is some(plan) and is_about_listed_rule(plan, rules) { result == plan }
  claim if due is some(owed) { honors(result, owed, rules) }
  claim is_about_listed_rule(result, rules)

  if due is some(owed) and handed_on(owed, rules) is some(plan) { return plan }

  (signals, near_misses) = mix(tendency)
  rule = choose_rule(rules, tendency, edit rng)
  roll = rng.below(100)
  if roll < signals {
    :signal(rule, fresh_form(tendency, edit rng))
  } else if roll < signals + near_misses {
    :near_miss(rule)
  } else {
    :scatter
  }
}

pub fn is_about_listed_rule(plan: Plan, rules: [Rule]) -> Bool {
  match plan {
    :scatter => true
    :signal(rule, _) | :near_miss(rule) => rules.has(rule)
    :returning(owed) => rules.has(owed.rule)
  }
}

// Half the time, someone who overlooks one sort of change is given that sort.
fn choose_rule(rules: [Rule], tendency: Tendency, edit rng: Rng) -> Rule {
  weak_spots = rules.filter(rule => match tendency {
    :overlooks_slow | :both => rule.is_slow()
    :overlooks_spikes => not rule.is_slow()
    :unknown | :steady | :chases_noise => false
  })

  choices = if not weak_spots.is_empty() and rng.chance(0.5) { weak_spots[..] } else { rules }
  choices[rng.below(choices.size)]
}

// New signals start out easy to see, which leaves room for them to come back subtler.
fn fresh_form(tendency: Tendency, edit rng: Rng) -> Form {
  form = if rng.chance(0.6) { Form.bold } else { :clear }
  if tendency == :steady { form.subtler } else { form }
}
