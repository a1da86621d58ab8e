// Decides what a learner should see next.
import random { Rng }
import ./chart { Plan }
import ./form { Form, form_of }
import ./habits { Tendency }
import ./rule { Rule }
import ./signals
import ./trial { Review }

// What a mistake brings back. An overlooked signal returns one form subtler than it was seen to be,
// and a false alarm brings a near miss of the rule that it resembled.
pub fn follow_up(review: Review) -> Plan? {
  claim never panics
  claim if review.verdict.is_oversight() {
    signals.first_signal(review.chart.rules, review.shown) is some(first)
      and result == :signal(first.rule, form_of(first, review.shown).subtler)
  } else if review.verdict is :false_alarm {
    review.subject is some(nearest) and result == :near_miss(nearest.rule)
  } else {
    result is none
  }

  // No follow-up is lost for being about a rule that wasn't on the list.
  claim if result is some(plan) { is_about_listed_rule(plan, review.chart.rules) }

  subject = try review.subject
  match review.verdict {
    :false_alarm => :near_miss(subject.rule)
    verdict if verdict.is_oversight() =>
      :signal(subject.rule, form_of(subject, review.shown).subtler)
    else => none
  }
}

// Out of a hundred charts that follow up nothing, how many have a signal planted, and how many a
// near miss. The rest are ordinary scatter.
table mix(tendency: Tendency) -> (Int, Int) {
  :unknown or :both                    => (50, 25)
  :steady                              => (45, 35)
  :chases_noise                        => (35, 45)
  :overlooks_slow or :overlooks_spikes => (65, 15)
}

// `due` is the follow-up whose turn it is. One for a rule that's no longer listed is passed over.
pub fn next_plan(rules: [Rule], due: Plan?, tendency: Tendency, edit rng: Rng) -> Plan {
  require not rules.is_empty()
  claim if due is some(plan) and is_about_listed_rule(plan, rules) { result == plan }
  claim is_about_listed_rule(result, rules)

  if due is some(plan) and is_about_listed_rule(plan, rules) { return plan }

  (signals, near_misses) = mix(tendency)
  rule = choose_rule(rules, tendency, edit rng)
  roll = rng.below(100)
  if roll < signals {
    :signal(rule, fresh_form(tendency, edit rng))
  } else if roll < signals + near_misses {
    :near_miss(rule)
  } else {
    :scatter
  }
}

pub fn is_about_listed_rule(plan: Plan, rules: [Rule]) -> Bool {
  match plan {
    :scatter => true
    :signal(rule, _) | :near_miss(rule) => rules.has(rule)
  }
}

// Half the time, someone who overlooks one sort of change is given that sort.
fn choose_rule(rules: [Rule], tendency: Tendency, edit rng: Rng) -> Rule {
  weak_spots = rules.filter(rule => match tendency {
    :overlooks_slow | :both => rule.is_slow()
    :overlooks_spikes => not rule.is_slow()
    :unknown | :steady | :chases_noise => false
  })

  choices = if not weak_spots.is_empty() and rng.chance(0.5) { weak_spots[..] } else { rules }
  choices[rng.below(choices.size)]
}

// New signals start out easy to see, which leaves room for them to come back subtler.
fn fresh_form(tendency: Tendency, edit rng: Rng) -> Form {
  form = if rng.chance(0.6) { Form.bold } else { :clear }
  if tendency == :steady { form.subtler } else { form }
}
