import random
import ./trial { Trial }

const rules: List<Rule> = [:spike(3), :run(8), :climb(6)]

fn at_end_of(plan: Plan, seed: Int) -> Trial {
  var rng = random.new(seed)
  var trial = Trial(chart.deal(rules, plan, edit rng))
  while not trial.is_all_shown() { trial.show_next() }
  trial
}

fn review_of(take trial: Trial) -> Review {
  _ = trial.submit()
  trial.review() else panic("the trial wasn't marked")
}

test "a signal that's missed again and again stands out less each time, until it's faint" {
  (rule, seed) = (rules[each(0..3)], each(0..10))
  var plan = Plan.signal(rule, :bold), last_prominence = 99
  while plan != :signal(rule, :faint) {
    review = review_of(at_end_of(plan, seed))
    subject = review.subject else panic("there was no signal")
    prominence = form.prominence(subject, review.shown)
    expect subject.rule == rule and prominence < last_prominence
    last_prominence = prominence
    plan = follow_up(review) else panic("nothing came back")
  }

  expect follow_up(review_of(at_end_of(plan, seed))) == plan
}

test "falling for a near miss brings another of the same rule, and passing it brings nothing" {
  (rule, seed) = (rules[each(0..3)], each(0..10))
  var trial = at_end_of(:near_miss(rule), seed)
  passed = review_of(trial)
  expect follow_up(passed) is none

  :near_miss(stretch) = passed.chart.design else panic("there was no near miss")
  trial.stop()
  trial.set_picked(stretch.start(), stretch.end - 1, true)
  expect follow_up(review_of(trial)) == :near_miss(rule)
}

fn plans_for(tendency: Tendency) -> List<Plan> {
  var rng = random.new(5)
  List.filled_by(1000, _ => next_plan(rules, none, tendency, edit rng))
}

test "someone who chases noise gets more near misses" {
  expect 200 < plans_for(:unknown).count(plan => plan is :near_miss(_)) < 300
  expect 400 < plans_for(:chases_noise).count(plan => plan is :near_miss(_)) < 500
}

test "someone who overlooks slow changes gets more of them" {
  expect 280 < plans_for(:unknown).count(plan => plan is :signal(:run(_) | :climb(_), _)) < 380
  expect 490
    < plans_for(:overlooks_slow).count(plan => plan is :signal(:run(_) | :climb(_), _))
    < 590
}
