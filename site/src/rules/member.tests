import random
import ./trial { Trial }

// A stop at the first point, which is a false alarm for any of these rules.
fn false_alarm(rule: Rule) -> Review {
  var rng = random.new(1)
  var trial = Trial(chart.deal([rule], :scatter, edit rng))
  trial.stop()
  trial.set_picked(0, 0, true)
  _ = trial.submit()
  trial.review() else panic("the trial wasn't marked")
}

test "follow-ups wait their turn, and don't push each other out" {
  var member = Member(1, "Ana")
  member.record(false_alarm(:run(5)), 2)
  expect member.upcoming == [none, none, :near_miss(:run(5))]
  member.record(false_alarm(:run(6)), 0)
  member.record(false_alarm(:run(7)), 0)
  expect member.upcoming == [:near_miss(:run(5)), :near_miss(:run(7)), none]
}

test "the log keeps the latest thirty charts, and the count goes on" {
  var member = Member(1, "Ana")
  for _ in 0..32 { member.record(false_alarm(:run(5)), 1) }
  expect member.log.size == 30 and member.log[0].number == 3 and member.next_number() == 33
}

test "a habit goes once it's down to a third of the latest thirty charts" {
  var member = Member(1, "Ana"), quiet = Trial(chart.starting_with([:run(5)], []))
  while not quiet.is_all_shown() { quiet.show_next() }
  _ = quiet.submit()
  passed = quiet.review() else panic("the trial wasn't marked")

  for _ in 0..30 { member.record(false_alarm(:run(5)), 0) }
  for _ in 0..19 { member.record(passed, 0) }
  expect member.habits().tendency() == :chases_noise
  member.record(passed, 0)
  expect member.habits().tendency() == :unknown
}

test "a member's habit shapes their charts, and a follow-up for an unlisted rule is passed over" {
  var member = Member(1, "Ana"), rng = random.new(2)
  for _ in 0..3 { member.record(false_alarm(:run(5)), 0) }
  expect member.next_plan([:run(5), :run(8)], edit rng) == :near_miss(:run(5))
  plans = List.filled_by(1000, _ => member.next_plan([:run(8)], edit rng))
  expect 400 < plans.count(plan => plan == :near_miss(:run(8))) < 500
}
