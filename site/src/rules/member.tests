import random
import ../helpers/answers { passed, stopped }
import ../helpers/samples { clear_run, passed_to, return_of, seeded, starter, starting_with }
import ./plan { Return }
import ./rule { tenths }
import ./signals

// A stop at the first point, which is a false alarm for any of these rules.
fn false_alarm(rule: Rule) -> Review { stopped(seeded([rule], :scatter, 1), 1, [0]) }

test "follow-ups wait their turn, and don't push each other out" {
  var member = Member(1, "Ana")
  member.record(false_alarm(:run(5)), 2)
  expect member.upcoming == [none, none, :near_miss(:run(5))]
  member.record(false_alarm(:run(6)), 0)
  member.record(false_alarm(:run(7)), 0)
  expect member.upcoming == [:near_miss(:run(5)), :near_miss(:run(7)), none]
}

test "the log keeps the latest thirty charts, and the count goes on" {
  var member = Member(1, "Ana")
  for _ in 0..32 { member.record(false_alarm(:run(5)), 1) }
  expect member.log.size == 30 and member.log[0].number == 3 and member.next_number() == 33
}

test "a habit goes once it's down to a third of the latest thirty charts" {
  var member = Member(1, "Ana")
  right = passed(quiet([:run(5)]))
  for _ in 0..30 { member.record(false_alarm(:run(5)), 0) }
  for _ in 0..19 { member.record(right, 0) }
  expect member.habits().tendency() == :chases_noise
  member.record(right, 0)
  expect member.habits().tendency() == :unknown
}

test "a member's habit shapes the charts that aren't follow-ups" {
  var member = Member(1, "Ana"), rng = random.new(2)
  for _ in 0..3 { member.record(false_alarm(:run(5)), 0) }
  expect member.next_plan([:run(5), :run(8)], edit rng) == :near_miss(:run(5))
  member.record(passed(quiet([:run(5)])), 0)
  plans = List.filled_by(1000, _ => member.next_plan([:run(8)], edit rng))
  expect 400 < plans.count(plan => plan == :near_miss(:run(8))) < 500
}

const faint_run = return_of(:run(8), :faint, [3, 5, 2, 8, 4, 7, 1, 6])
const clear_climb = return_of(:climb(6), :clear, [-19, -11, -3, 5, 13, 21])

fn owed(take upcoming: [Plan?; 3], take waiting: List<Plan> = []) -> Member {
  Member { id: 1, name: "Ana", upcoming, waiting }
}

// What's recorded goes by the list and the verdict, so an answer to this stands for one to any
// chart.
fn quiet(rules: [Rule]) -> Chart { starting_with(rules, []) }

fn too_soon(rules: [Rule]) -> Review { stopped(quiet(rules), 2, [1]) }

// What each of the next charts is owed, if they're all answered rightly.
fn next_charts(take member: Member, count: Int, rules: [Rule] = starter) -> List<Plan?> {
  var plans = List<Plan?>()
  for _ in 0..count {
    plans.push(member.owed_next(rules))
    member.record(passed(quiet(rules)), 0)
  }

  plans
}

test "a return that's cut short takes the first chart that the near miss leaves free" {
  near_miss = coach.follow_up(too_soon(starter))
  (delay, expected): (Delay, List<Plan?>) = each(
    (0, [near_miss, clear_run, none, none]),
    (1, [clear_run, near_miss, none, none]),
    (2, [clear_run, none, near_miss, none]),
  )

  var member = owed([clear_run, none, none])
  member.record(too_soon(starter), delay)
  expect next_charts(member, 4) == expected
}

test "returns wait in order, and one that's cut short again goes to the back" {
  var member = owed([clear_run, clear_climb, none])
  for _ in 0..2 { member.record(too_soon(starter), 2) }
  expect member.waiting == [clear_run, clear_climb]
  member.record(too_soon(starter), 2)
  expect member.waiting == [clear_climb, clear_run]
}

test "of two returns of a kind, the one that's waiting stays, and keeps its place" {
  var member = owed([faint_run, none, none], waiting: [clear_run, clear_climb])
  member.record(too_soon(starter), 0)
  expect member.waiting == [clear_run, clear_climb]
}

test "a return that's missed again is a new follow-up, and no longer waits" {
  var member = owed([none, none, none], waiting: [clear_run])
  missed = stopped(starting_with(starter, [3, 5, 2, 12, 4, 7, 1, 6]), 12, [0])
  member.record(missed, 0)
  expect next_charts(member, 2) == [return_of(:run(8), :subtle, missed.shown[..8]), none]
}

test "a hundred false alarms each bring a near miss, and leave one return waiting" {
  var member = owed([clear_run, none, none]), rng = random.new(each(0..5))
  for _ in 0..100 {
    alarm = stopped(member.next_chart(starter, edit rng), 2, [1])
    (near_miss, before) = (
      coach.follow_up(alarm),
      next_charts(member, 3)[1..].count(plan => plan is some(:near_miss(_))),
    )
    member.record(alarm, rng.below(3))
    expect alarm.verdict == :false_alarm and next_charts(member, 3).has(near_miss)
    expect next_charts(member, 3).count(plan => plan is some(:near_miss(_))) == before + 1
  }

  expect member.waiting == [clear_run]
  expect next_charts(member, 4).count(plan => plan == clear_run) == 1
}

const without_run: List<Rule> = starter.filter(rule => rule is not :run(_))

test "what's owed passes to the first active rule of its kind, unless its own is active" {
  var rng = random.new(1)
  runs: List<Rule> = [:spike(3), :run(10), :run(9)]
  member = each(owed([clear_run, none, none]), owed([none, none, none], waiting: [clear_run]))
  expect member.next_plan(runs, edit rng) == passed_to(:run(10), :clear)
  expect member.next_plan(runs + [:run(8)], edit rng) == clear_run
  expect owed([:near_miss(:run(8)), none, none]).next_plan(runs, edit rng) == :near_miss(:run(10))
}

test "a return that has passed to another rule and is cut short waits as it was owed" {
  var member = owed([clear_run, none, none])
  member.record(too_soon([:run(9)]), 0)
  expect member.waiting == [clear_run]
}

test "with no rule of its kind on, a return is dropped when its turn comes, and not before" {
  var member = owed([clear_run, clear_run, none])
  expect not member.is_due_a_return(without_run)
  member.record(passed(quiet(without_run)), 0)
  expect next_charts(member, 4) == [clear_run, none, none, none]
  member.record(passed(quiet(without_run)), 0)
  expect next_charts(member, 4) == [none, none, none, none]
}

test "a return that's dropped leaves its chart to the next one that's waiting" {
  var member = each(
    owed([clear_run, none, none], waiting: [clear_climb]),
    owed([none, none, none], waiting: [clear_run, clear_climb]),
  )

  expect member.owed_next(without_run) == clear_climb
  member.record(passed(quiet(without_run)), 0)
  expect next_charts(member, 4) == [none, none, none, none]
}

test "with no rule of its kind on, a near miss is of another active rule" {
  var rng = random.new(each(0..20))
  dealt = owed([:near_miss(:run(8)), none, none]).next_chart(without_run, edit rng)
  expect dealt.design is :near_miss(decoy) and without_run.has(decoy.rule)
  expect signals.first_signal(without_run, tenths, dealt.points) is none
}

// A learner's answer to one chart, and the list that it was dealt for.
data Move { list: Int, is_false_alarm: Bool, delay: Delay } where 0 <= list < 4

const lists: List<List<Rule>> = [starter, without_run, [:spike(2), :run(9)], [:climb(5)]]

test "the waiting line matches a plain model, whatever the answers and the lists" (
  moves: List<Move>,
) {
  spike = Plan.returning(Return { rule: :spike(3), form: :subtle, origin: :unrecorded })
  var member = each(
    owed([clear_run, clear_climb, spike]),
    owed([faint_run, none, spike], waiting: [clear_climb, clear_run]),
  )

  var line = copy member.waiting
  for move in moves {
    rules = lists[move.list]
    kinds = rules.map(rule => kind_of(rule))
    var dealt = copy member.upcoming[0]
    while dealt is none or (dealt?.kind_of_return() is some(kind) and not kinds.has(kind)) {
      dealt = if line.is_empty() { none } else { line.remove(0) }
      if dealt is none { break }
    }

    expect member.owed_next(rules) == dealt
    if move.is_false_alarm
        and dealt is some(plan)
        and plan is not :near_miss(_)
        and line.all(other => other.kind_of_return() != plan.kind_of_return()) {
      line.push(plan)
    }

    member.record(
      if move.is_false_alarm { too_soon(rules) } else { passed(quiet(rules)) },
      move.delay,
    )
    expect member.waiting == line
  }
}
