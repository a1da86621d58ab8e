import random
import ../helpers/answers { from_to, passed, stopped }
import ../helpers/samples {
  drawn_batch, drawn_list, first_batch, return_of, seeded, starter, starting_with,
}
import ./chart
import ./rule { Reading }
import ./rulebook { Rulebook }

const rules: List<Rule> = [:spike(3), :run(8), :climb(6)]

test "a signal that's missed again and again stands out less each time, until it's faint" {
  (rule, seed) = (rules[each(0..3)], each(0..10))
  var plan = Plan.signal(rule, :bold), last_prominence = 99
  while plan is not :returning(Return { form: :faint, .. }) {
    review = passed(seeded(rules, plan, seed))
    subject = review.subject else panic("there was no signal")
    prominence = form.prominence(subject, review.shown)
    expect subject.rule == rule and prominence < last_prominence
    last_prominence = prominence
    plan = follow_up(review) else panic("nothing came back")
  }

  expect follow_up(passed(seeded(rules, plan, seed))) is :returning(owed)
    and (owed.rule, owed.form) == (rule, :faint)
}

// The rule that a chart was marked by, and how much its signal stood out.
fn marked_by(review: Review) -> (Rule, Int) {
  first = review.subject else panic("there was no signal")
  (first.rule, prominence(first, review.shown))
}

fn return_after(missed: Review, listed: [Rule], seed: Int) -> Review {
  passed(seeded(listed, follow_up(missed) else panic("nothing came back"), seed))
}

const run_and_hugging: List<Rule> = [:run(12), :hugging(9)]

// A run of 12 that doesn't hug the center, because two of its points are at `peak`.
fn missed_run(peak: Int) -> Review {
  passed(starting_with(run_and_hugging, [3, 5, 2, peak, 4, 7, 1, 6, peak, 2, 8, 3]))
}

test "a run that hugging would get in before comes back as subtle as it can be and still be first" {
  missed = missed_run(each(13, 12, 11))
  expect not will_be_subtler(missed)
  again = return_after(missed, run_and_hugging, each(0..10))
  expect marked_by(again) == (:run(12), 11) and again.shown[..12] != missed.shown[..12]
}

test "a faint signal comes back no bolder than it was" {
  start: List<Reading> = [1, 3, 2, 1, 2, 3, 1, 2]
  missed = passed(starting_with(rules, start))
  again = return_after(missed, rules, each(0..10))
  expect marked_by(again) is (:run(8), 2 | 3) and again.shown[..8] != start
}

test "a run with one far point comes back with a lower peak, and no further out on average" {
  missed = passed(starting_with(starter, [-4, 6, 1, 3, 24, 7, 5, 1, 2]))
  expect missed.subject?.end == 9 and will_be_subtler(missed)
  for seed in 0..200 {
    again = return_after(missed, starter, seed)
    run = again.subject else panic("there was no signal")
    distances = again.shown[run.end - 8..run.end].map(point => point.abs())
    expect run.rule == :run(8) and distances.max() is some(9..=13)
    expect distances.sum() <= 49
  }
}

// One of Nelson's signals with a far point or a long step, and the rest as faint as they can be.
const lopsided: List<List<Reading>> = [
  [1, 2, 1, 2, 21, 1, 2, 1, 2],
  [-7, -6, -5, 3, 4, 5],
  [21, 3, 29],
  [11, 12, 11, 19],
  [-9, 11, 1, 3, 2, 3, -1, 1, -1, 1, -1, 1, -1, 1],
  [9, 8, 9, -9, -8, -9, 1, 9, 8, 9, -9, -8, -9, 9, 8],
  [11, 12, -11, -12, 11, 25, -11, -12],
]

test "a lopsided signal of any kind is promised a subtler form, and gets it on new points" {
  (nelson, start) = (Rulebook.of(:nelson).active(), each(lopsided))
  missed = passed(starting_with(nelson, start))
  before = missed.subject else panic("there was no signal")
  expect before.end == start.size and form_of(before, start) == :bold and will_be_subtler(missed)

  var returns = Set<List<Reading>>()
  for seed in 0..20 {
    again = return_after(missed, nelson, seed)
    after = again.subject else panic("there was no signal")
    expect after.rule == before.rule and form_of(after, again.shown) != :bold
    expect average(after, again.shown).is_at_most(average(before, start))
    returns.add(again.shown)
  }

  expect returns.size == 20
}

test "with any preset, a signal that came by chance is promised a subtler form unless it's faint" {
  listed = Rulebook.of(each(rulebook.Preset.all)).active()
  for seed in 0..500 {
    missed = passed(seeded(listed, :scatter, seed))
    first = missed.subject else continue
    expect will_be_subtler(missed) == (form_of(first, missed.shown) != :faint)
  }
}

test "the slowest climb comes back just as slow, and on new points" {
  start: List<Reading> = [2, 3, 4, 5, 6, 7]
  missed = passed(starting_with(rules, start))
  again = return_after(missed, rules, each(0..10))
  expect marked_by(again) == (:climb(6), 1) and again.shown[..6] != start
}

test "if no sketch gets past the other rules, the points that were missed come back" {
  // This climb has to cross the center in as few points as it can, so its steps leave no choice.
  listed = [Rule.climb(13), :hugging(8), :run(8)]
  start: List<Reading> = [-17, -14, -11, -8, -5, -2, 1, 4, 7, 9, 12, 15, 18]
  again = return_after(passed(starting_with(listed, start)), listed, 0)
  expect marked_by(again) == (:climb(13), 3) and again.shown[..13] == start
}

test "if a stricter rule has been listed since, the signal is still planted, and marked by that" {
  again = return_after(missed_run(19), [:run(12), :run(6)], each(0..5))
  expect again.chart.design is :signal(planted, :clear) and planted.rule == :run(12)
  expect marked_by(again).0 == :run(6)
}

// What the chart is marked by, when this return is due on a list without its rule.
fn handed_to(listed: [Rule], owed: Plan, seed: Int) -> (Rule, Int) {
  plan = handed_on(owed, listed) else panic("it was dropped")
  marked_by(passed(seeded(listed, plan, seed)))
}

test "a return that passes to another rule keeps its form, whatever that rule makes of its points" {
  owed = return_of(:run(9), :clear, [1, 2, 1, 2, 1, 2, 1, 2, 25])
  expect handed_to(rules, owed, each(0..10)) is (:run(8), 9..=13)
}

test "if the new list doesn't allow a return's form, it's as subtle as it can be and still be first" {
  owed = return_of(:run(8), :faint, [3, 5, 2, 8, 4, 7, 1, 6])
  expect handed_to(run_and_hugging, owed, each(0..10)) == (:run(12), 11)
}

test "on drawn lists a missed signal always comes back first, and nearly always subtler" {
  var returns = 0, held_back = 0, unpromised = 0
  for seed in 0..400 {
    var rng = random.new(seed)
    listed = drawn_list(edit rng)
    missed = passed(seeded(listed, next_plan(listed, none, :steady, edit rng), seed))
    first = missed.subject else continue
    (rule, before) = marked_by(missed)
    (returned, after) = marked_by(return_after(missed, listed, seed + 1))
    expect returned == rule and after <= before
    if form_of(first, missed.shown) == :faint { continue }

    expect after < before or (after == before and not will_be_subtler(missed))
    returns += 1
    if after == before { held_back += 1 }
    if not will_be_subtler(missed) { unpromised += 1 }
  }

  expect returns > 200 and 50 * held_back < returns and 20 * unpromised < returns
}

test "falling for a near miss brings another of the same rule, and passing it brings nothing" {
  (rule, seed) = (rules[each(0..3)], each(0..10))
  dealt = seeded(rules, :near_miss(rule), seed)
  expect follow_up(passed(dealt)) is none

  :near_miss(stretch) = dealt.design else panic("there was no near miss")
  expect follow_up(stopped(dealt, 25, from_to(stretch.start(), stretch.end))) == :near_miss(rule)
}

fn plans_for(tendency: Tendency) -> List<Plan> {
  var rng = random.new(5)
  List.filled_by(1000, _ => next_plan(rules, none, tendency, edit rng))
}

test "someone who chases noise gets more near misses" {
  expect 200 < plans_for(:unknown).count(plan => plan is :near_miss(_)) < 300
  expect 400 < plans_for(:chases_noise).count(plan => plan is :near_miss(_)) < 500
}

test "someone who overlooks slow changes gets more of them" {
  expect 280 < plans_for(:unknown).count(plan => plan is :signal(:run(_) | :climb(_), _)) < 380
  expect 490
    < plans_for(:overlooks_slow).count(plan => plan is :signal(:run(_) | :climb(_), _))
    < 590
}

test "someone who overlooks spikes gets more of them" {
  expect 130 < plans_for(:unknown).count(plan => plan is :signal(:spike(_), _)) < 210
  expect 380 < plans_for(:overlooks_spikes).count(plan => plan is :signal(:spike(_), _)) < 480
}

test "someone who has both habits gets more slow changes, at the expense of spikes" {
  expect 380 < plans_for(:both).count(plan => plan is :signal(:run(_) | :climb(_), _)) < 460
  expect 50 < plans_for(:both).count(plan => plan is :signal(:spike(_), _)) < 120
}

test "a steady hand gets more near misses, and signals that start subtler" {
  expect 300 < plans_for(:steady).count(plan => plan is :near_miss(_)) < 400
  tendency = each(Tendency.all)
  forms = Set.of(plans_for(tendency)
    .filter_map(plan => if plan is :signal(_, form) { form } else { none }))
  expect forms
    == Set.of(if tendency == :steady { [Form.clear, :subtle] } else { [Form.bold, :clear] })
}

test "a sheet's signal that's fainter than any made-up one comes back as the batch itself" {
  missed = passed(
    each(
      first_batch("25", "25.03", "25.01 25.03 24.99 24.995 25.0301"),
      first_batch("0", "1", "0.6667 0 0.6667 0 0"),
      // A made-up run has no level steps, so it can't stay a tenth from the center line.
      first_batch("0", "3", "0.1 ".repeat(8)),
      // The peak of this one would do, but not its average.
      first_batch("0", "3", "0.9 {"0.01 ".repeat(7)}"),
    )
  )

  again = return_after(missed, starter, each(0..3))
  expect not will_be_subtler(missed) and again.chart.design is :returning(_)
  expect again.chart.batch == missed.chart.batch and again.subject == missed.subject
  expect follow_up(again) == follow_up(missed)
}

test "any other comes back made up, and subtler if that was promised" {
  (measurements, rule, peak, is_promised) = each<(Str, Rule, Int, Bool)>(
    ("0 0 3.1 0 0", :spike(3), 1, false),
    ("0 0 3.1999 0 0", :spike(3), 1, true),
    ("0 0 -999999 0 0", :spike(3), 6, true),
    ("0.2 0.1 0.2 0.1 0.2 0.1 0.2 0.1", :run(8), 2, false),
    // Only five steps of a tenth are within this climb's average.
    ("0 0.01 0.02 0.53 0.54 0.55", :climb(6), 1, false),
  )

  missed = passed(first_batch("0", "3", measurements))
  again = return_after(missed, starter, each(0..5))
  expect again.chart.batch is none and will_be_subtler(missed) == is_promised
  expect marked_by(again).0 == rule and marked_by(again).1 <= peak
}

test "a sheet's return passes to another rule of its kind, as any other does" {
  owed = follow_up(passed(first_batch("0", "3", "1.5 ".repeat(8)))) else panic("nothing came back")
  expect handed_to([:run(9)], owed, each(0..5)) is (:run(9), 9..=13)
  expect handed_on(owed, [:spike(3)]) is none
}

// How far a signal stands out at its peak and in all, as multiples of 1 / `sigma`.
fn peak_and_total(review: Review) -> (Int, Int) {
  first = review.subject else panic("there was no signal")
  (prominence(first, review.shown), average(first, review.shown).total)
}

test "on drawn batches and lists, a return is first, and no bolder by the exact figures" {
  set_time_limit(2m)
  var rng = random.new(2), made_up = 0, repeated = 0
  for seed in 0..400 {
    listed = drawn_list(edit rng)
    missed = passed(chart.Chart.of_batch(listed, drawn_batch(rng.between(3, 300), 1, edit rng)))
    if missed.verdict is :cleared { continue }

    again = return_after(missed, listed, seed)
    ((peak, total), (new_peak, new_total)) = (peak_and_total(missed), peak_and_total(again))
    (sigma, new_sigma) = (missed.chart.sigma(), again.chart.sigma())
    expect again.subject?.rule == missed.subject?.rule
    expect new_peak * sigma <= peak * new_sigma and new_total * sigma <= total * new_sigma
    if will_be_subtler(missed) { expect new_peak * sigma < peak * new_sigma }
    if again.chart.batch is none { made_up += 1 } else { repeated += 1 }
  }

  expect made_up > 100 and repeated > 5
}

test "on Starter, the batch comes again only if no made-up chart could be as faint" {
  set_time_limit(2m)

  // Each rule's faintest made-up signal, by its peak and its total in tenths.
  (rule, least_peak, least_total) = each<(Rule, Int, Int)>(
    (starter[0], 1, 1),
    (:run(8), 2, 12),
    (:climb(6), 1, 5),
    (starter[3], 1, 2),
  )

  var rng = random.new(4), repeated = 0
  for seed in 0..80 {
    // These are in hundredths of a standard deviation.
    margins = List.filled_by(8, _ => rng.between(1, [5, 20, 60][rng.below(3)]))
    figures: List<Int> = match rule {
      :spike(_) => [300 + margins[0], 0, 0, 0, 0]
      :run(_) => margins
      :climb(_) => List.filled_by(6, at => margins[..at].sum())
      else => [200 + margins[0], 200 + margins[1], 0, 0, 0]
    }

    missed = passed(first_batch("0", "300", figures.map(figure => "{figure}").join(" ")))
    if missed.subject?.rule != rule { continue }
    ((peak, total), sigma) = (peak_and_total(missed), missed.chart.sigma())
    is_too_faint = 10 * peak < least_peak * sigma or 10 * total < least_total * sigma
    expect (return_after(missed, starter, seed).chart.batch is not none) == is_too_faint
    if is_too_faint { repeated += 1 }
  }

  expect 3 < repeated < 60
}
