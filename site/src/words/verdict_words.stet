// What the learner is told about a finished chart.
import ../rules/account { Account }
import ../rules/coach
import ../rules/form
import ../rules/marking { Verdict, grace_points }
import ../rules/member { follow_up_window }
import ../rules/search
import ../rules/signals { Stretch }
import ../rules/ties { ties }
import ../rules/trial { Review }
import ./rule_words { definition, name_points, shortfall, signal_title, tie_text, what_happened }

pub fn headline(verdict: Verdict) -> Text {
  match verdict {
    :cleared => "Rightly passed"
    :false_alarm => "False alarm"
    :missed(_) => "Missed signal"
    :stopped(late, _) if late > grace_points => "Too slow, {count_points(late)} late"
    :stopped(_, :lacking) => "Right stop, wrong points"
    :stopped(_, :padded) => "Right stop, extra points"
    :stopped(0, :sound) => "Caught on the dot"
    :stopped(late, :sound) => "Caught, {count_points(late)} late"
  }
}

// The look's name for a verdict's color.
pub fn tone(verdict: Verdict) -> Literal {
  if verdict.is_right() {
    "success"
  } else if verdict is :stopped(_, _) {
    "warning"
  } else {
    "danger"
  }
}

// The reasons for the verdict, a sentence at a time.
pub fn explanation(review: Review) -> List<Text> {
  match (review.verdict, review.subject) {
    (:missed(late), some(first)) => about_signal(review, first) + [
      if late == 0 {
        "That was the batch's last point."
      } else {
        "The line ran on for {count_points(late)}."
      },
    ]
    (:stopped(late, _), some(first)) => about_signal(review, first)
      + ["You stopped at point {review.shown.size}, {count_points(late)} late."]
      + about_picks(review, first)
      + about_picked_ties(review, first)
    (:false_alarm, some(nearest)) => about_false_alarm(review, nearest)
    else => about_quiet_chart(review)
  }
}

// What the learner can expect because of this chart, which may have been a missed signal's return.
pub fn outlook(review: Review, is_return: Bool) -> List<Text> {
  var sentences = List<Text>()
  if is_return and review.chart.batch is not none {
    sentences.push("This batch came again as a return, so it changes no call on the sheet.")
  }

  if promise(review) is some(sentence) { sentences.push(sentence) }
  if is_return and review.verdict is :false_alarm {
    sentences.push("The signal that you missed earlier is still to come.")
  }

  sentences
}

fn promise(review: Review) -> Text? {
  soon = "within {follow_up_window} charts"
  match try coach.follow_up(review) {
    :returning(_) if coach.will_be_subtler(review) =>
      "This signal will be back {soon}, in a subtler form."
    :returning(_) if form.form_of(try review.subject, review.shown) == :faint =>
      "This signal will be back {soon}. It's already as faint as they come."
    :returning(owed) if owed.origin is :sheet(_) =>
      "This signal will be back {soon}, and no bolder."
    :returning(_) =>
      "This signal will be back {soon}. Your other rules leave little room to make it subtler."
    :near_miss(_) if search.can_fall_short(review.chart.rules) =>
      "A pattern that falls just short will come {soon}."
    :near_miss(_) | :scatter | :signal(_, _) => none
  }
}

fn about_signal(review: Review, first: Stretch) -> List<Text> {
  var sentences: List<Text> = [
    "{signal_title(first)}: {what_happened(first, review.shown)}.",
    "The signal was complete at point {first.end}.",
  ]
  if review.chart.design is :scatter {
    sentences.push("It came by chance, and counts all the same.")
  }

  sentences
}

fn about_picks(review: Review, first: Stretch) -> List<Text> {
  (rules, sigma) = (review.chart.rules, review.chart.sigma())
  (shown, picks) = (review.shown, review.picks)
  picked = marking.picked_signal(rules, sigma, shown, picks) else {
    left_out = first.fitting(shown).filter(point => not picks.has(point))
    return ["Your selection left out {name_points(left_out)}."]
  }

  var sentences = List<Text>()
  if picked.rule != first.rule or picked.start() >= first.end {
    sentences.push("You selected another signal: {what_happened(picked, shown)}.")
  }

  strays = marking.strays(rules, sigma, shown, picks)
  if not strays.is_empty() { sentences.push("No signal includes {name_points(strays)}.") }
  sentences
}

// A selection may be wrong because it takes in a point that's on a line, or a level step.
fn about_picked_ties(review: Review, first: Stretch) -> List<Text> {
  if review.verdict is :stopped(_, :sound) { return [] }
  about_ties(review, first, review.picks[0], review.picks[review.picks.size - 1] + 1)
}

fn about_ties(review: Review, pattern: Stretch, start: Size, end: Size) -> List<Text> {
  if tie_text(pattern, ties(pattern, review.shown, start, end)) is some(text) { [text] } else { [] }
}

fn about_false_alarm(review: Review, nearest: Stretch) -> List<Text> {
  account = Account.of_false_alarm(nearest, review.shown, review.picks)
  reason = shortfall(account, review.shown, review.chart.batch)
  var sentences: List<Text> = [
    "No listed rule had been met.",
    "The nearest is “{definition(nearest.rule)}”, but {reason}.",
  ]
  start = (account.fitting + account.breaking).min() else panic("the account has no points")
  sentences += about_ties(review, account.stretch, start, account.stretch.end)
  if signals.first_signal(review.chart.rules, review.chart.sigma(), review.chart.points)
      is some(later) {
    sentences.push(
      "A signal would have come at point {later.end}, but only the points shown count."
    )
  }

  sentences
}

fn about_quiet_chart(review: Review) -> List<Text> {
  // Nobody knows what was behind a sheet's measurements.
  if review.chart.batch is not none {
    return ["No listed rule was ever met.", "You were right to let the line run."]
  }

  :near_miss(decoy) = review.chart.design else return [
    "No listed rule was ever met.",
    "This was ordinary scatter, and you left it alone.",
  ]

  reason = shortfall(Account.of_stretch(decoy, review.shown), review.shown, none)
  ["No listed rule was ever met.", "It came close to “{definition(decoy.rule)}”, but {reason}."]
}

fn count_points(count: Int) -> Text { count.with_noun("point", "points") }

expect headline(:stopped(1, :sound)) == "Caught, 1 point late"
expect headline(:stopped(3, :sound)) == "Too slow, 3 points late"
