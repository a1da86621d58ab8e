// Marks an answer. Marking is given the listed rules and the points that were shown, and nothing
// else, so it can't know what was planted or what would have come next.
import ./agreement
import ./meaning { has_signal_at, holds_a_signal, is_in_a_signal, is_quiet }
import ./rule { Reading, Rule, Sigma }
import ./signals { Stretch }

// A stop within this many points of a signal is still in time.
pub const grace_points = 2

// A stop comes with the positions of the points that are meant to justify it.
pub type Answer = pass | stop(picks: List<Size>)

// Sound picks hold a whole signal, and no point that's outside every signal. Padded picks hold a
// whole signal and such points too. Lacking picks hold no whole signal.
pub type Evidence = sound | padded | lacking

// `late` is how many points were shown after the one that completed the first signal.
pub type Verdict =
  | cleared
  | false_alarm
  | missed(late: Size)
  | stopped(late: Size, evidence: Evidence)

pub fn Verdict.late(self) -> Size? {
  match self {
    :cleared | :false_alarm => none
    :missed(late) | :stopped(late, _) => late
  }
}

pub fn Verdict.is_right(self) -> Bool {
  claim result == (self is :cleared | :stopped(0..=2, :sound))

  match self {
    :cleared => true
    :false_alarm | :missed(_) => false
    :stopped(late, evidence) => late <= grace_points and evidence == :sound
  }
}

// Whether a signal got past the learner. One who stops for the wrong points hasn't seen it either.
pub fn Verdict.is_oversight(self) -> Bool {
  // Any signal is overlooked, unless the stop is at most 2 points late and holds a whole one.
  claim result == (self is not :cleared | :false_alarm | :stopped(0..=2, :sound | :padded))

  match self {
    :cleared | :false_alarm => false
    :missed(_) => true
    :stopped(late, evidence) => late > grace_points or evidence == :lacking
  }
}

// Whether the answer deserves this verdict, by the definitions in meaning.stet alone.
pub spec fn is_deserved(
  verdict: Verdict,
  rules: [Rule],
  sigma: Sigma,
  shown: [Reading],
  answer: Answer,
) -> Bool {
  match verdict {
    :cleared => answer is :pass and is_quiet(rules, sigma, shown)
    :false_alarm => answer is :stop(_) and is_quiet(rules, sigma, shown)
    :missed(late) => answer is :pass and is_late_by(late, rules, sigma, shown)
    :stopped(late, evidence) => answer is :stop(picks)
      and is_late_by(late, rules, sigma, shown)
      and evidence == evidence_of(picks, rules, sigma, shown)
  }
}

// Going back by the lateness reaches a moment that had a signal, and no earlier moment had one.
spec fn is_late_by(late: Size, rules: [Rule], sigma: Sigma, shown: [Reading]) -> Bool {
  has_signal_at(rules, sigma, shown, shown.size - late)
    and every earlier in 0..shown.size - late { not has_signal_at(rules, sigma, shown, earlier) }
}

// A selection is right if it holds a whole signal, and no point outside every signal.
spec fn evidence_of(picks: [Size], rules: [Rule], sigma: Sigma, shown: [Reading]) -> Evidence {
  has_strays = any point in picks { not is_in_a_signal(rules, sigma, shown, point) }
  if not holds_a_signal(rules, sigma, shown, picks) {
    :lacking
  } else if has_strays {
    :padded
  } else {
    :sound
  }
}

pub fn mark(rules: [Rule], sigma: Sigma, shown: [Reading], answer: Answer) -> Verdict {
  claim never panics
  claim terminates
  claim is_deserved(result, rules, sigma, shown, answer)

  first = signals.first_signal(rules, sigma, shown) else {
    return if answer is :pass { :cleared } else { :false_alarm }
  }

  late = shown.size - first.end
  match answer {
    :pass => :missed(late)
    :stop(picks) => :stopped(late, weigh(rules, sigma, shown, picks))
  }
}

fn weigh(rules: [Rule], sigma: Sigma, shown: [Reading], picks: [Size]) -> Evidence {
  if picked_signal(rules, sigma, shown, picks) is none { return :lacking }
  if strays(rules, sigma, shown, picks).is_empty() { :sound } else { :padded }
}

// The earliest signal that the picked points are enough to show.
pub fn picked_signal(rules: [Rule], sigma: Sigma, shown: [Reading], picks: [Size]) -> Stretch? {
  claim (result is not none) == holds_a_signal(rules, sigma, shown, picks)

  proof agreement.on_whole_signals(rules, sigma, shown, picks)
  signals.all_signals(rules, sigma, shown).first_where(signal => signal.is_shown_by(shown, picks))
}

// The picks that are outside every signal. A point in a gap of a cluster isn't one, since people
// who see "two out of three" often pick all three.
pub fn strays(rules: [Rule], sigma: Sigma, shown: [Reading], picks: [Size]) -> List<Size> {
  claim every point: Size {
    result.has(point) == (picks.has(point) and not is_in_a_signal(rules, sigma, shown, point))
  }

  found = signals.all_signals(rules, sigma, shown)
  prove every point in picks {
    found.any(signal => signal.has(point)) == is_in_a_signal(rules, sigma, shown, point)
  } by {
    agreement.on_points_in_signals(rules, sigma, shown, point)
  }

  picks.filter(point => not found.any(signal => signal.has(point)))
}
