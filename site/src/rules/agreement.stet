// Lemmas that carry the code's stretches and margins over to the definitions in meaning.stet.
import ./meaning { holds_a_signal, is_in_a_signal, is_picked, is_satisfied, is_shown_by, width }
import ./rule { Reading, Rule, Sigma }
import ./signals { Stretch, all_signals, signal_of }

// How many points from `start` to `end` both fit and are picked. `margins` begins at `start`.
pub spec fn picked_count(margins: [Int], start: Int, end: Int, picks: [Size]) -> Int {
  range_list(start, end).count(i => is_picked(picks, i) and margins[i - start] > 0)
}

proof fn picked_count_is_full(margins: [Int], start: Int, end: Int, picks: [Size]) {
  require 0 <= end - start <= margins.size
  decreases end - start

  spec size = end - start
  spec picked = picked_count(margins, start, end, picks)
  spec fitting = margins[..size].count(margin => margin > 0)
  claim picked <= fitting <= size
  claim (picked == size) == (fitting == size and every i in start..end { is_picked(picks, i) })

  if end > start { picked_count_is_full(margins, start, end - 1, picks) }
}

proof fn satisfied_either_way(rule: Rule, sigma: Sigma, points: [Reading], end: Size) {
  require end <= points.size

  spec upward = Stretch { rule, sigma, way: :up, end }
  spec downward = Stretch { rule, sigma, way: :down, end }
  spec is_signal = upward.is_signal(points) or downward.is_signal(points)
  claim is_satisfied(rule, sigma, points[..end]) == is_signal

  prove (signal_of(rule, sigma, points, end) is not none) == is_signal
}

proof fn shown_is_signal(stretch: Stretch, points: [Reading], picks: [Size]) {
  require stretch.end <= points.size
  claim if stretch.is_shown_by(points, picks) { stretch.is_signal(points) }
  claim if stretch.rule is not :cluster(_) {
    stretch.is_shown_by(points, picks)
      == (stretch.is_signal(points)
        and every i in stretch.end - width(stretch.rule)..stretch.end { is_picked(picks, i) })
  }

  picked_count_is_full(stretch.margins(points), stretch.start(), stretch.end, picks)
}

proof fn shown_either_way(rule: Rule, sigma: Sigma, points: [Reading], end: Size, picks: [Size]) {
  require end <= points.size

  spec upward = Stretch { rule, sigma, way: :up, end }
  spec downward = Stretch { rule, sigma, way: :down, end }
  claim is_shown_by(rule, sigma, points[..end], picks)
    == (upward.is_shown_by(points, picks) or downward.is_shown_by(points, picks))

  if rule is :cluster(cluster) {
    spec start = upward.start()
    spec above = upward.margins(points)
    spec below = downward.margins(points)
    spec line = cluster.sigmas * sigma
    spec shown = points[..end]
    count_same(
      range_list(start, end),
      i => is_picked(picks, i) and above[i - start] > 0,
      i => is_picked(picks, i) and shown[i] > line,
    )
    count_same(
      range_list(start, end),
      i => is_picked(picks, i) and below[i - start] > 0,
      i => is_picked(picks, i) and shown[i] < -line,
    )
  } else {
    satisfied_either_way(rule, sigma, points, end)
    shown_is_signal(upward, points, picks)
    shown_is_signal(downward, points, picks)
  }
}

// The picks hold a signal just when they show one of those that the code finds.
pub proof fn on_whole_signals(rules: [Rule], sigma: Sigma, points: [Reading], picks: [Size]) {
  spec found = all_signals(rules, sigma, points)
  claim holds_a_signal(rules, sigma, points, picks)
    == any signal in found { signal.is_shown_by(points, picks) }

  prove every signal in found {
    if signal.is_shown_by(points, picks) { holds_a_signal(rules, sigma, points, picks) }
  } by {
    // A stretch that the picks show, in either direction, is a rule that they show.
    shown_either_way(signal.rule, sigma, points, signal.end, picks)
  }

  prove every end in 0..=points.size {
    every rule in rules {
      if is_shown_by(rule, sigma, points[..end], picks) {
        any signal in found { signal.is_shown_by(points, picks) }
      }
    }
  } by {
    spec upward = Stretch { rule, sigma, way: :up, end }
    spec downward = Stretch { rule, sigma, way: :down, end }
    shown_either_way(rule, sigma, points, end, picks)
    shown_is_signal(upward, points, picks)
    shown_is_signal(downward, points, picks)
  }
}

// A point is within a signal just when it is within one of those that the code finds.
pub proof fn on_points_in_signals(rules: [Rule], sigma: Sigma, points: [Reading], at: Size) {
  spec found = all_signals(rules, sigma, points)
  claim is_in_a_signal(rules, sigma, points, at) == any signal in found { signal.has(at) }

  prove every signal in found {
    if signal.has(at) { is_in_a_signal(rules, sigma, points, at) }
  } by {
    satisfied_either_way(signal.rule, sigma, points, signal.end)
    prove signal.rule.span() == width(signal.rule)
  }

  prove every end in 0..=points.size {
    every rule in rules {
      if is_satisfied(rule, sigma, points[..end]) and end - width(rule) <= at < end {
        any signal in found { signal.has(at) }
      }
    }
  } by {
    satisfied_either_way(rule, sigma, points, end)
  }
}
