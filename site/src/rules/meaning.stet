// What each rule means, written as plainly as it can be. None of this runs. The code that finds
// signals works another way, and is proved to agree with it.
import ./rule { Reading, Rule, Sigma }

// Whether the rule is satisfied by the points that end with the latest of `points`. A standard
// deviation is `sigma`. A point on a line is on neither side of it, and a level step is neither up
// nor down.
pub spec fn is_satisfied(rule: Rule, sigma: Sigma, points: [Reading]) -> Bool {
  end = points.size
  match rule {
    :spike(sigmas) => end >= 1 and points[end - 1].abs() > sigmas * sigma
    :run(length) => end >= length
      and (every i in end - length..end { points[i] > 0 }
        or every i in end - length..end { points[i] < 0 })
    :climb(length) => end >= length
      and (every i in end - length + 1..end { points[i] > points[i - 1] }
        or every i in end - length + 1..end { points[i] < points[i - 1] })
    :cluster(cluster) => {
      latest = points[max(0, end - cluster.among)..]
      latest.count(point => point > cluster.sigmas * sigma) >= cluster.needed
        or latest.count(point => point < -cluster.sigmas * sigma) >= cluster.needed
    }
    :zigzag(length) => end >= length and every i in end - length + 2..end {
      (points[i - 1] > points[i - 2] and points[i - 1] > points[i])
        or (points[i - 1] < points[i - 2] and points[i - 1] < points[i])
    }
    :hugging(length) => end >= length and every i in end - length..end { points[i].abs() < sigma }
    :straddle(length) => end >= length and every i in end - length..end { points[i].abs() > sigma }
  }
}

// Whether any listed rule is satisfied at the moment when `count` points have been shown.
pub spec fn has_signal_at(rules: [Rule], sigma: Sigma, points: [Reading], count: Int) -> Bool {
  0 <= count <= points.size and any rule in rules { is_satisfied(rule, sigma, points[..count]) }
}

// Whether no listed rule is satisfied at any moment.
pub spec fn is_quiet(rules: [Rule], sigma: Sigma, points: [Reading]) -> Bool {
  every count in 0..=points.size { not has_signal_at(rules, sigma, points, count) }
}

// Whether a made-up chart can be read without judging by a pixel. No point is off the paper or on a
// line, of which there's one at each standard deviation, and no step is level.
pub spec fn is_legible(points: [Reading]) -> Bool {
  every point in points { point.abs() < 40 and point % 10 != 0 }
    and every i in 1..points.size { points[i] != points[i - 1] }
}

// How many of the latest points a rule is about, counting a cluster's gaps.
pub spec fn width(rule: Rule) -> Int {
  match rule {
    :spike(_) => 1
    :cluster(cluster) => cluster.among
    :run(length) | :climb(length) | :zigzag(length) | :hugging(length) | :straddle(length) => length
  }
}

// Whether the points at the positions `picks` are enough to show that the rule is satisfied at the
// latest of `points`. That takes every point of the pattern, but not the gaps in a cluster.
pub spec fn is_shown_by(rule: Rule, sigma: Sigma, points: [Reading], picks: [Size]) -> Bool {
  end = points.size
  match rule {
    :cluster(cluster) => {
      latest = range_list(max(0, end - cluster.among), end)
      line = cluster.sigmas * sigma
      latest.count(i => is_picked(picks, i) and points[i] > line) >= cluster.needed
        or latest.count(i => is_picked(picks, i) and points[i] < -line) >= cluster.needed
    }
    else => is_satisfied(rule, sigma, points)
      and every i in end - width(rule)..end { is_picked(picks, i) }
  }
}

pub spec fn is_picked(picks: [Size], at: Int) -> Bool {
  any point in picks { point == at }
}

// Whether the picks hold the whole of some signal, of any listed rule and at any moment.
pub spec fn holds_a_signal(rules: [Rule], sigma: Sigma, points: [Reading], picks: [Size]) -> Bool {
  any count in 0..=points.size {
    any rule in rules { is_shown_by(rule, sigma, points[..count], picks) }
  }
}

// Whether the point at position `at` is within some signal, of any listed rule and at any moment.
pub spec fn is_in_a_signal(rules: [Rule], sigma: Sigma, points: [Reading], at: Size) -> Bool {
  any count in 0..=points.size {
    any rule in rules {
      is_satisfied(rule, sigma, points[..count]) and count - width(rule) <= at < count
    }
  }
}

// Whether all of these points, taken by themselves, are the rule's pattern, however few they are.
// A spike and a cluster aren't patterns of points in a row.
pub spec fn is_unbroken(rule: Rule, sigma: Sigma, points: [Reading]) -> Bool {
  end = points.size
  match rule {
    :spike(_) | :cluster(_) => false
    :run(_) => every i in 0..end { points[i] > 0 } or every i in 0..end { points[i] < 0 }
    :climb(_) => every i in 1..end { points[i] > points[i - 1] }
      or every i in 1..end { points[i] < points[i - 1] }
    :zigzag(_) => every i in 2..end {
      (points[i - 1] > points[i - 2] and points[i - 1] > points[i])
        or (points[i - 1] < points[i - 2] and points[i - 1] < points[i])
    }
    :hugging(_) => every i in 0..end { points[i].abs() < sigma }
    :straddle(_) => every i in 0..end { points[i].abs() > sigma }
  }
}

// Whether the picks are the points from `start` up to `end`, and no others.
pub spec fn are_just(picks: [Size], start: Int, end: Int) -> Bool {
  every point in picks { start <= point < end } and every i in start..end { is_picked(picks, i) }
}

// Whether the picks are next to each other, are the rule's pattern unbroken, and number exactly one
// fewer than it needs.
pub spec fn is_one_short(rule: Rule, sigma: Sigma, points: [Reading], picks: [Size]) -> Bool {
  count = width(rule) - 1
  any end in count..=points.size {
    are_just(picks, end - count, end) and is_unbroken(rule, sigma, points[end - count..end])
  }
}

pub spec fn first_one_short(
  rules: [Rule],
  sigma: Sigma,
  points: [Reading],
  picks: [Size],
) -> Rule? {
  rules.first_where(rule => is_one_short(rule, sigma, points, picks))
}
