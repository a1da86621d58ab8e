// What each rule means, written as plainly as it can be. None of this runs. The code that finds
// signals works another way, and is proved to agree with it.
import ./rule { Reading, Rule }

// Whether the rule is satisfied by the points that end with the latest of `points`. A standard
// deviation is 10. A point on a line is on neither side of it, and a level step is neither up nor
// down.
pub spec fn is_satisfied(rule: Rule, points: [Reading]) -> Bool {
  end = points.size
  match rule {
    :spike(sigmas) => end >= 1 and points[end - 1].abs() > sigmas * 10
    :run(length) => end >= length
      and (every i in end - length..end { points[i] > 0 }
        or every i in end - length..end { points[i] < 0 })
    :climb(length) => end >= length
      and (every i in end - length + 1..end { points[i] > points[i - 1] }
        or every i in end - length + 1..end { points[i] < points[i - 1] })
    :cluster(cluster) => {
      latest = points[max(0, end - cluster.among)..]
      latest.count(point => point > cluster.sigmas * 10) >= cluster.needed
        or latest.count(point => point < -cluster.sigmas * 10) >= cluster.needed
    }
    :zigzag(length) => end >= length and every i in end - length + 2..end {
      (points[i - 1] > points[i - 2] and points[i - 1] > points[i])
        or (points[i - 1] < points[i - 2] and points[i - 1] < points[i])
    }
    :hugging(length) => end >= length and every i in end - length..end { points[i].abs() < 10 }
    :straddle(length) => end >= length and every i in end - length..end { points[i].abs() > 10 }
  }
}

// Whether any listed rule is satisfied at the moment when `count` points have been shown.
pub spec fn has_signal_at(rules: [Rule], points: [Reading], count: Int) -> Bool {
  0 <= count <= points.size and any rule in rules { is_satisfied(rule, points[..count]) }
}

// Whether no listed rule is satisfied at any moment.
pub spec fn is_quiet(rules: [Rule], points: [Reading]) -> Bool {
  every count in 0..=points.size { not has_signal_at(rules, points, count) }
}
