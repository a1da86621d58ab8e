// Finds the signals among a chart's points, whether they were planted or came by chance.
import ./agreement { picked_count }
import ./meaning { has_signal_at, is_quiet, is_satisfied }
import ./rule { Reading, Rule, Sigma, Way, furthest_reading, longest_length }

// The points that one rule looks at when `end` points have been shown. It's a signal if enough of
// them fit. `sigma` is that of the chart, and margins are in the units of its readings.
pub data Stretch { rule: Rule, sigma: Sigma, way: Way, end: Size }

// Near the start of a chart, a stretch has fewer points than its rule's span.
pub fn Stretch.start(self) -> Size { max(0, @end - @rule.span()) }

pub fn Stretch.has(self, point: Int) -> Bool { @start() <= point < @end }

// The margin of each of the stretch's points, in order.
pub fn Stretch.margins(self, points: [Reading]) -> List<Int> {
  require @end <= points.size
  claim never panics
  claim result.size <= longest_length and every margin in result { margin <= 2 * furthest_reading }

  window = points[@start()..@end]
  List.filled_by(window.size, at => @rule.margin(@way, @sigma, window, at))
}

pub fn Stretch.is_signal(self, points: [Reading]) -> Bool {
  require @end <= points.size

  @margins(points).count(margin => margin > 0) >= @rule.needed()
}

// The positions on the chart of the points that fit the rule.
pub fn Stretch.fitting(self, points: [Reading]) -> List<Size> {
  require @end <= points.size
  claim every point: Size {
    result.has(point) == (@has(point) and @fits_at(points, point))
  }

  @positions_where(points, margin => margin > 0)
}

// The positions of those that don't.
pub fn Stretch.breaking(self, points: [Reading]) -> List<Size> {
  require @end <= points.size
  claim every point: Size {
    result.has(point) == (@has(point) and not @fits_at(points, point))
  }

  claim if result.last() is some(last) {
    every point in result { point <= last }
  }

  @positions_where(points, margin => margin <= 0)
}

pub spec fn Stretch.fits_at(self, points: [Reading], point: Int) -> Bool {
  @margins(points)[point - @start()] > 0
}

fn Stretch.positions_where(self, points: [Reading], is_wanted: fn(Int) -> Bool) -> List<Size> {
  require @end <= points.size

  var found = List<Size>()
  for at, margin in @margins(points) {
    invariant every point: Size {
      found.has(point)
        == (@start() <= point < @start() + at and is_wanted(@margins(points)[point - @start()]))
    }

    invariant if found.last() is some(last) {
      every point in found { point <= last }
    }

    if is_wanted(margin) { found.push(@start() + at) }
  }

  found
}

// Whether enough of the points that fit have been picked to make a signal.
pub fn Stretch.is_shown_by(self, points: [Reading], picks: [Size]) -> Bool {
  require @end <= points.size
  claim result == (picked_count(@margins(points), @start(), @end, picks) >= @rule.needed())

  margins = @margins(points)
  var count = 0
  for point in @start()..@end {
    if margins[point - @start()] > 0 and picks.has(point) { count += 1 }
  }

  count >= @rule.needed()
}

// The signal of this rule that's complete when `end` points have been shown, if there is one.
pub fn signal_of(rule: Rule, sigma: Sigma, points: [Reading], end: Size) -> Stretch? {
  require end <= points.size
  claim (result is not none) == is_satisfied(rule, sigma, points[..end])
  claim if result is some(signal) {
    signal.rule == rule and signal.sigma == sigma and signal.end == end
  }

  upward = Stretch { rule, sigma, way: :up, end }
  downward = Stretch { rule, sigma, way: :down, end }
  if upward.is_signal(points) {
    upward
  } else if downward.is_signal(points) {
    downward
  } else {
    none
  }
}

// If several rules are satisfied at this moment, this is the signal of the first on the list.
pub fn signal_at(rules: [Rule], sigma: Sigma, points: [Reading], end: Size) -> Stretch? {
  require end <= points.size
  claim (result is not none) == has_signal_at(rules, sigma, points, end)
  claim if result is some(signal) {
    signal.end == end
      and signal.sigma == sigma
      and rules.has(signal.rule)
      and is_satisfied(signal.rule, sigma, points[..end])
  }

  for rule in rules {
    if signal_of(rule, sigma, points, end) is some(signal) { return signal }
  }

  none
}

// The signal that was complete before any other.
pub fn first_signal(rules: [Rule], sigma: Sigma, points: [Reading]) -> Stretch? {
  claim (result is none) == is_quiet(rules, sigma, points)
  claim if result is some(signal) {
    signal.end <= points.size
      and signal.sigma == sigma
      and rules.has(signal.rule)
      and is_satisfied(signal.rule, sigma, points[..signal.end])
      and every earlier in 0..signal.end { not has_signal_at(rules, sigma, points, earlier) }
  }

  claim if result is some(signal) {
    result == signal_at(rules, sigma, points[..signal.end], signal.end)
  }

  for end in 0..=points.size {
    if signal_at(rules, sigma, points[..end], end) is some(signal) { return signal }
  }

  none
}

// Once a signal is the first, it stays the first whatever points come after it.
pub proof fn first_is_final(rules: [Rule], sigma: Sigma, start: [Reading], points: [Reading]) {
  require start.size <= points.size and points[..start.size] == start
  claim if first_signal(rules, sigma, points) is some(first) and first.end <= start.size {
    first_signal(rules, sigma, start) == first
  }

  claim if first_signal(rules, sigma, start) is some(first) {
    first_signal(rules, sigma, points) == first and first.margins(points) == first.margins(start)
  }
}

// Everything that the rules look at as `count` points are shown, from the earliest to the latest.
pub fn all_stretches(rules: [Rule], sigma: Sigma, count: Size) -> List<Stretch> {
  claim every stretch: Stretch {
    result.has(stretch)
      == (rules.has(stretch.rule) and stretch.sigma == sigma and 1 <= stretch.end <= count)
  }

  var found = List<Stretch>()
  for end in 1..count + 1 {
    for at, rule in rules {
      invariant every stretch: Stretch {
        found.has(stretch)
          == (stretch.sigma == sigma
            and (rules.has(stretch.rule) and 1 <= stretch.end < end
              or rules[..at].has(stretch.rule) and stretch.end == end))
      }

      found.push(Stretch { rule, sigma, way: :up, end })
      found.push(Stretch { rule, sigma, way: :down, end })
    }
  }

  found
}

// Every signal, in the order they were complete. A run that goes on gives one for each new point.
pub fn all_signals(rules: [Rule], sigma: Sigma, points: [Reading]) -> List<Stretch> {
  claim every stretch: Stretch {
    result.has(stretch)
      == (rules.has(stretch.rule)
        and stretch.sigma == sigma
        and stretch.end <= points.size
        and stretch.is_signal(points))
  }

  all_stretches(rules, sigma, points.size).filter(stretch => stretch.is_signal(points))
}
