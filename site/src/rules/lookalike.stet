// Works out what someone who raised a false alarm thought they had seen.
import ./form { whisker }
import ./meaning { are_just, first_one_short, is_one_short, is_quiet, is_satisfied }
import ./rule { Reading, Rule, Sigma, Way, tenths }
import ./signals { Stretch }

// The stretch of the rule that the picks are one short of. For any other picks, it's a best guess.
pub fn lookalike(rules: [Rule], sigma: Sigma, shown: [Reading], picks: [Size]) -> Stretch? {
  require every point in picks { point < shown.size }
  claim (result is none) == (rules.is_empty() or shown.is_empty())
  claim if result is some(nearest) { rules.has(nearest.rule) and nearest.end <= shown.size }
  claim if first_one_short(rules, sigma, shown, picks) is some(rule) {
    result?.rule == rule and result == one_short_of(rule, sigma, shown, picks)
  } else {
    result == best_guess(rules, sigma, shown, picks)
  }

  for rule in rules {
    if one_short_of(rule, sigma, shown, picks) is some(stretch) { return stretch }
  }

  best_guess(rules, sigma, shown, picks)
}

// If the picks are one short of the rule, this is the stretch that has them and the point after
// them. If there's no such point yet, it ends with them.
fn one_short_of(rule: Rule, sigma: Sigma, shown: [Reading], picks: [Size]) -> Stretch? {
  require every point in picks { point < shown.size }
  claim (result is not none) == is_one_short(rule, sigma, shown, picks)
  claim if result is some(stretch) {
    stretch.rule == rule and stretch.sigma == sigma and stretch.end <= shown.size
  }

  claim if result is some(stretch) and picks.min() is some(first) and picks.max() is some(last) {
    stretch.end == min(last + 2, shown.size)
      and last - first + 2 == rule.needed()
      and every at in 0..last + 1 - first {
        rule.margin(stretch.way, sigma, shown[first..last + 1], at) > 0
      }
  }

  if rule is :spike(_) | :cluster(_) { return none }
  (start, end) = (try picks.min(), (try picks.max()) + 1)
  if end - start != rule.needed() - 1 { return none }
  for point in start..end {
    if not picks.has(point) { return none }
  }

  picked = shown[start..end]
  way = try Way.all.first_where(way => {
    Stretch { rule, sigma, way, end: picked.size }.margins(picked).all(margin => margin > 0)
  })

  prove every at in 0..picked.size { rule.margin(way, sigma, picked, at) > 0 }
  prove are_just(picks, start, end) and meaning.is_unbroken(rule, sigma, shown[start..end])
  Stretch { rule, sigma, way, end: min(end + 1, shown.size) }
}

// The stretch that's most like the picked points. Of equals, it's the latest one.
fn best_guess(rules: [Rule], sigma: Sigma, shown: [Reading], picks: [Size]) -> Stretch? {
  claim never panics
  claim terminates
  claim (result is none) == (rules.is_empty() or shown.is_empty())
  claim if result is some(guess) { rules.has(guess.rule) and guess.end <= shown.size }

  signals.all_stretches(rules, sigma, shown.size).max_by(stretch => {
    (likeness(stretch, shown, picks), stretch.fitting(shown).size, stretch.end)
  })
}

// From 0 to 1000, how much the picks overlap with the points that the rule needs. A pick that
// misses by a whisker counts for three quarters, so that one just inside a limit suggests a spike.
fn likeness(stretch: Stretch, shown: [Reading], picks: [Size]) -> Int {
  var quarters = 0
  for at, margin in stretch.margins(shown) {
    if not picks.has(stretch.start() + at) { continue }
    quarters += if margin > 0 {
      4
    } else if margin * tenths >= -whisker * stretch.sigma {
      3
    } else {
      0
    }
  }

  shared = min(quarters, 4 * stretch.rule.needed())
  1000 * shared / (4 * (stretch.rule.needed() + picks.size) - shared)
}

// The positions of a lookalike's latest points, if they're a pattern that only lacks length. It's
// none if the pattern does break, either at the latest point or partway through the picks.
pub fn too_short(nearest: Stretch, shown: [Reading], picks: [Size]) -> List<Size>? {
  if nearest.rule is :spike(_) | :cluster(_) or nearest.end != shown.size { return none }

  var start = nearest.start()
  if nearest.breaking(shown).last() is some(misfit) {
    if misfit == shown.size - 1 { return none }

    // A climb starts again from the point that broke it, and a zigzag from the step that did.
    start = match nearest.rule {
      :climb(_) => misfit
      :zigzag(_) => misfit - 1
      else => misfit + 1
    }
  }

  // The point just before the start is the odd one out, so picking it too changes nothing.
  if nearest.fitting(shown).any(point => point < start - 1 and picks.has(point)) { return none }
  List.filled_by(shown.size - start, at => Size(start + at))
}

// Someone whose picks are one short is never told that one of them doesn't fit, or that any other
// point does. The picks are counted if they reach the latest point, and else break at the next.
pub proof fn one_short_picks_all_fit(
  rules: [Rule],
  sigma: Sigma,
  shown: [Reading],
  picks: [Size],
  start: Size,
  end: Size,
) {
  require start < end <= shown.size and are_just(picks, start, end)
  require is_quiet(rules, sigma, shown) and first_one_short(rules, sigma, shown, picks) is not none

  claim lookalike(rules, sigma, shown, picks) is some(nearest)
    and if end == shown.size {
      too_short(nearest, shown, picks) is some(in_a_row)
        and in_a_row.size == end - start
        and every at, point in in_a_row { point == start + at }
    } else {
      too_short(nearest, shown, picks) is none
        and are_just(nearest.fitting(shown), start, end)
        and are_just(nearest.breaking(shown), end, end + 1)
    }

  if first_one_short(rules, sigma, shown, picks) is some(rule)
      and one_short_of(rule, sigma, shown, picks) is some(nearest) {
    prove picks.min() == start and picks.max() == end - 1

    // The point next to the picks can't fit as well, or there would have been a signal.
    prove not is_satisfied(rule, sigma, shown[..nearest.end])
    prove rule is not :spike(_) | :cluster(_)
    if end < shown.size {
      prove nearest.start() == start
      prove every point in start..end { nearest.fits_at(shown, point) }
      prove not nearest.fits_at(shown, end)
      prove are_just(nearest.fitting(shown), start, end)
      prove are_just(nearest.breaking(shown), end, end + 1)
    } else if start > 0 {
      // A climb's break shows at the first pick, and a zigzag's at the second.
      spec misfit = match rule {
        :climb(_) => start
        :zigzag(_) => start + 1
        else => start - 1
      }

      prove nearest.start() == start - 1
      prove every point in misfit + 1..end { nearest.fits_at(shown, point) }
      prove not nearest.fits_at(shown, misfit)
    }
  }
}
