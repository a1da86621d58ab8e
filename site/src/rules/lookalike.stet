// Works out what someone who raised a false alarm thought they had seen.
import ./chain { picked_chain }
import ./form { whisker }
import ./meaning { are_just, first_one_short, is_one_short }
import ./rule { Reading, Rule, Sigma, tenths }
import ./signals { Stretch }

// The stretch of the rule that the picks are one short of. For any other picks, it's a best guess.
pub fn lookalike(rules: [Rule], sigma: Sigma, shown: [Reading], picks: [Size]) -> Stretch? {
  require every point in picks { point < shown.size }
  claim (result is none) == (rules.is_empty() or shown.is_empty())
  claim if result is some(nearest) { rules.has(nearest.rule) and nearest.end <= shown.size }
  claim if first_one_short(rules, sigma, shown, picks) is some(rule) {
    result?.rule == rule and result == one_short_of(rule, sigma, shown, picks)
  } else {
    result == best_guess(rules, sigma, shown, picks)
  }

  for rule in rules {
    if one_short_of(rule, sigma, shown, picks) is some(stretch) { return stretch }
  }

  best_guess(rules, sigma, shown, picks)
}

// If the picks are one short of the rule, this is the stretch that has them and the point after
// them. If there's no such point yet, it ends with them.
fn one_short_of(rule: Rule, sigma: Sigma, shown: [Reading], picks: [Size]) -> Stretch? {
  require every point in picks { point < shown.size }
  claim (result is not none) == is_one_short(rule, sigma, shown, picks)
  claim if result is some(stretch) {
    stretch.rule == rule and stretch.sigma == sigma and stretch.end <= shown.size
  }

  claim if result is some(stretch) and picks.min() is some(first) and picks.max() is some(last) {
    stretch.end == min(last + 2, shown.size)
      and last - first + 2 == rule.needed()
      and every at in 0..last + 1 - first {
        rule.margin(stretch.way, sigma, shown[first..last + 1], at) > 0
      }
  }

  if rule is :spike(_) | :cluster(_) { return none }
  (start, end) = (try picks.min(), (try picks.max()) + 1)
  if end - start != rule.needed() - 1 { return none }
  chain = try picked_chain(rule, sigma, shown, picks, start, end)
  chain.stretch(shown)
}

// The stretch that's most like the picked points. Of equals, it's the latest one.
fn best_guess(rules: [Rule], sigma: Sigma, shown: [Reading], picks: [Size]) -> Stretch? {
  claim never panics
  claim terminates
  claim (result is none) == (rules.is_empty() or shown.is_empty())
  claim if result is some(guess) { rules.has(guess.rule) and guess.end <= shown.size }

  signals.all_stretches(rules, sigma, shown.size).max_by(stretch => {
    (likeness(stretch, shown, picks), stretch.fitting(shown).size, stretch.end)
  })
}

// From 0 to 1000, how much the picks overlap with the points that the rule needs. A pick that
// misses by a whisker counts for three quarters, so that one just inside a limit suggests a spike.
fn likeness(stretch: Stretch, shown: [Reading], picks: [Size]) -> Int {
  var quarters = 0
  for at, margin in stretch.margins(shown) {
    if not picks.has(stretch.start() + at) { continue }
    quarters += if margin > 0 {
      4
    } else if margin * tenths >= -whisker * stretch.sigma {
      3
    } else {
      0
    }
  }

  shared = min(quarters, 4 * stretch.rule.needed())
  1000 * shared / (4 * (stretch.rule.needed() + picks.size) - shared)
}
