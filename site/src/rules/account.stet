// Which points a verdict counts as fitting a pattern. Its reasons and its rings both go by this.
import ./chain { Chain, is_picked_chain, picked_chains }
import ./lookalike { lookalike }
import ./meaning { are_just, first_one_short, is_picked, is_quiet, is_satisfied, is_unbroken }
import ./rule { Reading, Rule, Sigma }
import ./signals { Stretch }

// If the pattern only lacks length, `breaking` has just the point before it, where there is one.
pub data Account {
  stretch: Stretch,
  fitting: List<Size>,
  breaking: List<Size>,
  is_too_short: Bool = false,
}

// Why a stop was a false alarm. `nearest` names the rule, and the first of these that applies says
// which points the reason is about.
pub fn Account.of_false_alarm(nearest: Stretch, shown: [Reading], picks: [Size]) -> Account {
  require nearest.end <= shown.size
  claim result.stretch.rule == nearest.rule

  picked = picked_chains(nearest.rule, nearest.sigma, shown, picks)
  longest = picked.max_by(chain => (chain.size(), chain.way == nearest.way, chain.end))

  // The whole selection is the pattern, up to the latest point, so it's only too short.
  if longest is some(chain)
      and chain.end == shown.size
      and picks.all(point => point >= chain.start) {
    return Account.of_chain(chain, shown)
  }

  // `nearest` is a guess, and may take a gentle rise for a broken fall. If it would put a break
  // inside a selected chain, the reason is about the longest of those instead.
  latest = latest_chain(nearest, shown, picks)
  breaks = if latest is some(chain) { point_before(chain) } else { nearest.breaking(shown) }
  if longest is some(chain)
      and breaks.any(point => picked.any(other => is_inside(other, point, picks))) {
    return Account.of_chain(chain, shown)
  }

  // The nearest pattern is unbroken up to the latest point, so it's only too short.
  if latest is some(chain) { return Account.of_chain(chain, shown) }

  // Otherwise it breaks wherever a point doesn't fit.
  Account.of_stretch(nearest, shown)
}

pub fn Account.of_stretch(stretch: Stretch, points: [Reading]) -> Account {
  require stretch.end <= points.size

  Account { stretch, fitting: stretch.fitting(points), breaking: stretch.breaking(points) }
}

// All that carries the chain on fits. It's too short if it then reaches the latest point, and
// otherwise breaks at the next.
fn Account.of_chain(chain: Chain, shown: [Reading]) -> Account {
  require chain.end <= shown.size
  claim result.stretch.rule == chain.rule
  claim every point in result.breaking { point < chain.start or point >= chain.end }
  claim if chain.is_in(shown) and chain.size() >= 3 and chain.end == shown.size {
    result.counts_from(chain.start, chain.rule, chain.sigma, shown)
  }

  whole = chain.grown(shown)
  is_too_short = whole.end == shown.size
  Account {
    stretch: whole.stretch(shown),
    fitting: List.filled_by(whole.size(), at => Size(whole.start + at)),
    breaking: if is_too_short { point_before(whole) } else { [whole.end] },
    is_too_short,
  }
}

fn point_before(chain: Chain) -> List<Size> {
  if chain.start > 0 { [chain.start - 1] } else { [] }
}

// The chain of the nearest pattern that reaches the latest point. It's none if that point doesn't
// fit, or if the picks reach back across the pattern's last break.
fn latest_chain(nearest: Stretch, shown: [Reading], picks: [Size]) -> Chain? {
  require nearest.end <= shown.size
  claim if result is some(chain) { chain.rule == nearest.rule and chain.end == shown.size }

  if nearest.rule is :spike(_) | :cluster(_) or nearest.end != shown.size { return none }
  fitting = nearest.fitting(shown)
  if shown.is_empty() or not fitting.has(shown.size - 1) { return none }

  Stretch { rule, sigma, way, end } = nearest
  chain = Chain { rule, sigma, way, start: end - 1, end }.grown(shown)

  // The point just before the chain is the odd one out, so picking it too changes nothing.
  if fitting.any(point => point < chain.start - 1 and picks.has(point)) { none } else { chain }
}

// Whether a break at this point would come between two of the chain's. A zigzag's break shows a
// point late, so one at its second point is fair if the point before the chain was picked too.
fn is_inside(chain: Chain, point: Size, picks: [Size]) -> Bool {
  is_lagging = chain.rule is :zigzag(_) and chain.start > 0 and picks.has(chain.start - 1)
  chain.start + Int(is_lagging) < point < chain.end
}

// Someone whose picks are the named pattern unbroken is never told that it breaks between them,
// whatever the guess was. If they reach the latest point, they're counted from where it began.
pub proof fn unbroken_picks_never_break(
  nearest: Stretch,
  shown: [Reading],
  picks: [Size],
  start: Size,
  end: Size,
) {
  require nearest.end <= shown.size and start + 3 <= end <= shown.size
  require are_just(picks, start, end)
    and is_unbroken(nearest.rule, nearest.sigma, shown[start..end])

  claim if Account.of_false_alarm(nearest, shown, picks) returns account {
    every point in account.breaking { point <= start or point >= end }
      and (end < shown.size or account.counts_from(start, nearest.rule, nearest.sigma, shown))
  }

  prove is_picked_chain(nearest.rule, nearest.sigma, shown, picks, start, end)

  // No chain goes beyond the picks, so the longest is all of them.
  prove every chain in picked_chains(nearest.rule, nearest.sigma, shown, picks) {
    is_picked(picks, chain.start)
      and is_picked(picks, chain.end - 1)
      and start <= chain.start
      and chain.end <= end
  }
}

// Whether it counts the points from `start` to the latest, and every earlier one that belongs.
spec fn Account.counts_from(self, start: Size, rule: Rule, sigma: Sigma, shown: [Reading]) -> Bool {
  @is_too_short
    and @fitting.first() is some(first)
    and first <= start <= shown.size
    and @fitting.size == shown.size - first
    and every at, point in @fitting { point == first + at }
    and is_unbroken(rule, sigma, shown[first..])
    and (first == 0 or not is_unbroken(rule, sigma, shown[first - 1..]))
}

// Picks that are one short are just the points that fit. They're counted if they reach the latest
// point, and otherwise the pattern breaks at the next and nowhere else.
pub proof fn one_short_picks_are_the_account(
  rules: [Rule],
  sigma: Sigma,
  shown: [Reading],
  picks: [Size],
  start: Size,
  end: Size,
) {
  require start < end <= shown.size and are_just(picks, start, end)
  require is_quiet(rules, sigma, shown) and first_one_short(rules, sigma, shown, picks) is not none

  claim if lookalike(rules, sigma, shown, picks) returns some(nearest)
      and Account.of_false_alarm(nearest, shown, picks) returns account {
    are_just(account.fitting, start, end)
      and account.is_too_short == (end == shown.size)
      and (account.is_too_short or are_just(account.breaking, end, end + 1))
  }

  if lookalike(rules, sigma, shown, picks) is some(nearest) {
    prove nearest.sigma == sigma and meaning.is_one_short(nearest.rule, sigma, shown, picks)
    prove is_picked(picks, start) and is_picked(picks, end - 1)
    prove picks.min() == start and picks.max() == end - 1
    prove end - start == meaning.width(nearest.rule) - 1
    unbroken_picks_never_break(nearest, shown, picks, start, end)

    // The point next to the picks can't fit as well, or there would have been a signal.
    prove not is_satisfied(nearest.rule, sigma, shown[..nearest.end])
    if end < shown.size {
      prove nearest.start() == start
      prove every point in start..end { nearest.fits_at(shown, point) }
      prove not nearest.fits_at(shown, end)
      prove are_just(nearest.fitting(shown), start, end)
      prove are_just(nearest.breaking(shown), end, end + 1)
    } else if Account.of_false_alarm(nearest, shown, picks) returns account {
      prove account.counts_from(start, nearest.rule, sigma, shown)
      prove start == 0 or not is_unbroken(nearest.rule, sigma, shown[start - 1..])
      prove account.fitting.first() == start
      prove every point in start..end { account.fitting[point - start] == point }
    }
  }
}
