// Which points a verdict counts as fitting a pattern. Its reasons and its rings both go by this.
import ./lookalike { lookalike, one_short_picks_all_fit, too_short }
import ./meaning { are_just, first_one_short, is_picked, is_quiet, is_unbroken }
import ./rule { Reading, Rule, Sigma, Way }
import ./signals { Stretch }

// If the pattern only lacks length, `breaking` has just the point before it, where there is one.
pub data Account {
  stretch: Stretch,
  fitting: List<Size>,
  breaking: List<Size>,
  is_too_short: Bool = false,
}

pub fn Account.of_stretch(stretch: Stretch, points: [Reading]) -> Account {
  require stretch.end <= points.size

  Account { stretch, fitting: stretch.fitting(points), breaking: stretch.breaking(points) }
}

// `nearest` names the rule. It's a guess, and may take a gentle rise for a broken fall, so it gives
// way to picks that are plainly that rule's pattern.
pub fn Account.of_false_alarm(nearest: Stretch, shown: [Reading], picks: [Size]) -> Account {
  require nearest.end <= shown.size
  claim result.stretch.rule == nearest.rule

  guessed = as_guessed(nearest, shown, picks)
  row = longest_unbroken(nearest, shown, picks) else return guessed
  is_said_to_break =
    guessed.breaking.any(point => is_reached_within_row(point, nearest, shown, picks))
  is_all_and_latest = row.end == shown.size and picks.all(point => point >= row.start)
  if is_said_to_break or is_all_and_latest { around(row, nearest, shown) } else { guessed }
}

fn as_guessed(nearest: Stretch, shown: [Reading], picks: [Size]) -> Account {
  require nearest.end <= shown.size

  in_a_row = too_short(nearest, shown, picks) else return Account.of_stretch(nearest, shown)
  Account.too_short(nearest, in_a_row[0], shown.size)
}

fn Account.too_short(stretch: Stretch, start: Size, end: Size) -> Account {
  require start <= end

  breaking: List<Size> = if start > 0 { [start - 1] } else { [] }
  Account { stretch, fitting: positions(start, end), breaking, is_too_short: true }
}

fn positions(start: Size, end: Size) -> List<Size> {
  require start <= end
  claim never panics
  claim terminates
  claim result.size == end - start and every at, point in result { point == start + at }
  claim are_just(result, start, end)

  List.filled_by(end - start, at => Size(start + at))
}

// Points next to each other that are a pattern by themselves. Any two would be a climb.
data Row { start: Size, end: Size, way: Way } where start + 3 <= end

// The longest row among the picks. Of equals, it's the latest that goes the way of the guess.
fn longest_unbroken(nearest: Stretch, shown: [Reading], picks: [Size]) -> Row? {
  claim never panics
  claim terminates
  claim if result is some(row) { is_row(nearest, shown, picks, row.start, row.end) }
  claim every length in 3..=shown.size {
    if has_row_of(length, nearest, shown, picks) {
      result is some(row) and row.end - row.start >= length
    }
  }

  for length in reverse 3..=shown.size {
    rows = positions(0, shown.size - length + 1)
      .filter_map(start => row_at(nearest, shown, picks, start, start + length))
    if rows.max_by(row => (row.way == nearest.way, row.end)) is some(row) { return row }
  }

  none
}

// Whether this point and the one before it are in the same row.
fn is_reached_within_row(point: Size, nearest: Stretch, shown: [Reading], picks: [Size]) -> Bool {
  if 2 <= point < shown.size and row_at(nearest, shown, picks, point - 2, point + 1) is not none {
    return true
  }

  // If the picks themselves break just before a zigzag, that shows at its second point.
  if nearest.rule is :zigzag(_) and point >= 2 and picks.has(point - 2) { return false }
  1 <= point < shown.size - 1 and row_at(nearest, shown, picks, point - 1, point + 2) is not none
}

fn row_at(nearest: Stretch, shown: [Reading], picks: [Size], start: Size, end: Size) -> Row? {
  require start + 3 <= end <= shown.size
  claim never panics
  claim terminates
  claim (result is not none) == is_row(nearest, shown, picks, start, end)
  claim if result is some(row) { row.start == start and row.end == end }

  for point in start..end {
    if not picks.has(point) { return none }
  }

  Row { start, end, way: try unbroken_way(nearest, shown[start..end]) }
}

spec fn has_row_of(length: Int, nearest: Stretch, shown: [Reading], picks: [Size]) -> Bool {
  any start in 0..=shown.size - length { is_row(nearest, shown, picks, start, start + length) }
}

spec fn is_row(nearest: Stretch, shown: [Reading], picks: [Size], start: Int, end: Int) -> Bool {
  0 <= start
    and start + 3 <= end <= shown.size
    and every point in start..end { is_picked(picks, point) }
    and is_unbroken(nearest.rule, nearest.sigma, shown[start..end])
}

// The way in which these points are the pattern of the stretch's rule, if they are.
fn unbroken_way(stretch: Stretch, points: [Reading]) -> Way? {
  require points.size >= 3
  claim (result is not none) == is_unbroken(stretch.rule, stretch.sigma, points)

  if stretch.rule is :spike(_) | :cluster(_) { return none }
  Way.all.first_where(way => {
    positions(0, points.size).all(at => stretch.rule.margin(way, stretch.sigma, points, at) > 0)
  })
}

// The row, with the points on either side that carry it on. It's too short if it reaches the latest
// point, and otherwise breaks at the next.
fn around(row: Row, nearest: Stretch, shown: [Reading]) -> Account {
  require row.end <= shown.size
  proved require is_unbroken(nearest.rule, nearest.sigma, shown[row.start..row.end])
  claim result.stretch.rule == nearest.rule
  claim every point in result.breaking { point < row.start or point >= row.end }
  claim if row.end == shown.size { result.counts_from(row.start, nearest, shown) }

  var start = row.start, end = row.end
  while start > 0 and unbroken_way(nearest, shown[start - 1..end]) is not none { start -= 1 }
  while end < shown.size and unbroken_way(nearest, shown[start..end + 1]) is not none { end += 1 }

  stretch = Stretch { ..nearest, way: row.way, end: min(end + 1, shown.size) }
  if end == shown.size { return Account.too_short(stretch, start, end) }
  Account { stretch, fitting: positions(start, end), breaking: [end] }
}

// Someone whose picks are the named pattern unbroken is never told that it breaks between them,
// whatever the guess was. If they reach the latest point, they're counted from where it began.
pub proof fn unbroken_picks_never_break(
  nearest: Stretch,
  shown: [Reading],
  picks: [Size],
  start: Size,
  end: Size,
) {
  require nearest.end <= shown.size and start + 3 <= end <= shown.size
  require are_just(picks, start, end)
    and is_unbroken(nearest.rule, nearest.sigma, shown[start..end])

  claim if Account.of_false_alarm(nearest, shown, picks) returns account {
    every point in account.breaking { point <= start or point >= end }
      and (end < shown.size or account.counts_from(start, nearest, shown))
  }

  prove has_row_of(end - start, nearest, shown, picks)
  prove every from in start..=end - 3 { is_row(nearest, shown, picks, from, from + 3) }

  if longest_unbroken(nearest, shown, picks) is some(row) {
    prove is_picked(picks, row.start) and is_picked(picks, row.end - 1)

    // The longest row is within the picks and as long as they are, so it's all of them.
    prove row.start == start and row.end == end
  }
}

// Whether it counts the points from `start` to the latest, and every earlier one that belongs.
spec fn Account.counts_from(self, start: Size, nearest: Stretch, shown: [Reading]) -> Bool {
  @is_too_short
    and @fitting.first() is some(first)
    and first <= start <= shown.size
    and @fitting.size == shown.size - first
    and every at, point in @fitting { point == first + at }
    and is_unbroken(nearest.rule, nearest.sigma, shown[first..])
    and (first == 0 or not is_unbroken(nearest.rule, nearest.sigma, shown[first - 1..]))
}

// Picks that are one short are just the points that fit. They're counted if they reach the latest
// point, and otherwise the pattern breaks at the next and nowhere else.
pub proof fn one_short_picks_are_the_account(
  rules: [Rule],
  sigma: Sigma,
  shown: [Reading],
  picks: [Size],
  start: Size,
  end: Size,
) {
  require start < end <= shown.size and are_just(picks, start, end)
  require is_quiet(rules, sigma, shown) and first_one_short(rules, sigma, shown, picks) is not none

  claim if lookalike(rules, sigma, shown, picks) returns some(nearest)
      and Account.of_false_alarm(nearest, shown, picks) returns account {
    are_just(account.fitting, start, end)
      and account.is_too_short == (end == shown.size)
      and (account.is_too_short or are_just(account.breaking, end, end + 1))
  }

  one_short_picks_all_fit(rules, sigma, shown, picks, start, end)
  if lookalike(rules, sigma, shown, picks) is some(nearest) {
    prove nearest.sigma == sigma and meaning.is_one_short(nearest.rule, sigma, shown, picks)
    prove is_picked(picks, start) and is_picked(picks, end - 1)
    prove end - start == meaning.width(nearest.rule) - 1
    unbroken_picks_never_break(nearest, shown, picks, start, end)
    if end == shown.size and start > 0 {
      prove not meaning.is_satisfied(nearest.rule, sigma, shown[..end])
    }
  }
}
