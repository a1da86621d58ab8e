// Which points a verdict counts as fitting a pattern. Its reasons and its rings both go by this.
import ./lookalike { too_short }
import ./meaning { are_just, is_unbroken }
import ./rule { Reading }
import ./signals { Stretch }

// If the pattern only lacks length, `breaking` has just the point before it, where there is one.
pub data Account {
  stretch: Stretch,
  fitting: List<Size>,
  breaking: List<Size>,
  is_too_short: Bool = false,
}

pub fn Account.of_stretch(stretch: Stretch, points: [Reading]) -> Account {
  require stretch.end <= points.size

  Account { stretch, fitting: stretch.fitting(points), breaking: stretch.breaking(points) }
}

pub fn Account.of_false_alarm(nearest: Stretch, shown: [Reading], picks: [Size]) -> Account {
  require nearest.end <= shown.size
  claim result.stretch.rule == nearest.rule

  in_a_row = too_short(nearest, shown, picks) else return Account.of_stretch(nearest, shown)
  start = in_a_row[0]
  breaking: List<Size> = if start > 0 { [start - 1] } else { [] }
  Account { stretch: nearest, fitting: in_a_row, breaking, is_too_short: true }
}

// Someone whose picks are the named pattern unbroken is never told that it breaks between them,
// whatever the guess was. If they reach the latest point, they're counted from where it began.
pub proof fn unbroken_picks_never_break(
  nearest: Stretch,
  shown: [Reading],
  picks: [Size],
  start: Size,
  end: Size,
) {
  require nearest.end <= shown.size and start + 3 <= end <= shown.size
  require are_just(picks, start, end)
    and is_unbroken(nearest.rule, nearest.sigma, shown[start..end])

  spec account = Account.of_false_alarm(nearest, shown, picks)
  claim every point in account.breaking { point <= start or point >= end }
  claim if end == shown.size {
    account.is_too_short
      and account.fitting.first() is some(first)
      and first <= start
      and account.fitting.size == end - first
      and every at, point in account.fitting { point == first + at }
      and is_unbroken(nearest.rule, nearest.sigma, shown[first..end])
      and (first == 0 or not is_unbroken(nearest.rule, nearest.sigma, shown[first - 1..end]))
  }
}
