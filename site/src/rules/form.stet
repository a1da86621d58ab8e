// How subtle a signal is, and what it means to fall just short of one.
import ./rule { Reading, Rule, tenths }
import ./signals { Stretch }

// A point that's within this many tenths of fitting only just fails to.
pub const whisker = 3

// The forms go from the easiest to see to the hardest.
pub table Form | subtler: Form {
  bold         | :clear
  clear        | :subtle
  subtle       | :faint
  faint        | :faint
}

// The largest margin that any point has in a signal of this form, in tenths.
pub fn reach(rule: Rule, form: Form) -> Int {
  claim 1 <= result <= 30

  (bold, clear, subtle, faint) = reaches(rule)
  match form {
    :bold => bold
    :clear => clear
    :subtle => subtle
    :faint => faint
  }
}

table reaches(rule: Rule) -> (Int, Int, Int, Int) {
  :spike(_)    => (9, 6, 3, 1)
  :run(_)      => (19, 13, 8, 5)
  :climb(_)    => (9, 6, 4, 2)
  :cluster(_)  => (9, 6, 4, 2)
  :zigzag(_)   => (30, 19, 12, 7)
  :hugging(_)  => (9, 7, 5, 3)
  :straddle(_) => (15, 9, 6, 3)
}

// The margin of the point that gives the signal away most.
pub fn prominence(signal: Stretch, points: [Reading]) -> Int {
  require signal.end <= points.size

  signal.margins(points).max() else 0
}

// A mean margin. It's kept as a fraction, so that two compare exactly.
pub data Average { total: Total, count: u8 }
pub type Total = Int where 0 <= it < 1 << 50

pub fn Average.is_at_most(self, other: Average) -> Bool {
  @total * other.count <= other.total * @count
}

// How far a signal stands out on average, over its points or its steps. A cluster's gaps don't
// count.
pub fn average(signal: Stretch, points: [Reading]) -> Average {
  require signal.end <= points.size
  claim never panics
  claim terminates

  margins = signal.margins(points)
  skipped = if signal.rule.goes_by_steps() { min(1, margins.size) } else { 0 }
  fitting = margins[skipped..].filter(margin => margin > 0)

  // These keep the sum in range, so that proofs know that this returns.
  prove fitting.size <= rule.longest_length
  prove every margin in fitting { 0 < margin <= 2 * rule.furthest_reading }
  Average { total: fitting.sum(), count: u8(fitting.size) }
}

// How far a signal may stand out at its most prominent point, and perhaps on average.
pub data Bounds { peak: Int, average: Average? = none }

pub fn Bounds.met_by(signal: Stretch, points: [Reading]) -> Bounds {
  require signal.end <= points.size
  claim never panics
  claim terminates

  Bounds { peak: prominence(signal, points), average: average(signal, points) }
}

// The same for a signal on any chart, as bounds on a made-up one. They're rounded down to tenths,
// so they admit nothing that stands out more.
pub fn Bounds.in_tenths(signal: Stretch, points: [Reading]) -> Bounds {
  require signal.end <= points.size
  claim never panics
  claim terminates

  (peak, mean) = (prominence(signal, points), average(signal, points))
  total = mean.total * tenths / signal.sigma

  // This keeps the product in range, so that proofs know that this returns.
  prove peak.abs() <= 2 * rule.furthest_reading
  Bounds { peak: (peak * tenths).floor_div(signal.sigma), average: Average { ..mean, total } }
}

pub fn Bounds.admits(self, signal: Stretch, points: [Reading]) -> Bool {
  require signal.end <= points.size
  claim never panics
  claim terminates

  if prominence(signal, points) > @peak { return false }
  most = @average else return true
  average(signal, points).is_at_most(most)
}

// Whether one signal stands out no more than another, at its peak and on average. Their charts may
// have different sigmas, so this multiplies out, and rounds nothing.
pub spec fn is_no_bolder(
  after: Stretch,
  points: [Reading],
  before: Stretch,
  missed: [Reading],
) -> Bool {
  (mean, was) = (average(after, points), average(before, missed))
  prominence(after, points) * before.sigma <= prominence(before, missed) * after.sigma
    and mean.total * was.count * before.sigma <= was.total * mean.count * after.sigma
}

// Rounding a signal's bounds to tenths never lets a bolder one through.
pub proof fn tenths_are_no_bolder(
  after: Stretch,
  points: [Reading],
  before: Stretch,
  missed: [Reading],
) {
  require after.end <= points.size and before.end <= missed.size and after.sigma == tenths
  require Bounds.in_tenths(before, missed).admits(after, points)
  claim is_no_bolder(after, points, before, missed)
}

// How far a signal stands out goes by its own points, and not by those that come after it.
pub proof fn same_margins_stand_out_alike(signal: Stretch, start: [Reading], points: [Reading]) {
  require signal.end <= start.size <= points.size
    and signal.margins(start) == signal.margins(points)
  claim prominence(signal, start) == prominence(signal, points)
  claim average(signal, start) == average(signal, points)
}

// The subtlest form that the signal has. This is measured, so one that came by chance has a form
// too.
pub fn form_of(signal: Stretch, points: [Reading]) -> Form {
  require signal.end <= points.size

  largest = prominence(signal, points)
  [Form.faint, :subtle, :clear].first_where(
    form => largest * tenths <= reach(signal.rule, form) * signal.sigma
  ) else :bold
}

// A signal that's within the reach of the next form stands out less than the one it follows.
pub proof fn next_form_is_subtler(signal: Stretch, points: [Reading]) {
  require signal.end <= points.size

  spec form = form_of(signal, points)
  claim form == :faint
    or reach(signal.rule, form.subtler) * signal.sigma < prominence(signal, points) * tenths
}

// Whether the stretch is one point short of a signal, and misses with that point by a whisker.
pub fn falls_just_short(stretch: Stretch, points: [Reading]) -> Bool {
  require stretch.end <= points.size

  margins = stretch.margins(points)
  margins.count(margin => margin > 0) == stretch.rule.needed() - 1
    and margins.any(margin => -whisker * stretch.sigma <= margin * tenths <= 0)
}

test "a signal's form goes by its most prominent point" {
  run = Stretch { rule: :run(5), sigma: tenths, way: :down, end: 6 }
  expect form_of(run, [30, -1, -2, -5, -3, -1]) == :faint
  expect form_of(run, [30, -1, -2, -6, -3, -1]) == :subtle
  expect form_of(run, [30, -1, -2, -13, -3, -1]) == :clear
  expect form_of(run, [30, -1, -2, -28, -3, -1]) == :bold
}

test "a form goes by standard deviations, and isn't rounded to a tenth of one" {
  spike = Stretch { rule: :spike(3), sigma: 1000, way: :up, end: 1 }
  expect [3001, 3100, 3101].map(point => form_of(spike, [point])) == [Form.faint, :faint, :subtle]
}

test "falling just short means one point, and not by much" {
  run = Stretch { rule: :run(5), sigma: tenths, way: :up, end: 5 }
  expect falls_just_short(run, [4, 8, -3, 2, 9])
  expect not falls_just_short(run, [4, 8, -4, 2, 9])
  expect not falls_just_short(run, [4, -1, -3, 2, 9])
  expect not falls_just_short(run, [4, 8, 3, 2, 9])
}

test "each kind of signal stands out by its own measure, at its peak and on average" {
  two_of_three = Rule.cluster(rule.Cluster { needed: 2, among: 3, sigmas: 2 })
  cases: [(Rule, List<Reading>, Int, (Total, u8))] = [
    (:spike(3), [5, -34], 4, (4, 1)),  // This is how far a point is past the line.
    (two_of_three, [27, -35, 22], 7, (9, 2)),
    (two_of_three, [-21, -25], 5, (6, 2)),
    (:run(5), [-30, 1, 12, 5, 3, 2], 12, (23, 5)),
    (:straddle(5), [11, -16, 12, 13, -11], 6, (13, 5)),
    (:hugging(5), [9, -4, 7, 8, -9], 6, (13, 5)),       // This is how far one is inside it.
    (:climb(5), [-30, 21, 19, 12, 11, 8], 7, (13, 4)),  // This is the length of a step.
    (:zigzag(5), [1, 4, -7, 2, 1], 11, (24, 4)),
    (:zigzag(5), [1, -2, 7, 2, 4], 9, (19, 4)),
    (:zigzag(5), [-8, 4, 1, 3, 2], 12, (18, 4)),
  ]

  (listed, points, peak, (total, count)) = each(cases)
  signal = signals.first_signal([listed], tenths, points) else panic("there's no signal")
  expect prominence(signal, points) == peak and average(signal, points) == Average { total, count }
}
