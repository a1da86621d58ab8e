// The rules that a circle can put on its list, and how each one measures a point.

// A reading is a distance from the center line, in units of which a standard deviation is a whole
// number, `sigma`. Whole numbers make "on the line" and "level with the last point" exact. The
// bounds leave room for any figures that a sheet can have.
pub const furthest_reading = 60_000_000_000
pub type Reading = Int where -furthest_reading <= it <= furthest_reading
pub type Sigma = Int where 1 <= it <= furthest_reading / 3

// A made-up chart's readings are in tenths of a standard deviation, so this is its sigma.
pub const tenths = 10

// How far the drawing reaches from the center line, in tenths.
pub const chart_edge = 40

pub const shortest_length = 5
pub const longest_length = 16
pub const widest_cluster = 7

pub type Length = Int where shortest_length <= it <= longest_length
pub type Limit = Int where 2 <= it <= 3

// At least `needed` of `among` points in a row lie beyond `sigmas`, on the same side.
pub data Cluster { needed: Int, among: Int, sigmas: Int }
  where 2 <= needed <= among and 3 <= among <= widest_cluster and 1 <= sigmas <= 2

// meaning.stet says exactly when each of these is satisfied.
pub type Rule =
  | spike(Limit)
  | run(Length)
  | climb(Length)
  | cluster(Cluster)
  | zigzag(Length)
  | hugging(Length)
  | straddle(Length)

// A rule without its numbers.
pub table Kind | title: Str     | cause: Str {
  spike        | "Spike"        | "Often a broken tool, a bad part or a misread gauge."
  run          | "Long run"     | "Often a shift, after a new setting or a new lot of material."
  climb        | "Steady climb" | "Often a drift, as a tool wears or a machine warms up."
  cluster      | "Cluster"      | "Often the first sign of a shift."
  zigzag       | "Zigzag"       | "Often two machines in turn, or too much adjusting."
  hugging      | "Hugging"      | "Often limits that are out of date, or a gauge that sticks."
  straddle     | "Straddle"     | "Often two different processes on one chart."
}

pub table kind_of(rule: Rule) -> Kind {
  :spike(_)    => :spike
  :run(_)      => :run
  :climb(_)    => :climb
  :cluster(_)  => :cluster
  :zigzag(_)   => :zigzag
  :hugging(_)  => :hugging
  :straddle(_) => :straddle
}

// The side of the center line that a pattern is on, or the direction that it moves in.
pub type Way = up | down

pub fn Way.signed(self, distance: Int) -> Int {
  if self == :up { distance } else { -distance }
}

// How many points in a row the rule looks at.
pub fn Rule.span(self) -> Size {
  match self {
    :spike(_) => 1
    :cluster(cluster) => cluster.among
    :run(length) | :climb(length) | :zigzag(length) | :hugging(length) | :straddle(length) => length
  }
}

// How many of those points have to fit.
pub fn Rule.needed(self) -> Size {
  if self is :cluster(cluster) { cluster.needed } else { @span() }
}

// How far the point at `at` goes toward the pattern, within the points that the rule is looking at.
// A point fits if its margin is above zero. Finding signals, judging how subtle they are and
// explaining false alarms all go by this one measure.
pub fn Rule.margin(self, way: Way, sigma: Sigma, window: [Reading], at: Size) -> Int {
  require at < window.size

  reading = window[at]
  match self {
    :spike(sigmas) => way.signed(reading) - sigmas * sigma
    :cluster(cluster) => way.signed(reading) - cluster.sigmas * sigma
    :run(_) => way.signed(reading)
    :hugging(_) => sigma - reading.abs()
    :straddle(_) => reading.abs() - sigma
    // A climb or a zigzag can start from any point.
    :climb(_) => if at == 0 { 1 } else { way.signed(reading - window[at - 1]) }
    :zigzag(_) => if at == 0 { 1 } else { turn(window, at) }
  }
}

// How far the point at `at` goes back on the step before it. The first step may go either way.
fn turn(window: [Reading], at: Size) -> Int {
  step = window[at] - window[at - 1]
  if at == 1 { return step.abs() }

  last_step = window[at - 1] - window[at - 2]
  if last_step > 0 { -step } else if last_step < 0 { step } else { 0 }
}

// A slow change takes several points to show, where a spike shows in one.
pub fn Rule.is_slow(self) -> Bool { self is not :spike(_) }

// A climb and a zigzag are measured from one point to the next, so their first point has no step.
pub fn Rule.goes_by_steps(self) -> Bool { self is :climb(_) | :zigzag(_) }
