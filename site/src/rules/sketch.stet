// Makes up the points of a chart. They're always legible, but may not have the pattern that was
// wanted, so search.stet checks that.
import random { Rng }
import ./form { Average, Bounds, Form, reach, whisker }
import ./meaning { is_legible }
import ./rule { Reading, Rule, Way, chart_edge, tenths }
import ./signals { Stretch }

// Every chart is this long, so that its length gives nothing away.
pub const chart_length = 25

// A pattern is never complete before this many points, and always leaves room to be late.
const earliest_end = 8
const latest_end = chart_length - 3

const tries_for_a_point = 24

// How far a climb may travel in all, so that a long one stays on the chart.
const longest_rise = 44

// No step is longer than the chart is tall.
type Margin = Int where -2 * chart_edge <= it <= 2 * chart_edge

// What a point is drawn from. One that's held down goes over `top` only if it has to.
type Aim =
  | scatter(mean: Reading)
  | margin(stretch: Stretch, least: Margin, most: Margin)
  | held_down(stretch: Stretch, top: Margin, most: Margin)

// Where a pattern should go, chosen at random.
pub fn place(rule: Rule, edit rng: Rng) -> Stretch {
  claim result.rule == rule and result.sigma == tenths and result.end <= chart_length

  way = if rng.chance(0.5) { Way.up } else { :down }
  Stretch {
    rule,
    sigma: tenths,
    way,
    end: rng.between(max(earliest_end, rule.span() + 2), latest_end),
  }
}

// Ordinary scatter, with nothing added and no signal taken out.
pub fn scatter(edit rng: Rng) -> List<Reading> {
  follow(List.filled(chart_length, Aim.scatter(0)), [], 0, edit rng)
}

// These points, and then ordinary scatter, unless they couldn't be the start of a chart.
pub fn continued(start: [Reading], edit rng: Rng) -> List<Reading>? {
  claim (result is not none) == (start.size <= chart_length and is_legible(start))
  claim if result is some(points) {
    points.size == chart_length and points[..start.size] == start and is_legible(points)
  }

  if start.size > chart_length { return none }
  for at, point in start {
    if not is_legible_after(start[..at], point) { return none }
  }

  var points: List<Reading> = start
  while points.size < chart_length {
    invariant start.size <= points.size <= chart_length
      and points[..start.size] == start
      and is_legible(points)

    points.push(legible_point(:scatter(0), points, edit rng))
  }

  points
}

// Points that should have a signal at `stretch` within `bounds`, and none of the `avoided` rules
// before that.
pub fn signal(
  stretch: Stretch,
  form: Form,
  bounds: Bounds,
  avoided: [Rule],
  edit rng: Rng,
) -> List<Reading> {
  var aims = pattern_aims(stretch, form, bounds.peak, edit rng)
  if bounds.average is some(average) { hold_down(edit aims, average, edit rng) }

  // A process that has shifted or drifted stays that way until somebody stops it.
  shift = if stretch.rule is :run(_) | :climb(_) | :cluster(_) { 10 - 2 * Int(form) } else { 0 }
  aims.grow_by(chart_length - aims.size, :scatter(stretch.way.signed(shift)))
  follow(aims, avoided, stretch.end - 1, edit rng)
}

// Points that should fall just short at `stretch`, and satisfy none of the `avoided` rules.
pub fn near_miss(stretch: Stretch, avoided: [Rule], edit rng: Rng) -> List<Reading> {
  form = if rng.chance(0.5) { Form.bold } else { :clear }
  var aims = pattern_aims(stretch, form, reach(stretch.rule, form), edit rng)

  // The pattern is spoiled at its last point, or else partway along.
  can_break_early = stretch.rule is not :spike(_) | :cluster(_)
  back = if can_break_early and rng.chance(0.4) { rng.between(2, 3) } else { 1 }
  aims[stretch.end - back] = :margin(stretch, -whisker, -1)
  aims.grow_by(chart_length - aims.size, :scatter(0))
  follow(aims, avoided, chart_length, edit rng)
}

// An aim for each point up to the end of the stretch.
fn pattern_aims(stretch: Stretch, form: Form, limit: Int, edit rng: Rng) -> List<Aim> {
  (rule, span) = (stretch.rule, stretch.rule.span())
  most = if rule is :climb(_) { min(limit, longest_rise / (span - 1) + 1) } else { limit }

  least = match rule {
    :spike(_) => if form == :faint { 1 } else { min(most, reach(rule, form.subtler) + 1) }
    else => max(1, most / 3)
  }

  // Only a cluster has gaps, and its last point is never one of them.
  fitting = Aim.margin(stretch, least, most)
  var body = List.filled(rule.needed() - 1, fitting)
  body.grow_by(span - rule.needed(), :margin(stretch, -16, -whisker - 1))
  rng.shuffle(edit body)
  List.filled(stretch.start(), Aim.scatter(0)) + body + [fitting]
}

// Lowers a pattern's aims if they'd tend to overshoot this average. One point still stands out as
// far as it may, and the others share what's left.
fn hold_down(edit aims: [Aim], average: Average, edit rng: Rng) {
  last = aims.size - 1
  fitting = copy aims[last]
  :margin(stretch, least, most) = fitting else return
  rule = stretch.rule
  count = rule.needed() - Int(rule.goes_by_steps())
  if count < 2 or (least + most) * average.count <= 2 * average.total { return }

  // Margins from 1 to `top` tend to come just under what's left. A point needs a choice of two, so
  // that it's not level with the last.
  left = average.total * count / average.count - most
  top = min(most, max(2 * left / (count - 1) - 2, if rule.goes_by_steps() { 1 } else { 2 }))
  drawn_at = last - rng.below(count)
  peak_at = if aims[drawn_at] == fitting { drawn_at } else { last }
  for edit aim in aims {
    if aim == fitting { aim = :held_down(stretch, top, most) }
  }

  aims[peak_at] = :margin(stretch, most, most)
}

// Draws a point for each aim. The first `quiet_count` of them try to satisfy no avoided rule.
fn follow(aims: [Aim], avoided: [Rule], quiet_count: Int, edit rng: Rng) -> List<Reading> {
  claim result.size == aims.size and is_legible(result)

  var points = List<Reading>(), is_spoiled = false
  for at, aim in aims {
    invariant points.size == at and is_legible(points)

    rules = if at < quiet_count and not is_spoiled { avoided } else { [] }
    if quiet_point(aim, points, rules, edit rng) is some(point) {
      points.push(point)
    } else {
      // The dealer is likely to throw this sketch away, so no more time goes on keeping it quiet.
      is_spoiled = true
      points.push(legible_point(aim, points, edit rng))
    }
  }

  points
}

// Draws until a point is legible and satisfies no avoided rule.
fn quiet_point(aim: Aim, before: [Reading], avoided: [Rule], edit rng: Rng) -> Reading? {
  claim if result is some(point) { is_legible_after(before, point) }

  for tried in 0..tries_for_a_point {
    point = if aim is :held_down(stretch, top, most) and tried >= tries_for_a_point / 2 {
      draw(:margin(stretch, top, most), before, edit rng)
    } else {
      draw(aim, before, edit rng)
    }

    if is_legible_after(before, point)
        and (avoided.is_empty()
          or signals.signal_at(avoided, tenths, before + [point], before.size + 1) is none) {
      return point
    }
  }

  none
}

// Draws once, and moves the point inward until it's legible.
fn legible_point(aim: Aim, before: [Reading], edit rng: Rng) -> Reading {
  claim is_legible_after(before, result)

  drawn = draw(aim, before, edit rng)
  step = if drawn > 0 { -1 } else { 1 }
  if is_legible_after(before, drawn) { return drawn }
  if is_legible_after(before, drawn + step) { drawn + step } else { drawn + 2 * step }
}

// Nobody should have to judge by eye whether a point is just on a line or level with the last.
fn is_legible_after(before: [Reading], point: Reading) -> Bool {
  point.abs() < chart_edge and point % tenths != 0 and before.last() != point
}

fn draw(aim: Aim, before: [Reading], edit rng: Rng) -> Reading {
  reading = match aim {
    :scatter(mean) =>
      mean + (rng.normal() * F64(tenths)).round().to_int_clamped(-chart_edge, chart_edge)
    :margin(stretch, least, most) =>
      with_margin(stretch, rng.between(least, most), before, edit rng)
    :held_down(stretch, top, _) => with_margin(stretch, rng.between(1, top), before, edit rng)
  }

  reading.clamp(1 - chart_edge, chart_edge - 1)
}

// The reading that would have this margin if it came next, which is `Rule.margin` in reverse.
fn with_margin(stretch: Stretch, margin: Margin, before: [Reading], edit rng: Rng) -> Int {
  (way, at) = (stretch.way, before.size - stretch.start())
  either_way = if rng.chance(0.5) { Way.up } else { :down }
  match stretch.rule {
    :spike(sigmas) => way.signed(sigmas * tenths + margin)
    :cluster(cluster) => way.signed(cluster.sigmas * tenths + margin)
    :run(_) => way.signed(margin)
    :hugging(_) => either_way.signed(tenths - margin)
    :straddle(_) => either_way.signed(tenths + margin)
    // A climb or a zigzag starts back from the center line, so that it's spread across it. The
    // slowest climb can't step over that line, so it starts far enough back to stop short of it.
    :climb(length) if at <= 0 => way.signed(-min(max(2, margin) * length / 2, 19))
    :zigzag(_) if at <= 0 => way.signed(-margin / 2)
    :climb(_) => before[before.size - 1] + way.signed(margin)
    :zigzag(_) => {
      last = before[before.size - 1]
      is_rising = if at == 1 { way == :up } else { last < before[before.size - 2] }
      if is_rising { last + margin } else { last - margin }
    }
  }
}

test "an aim that can only land on a line, or level, is moved just off it" {
  run = Stretch { rule: :run(5), sigma: tenths, way: :up, end: 5 }
  var rng = random.new(1)
  aims = [10, 10, 10, 1, 1, 0].map(margin => Aim.margin(run, margin, margin))
  expect follow(aims, [], 0, edit rng) == [9, 8, 9, 1, -1, 1]
}
