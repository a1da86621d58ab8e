// A sheet of the circle's own measurements, with each member's calls and place.
import json { Json }
import unicode
import ./batch { Batch }
import ./figure { Figure, Scale }
import ./marking { Verdict }
import ./member { Name }
import ./sketch { chart_length }
import ./trial { Review }

pub const fewest_measurements = 5
pub const most_measurements = 500
pub type Measurements = List<Figure> where fewest_measurements <= it.size <= most_measurements

// All that the circle gives. The unit may be empty.
pub data Contents { name: Name, unit: Text, scale: Scale, figures: Measurements }

// Whether every chart would be the same. It goes by value, so 25.1 may be retyped as 25.10.
pub fn Contents.measures_like(self, other: Contents) -> Bool {
  claim result
    == (@scale.center.units == other.scale.center.units
      and @scale.limit.units == other.scale.limit.units
      and @figures.size == other.figures.size
      and every at, figure in @figures { figure.units == other.figures[at].units })

  @scale.center.units == other.scale.center.units
    and @scale.limit.units == other.scale.limit.units
    and @figures.map(figure => figure.units) == other.figures.map(figure => figure.units)
}

// A member's answer to a batch. `point` is how many points they had seen.
pub data Call { verdict: Verdict, point: Size }

// What one member may know of another's call.
pub type SeenCall = hidden | unanswered | answered(Call)

// A batch, and how many of its points have been shown.
pub data Place { batch: Batch, point: Size } where 1 <= point <= batch.figures.size

// Both maps go by a member's id. Their calls are for batch 1, batch 2 and so on, so there's no way
// to write a gap or a second call. Their point is in the batch after those, and starts at 1.
pub type Sheet {
  pub readonly id: Int,
  pub readonly contents: Contents,
  calls: Map<Int, List<Call>> = Map(),
  points: Map<Int, Size> = Map(),
  // Where the first batches end, once rows have been added after them. The rest are cut in 25s.
  fixed_ends: List<Size> = [],
}
  claim every at, end in @fixed_ends {
    1 <= end - cut_after(at, @fixed_ends) <= chart_length and end < @contents.figures.size
  }

  // Every call is for a batch that the sheet has, and every point is within its batch.
  claim every _, made in @calls {
    made.is_empty() or cut_after(made.size - 1, @fixed_ends) < @contents.figures.size
  }
  claim every member, point in @points {
    answered = @calls.get(member)?.size else 0
    1 <= point <= chart_length
      and cut_after(answered, @fixed_ends) + point
        <= (@fixed_ends.get(answered) else @contents.figures.size)
  }

// How many measurements this many batches have room for.
fn cut_after(count: Size, fixed_ends: [Size]) -> Int {
  if count == 0 { return 0 }
  if count <= fixed_ends.size { return fixed_ends[count - 1] }
  (fixed_ends.last() else 0) + (count - fixed_ends.size) * chart_length
}

pub Sheet is Json

pub fn Sheet.new(id: Int, take contents: Contents) -> Sheet {
  claim result.is_cut_in_25s_after(0)

  Sheet { id, contents }
}

pub fn Sheet.is_called(self, name: Str) -> Bool {
  unicode.name_key(@contents.name) == unicode.name_key(name)
}

pub fn Sheet.room(self) -> Size { most_measurements - @contents.figures.size }

pub fn Sheet.batch_count(self) -> Size {
  // The batches take in every measurement, and each has 1 to 25.
  claim @end_of(0) == 0 and @end_of(result) == @contents.figures.size
  claim every number in 1..=result { 1 <= @end_of(number) - @end_of(number - 1) <= 25 }

  @fixed_ends.size + (@contents.figures.size - (@fixed_ends.last() else 0)).ceil_div(chart_length)
}

// How many measurements are in the batches up to this one.
pub fn Sheet.end_of(self, number: Size) -> Size {
  min(cut_after(number, @fixed_ends), @contents.figures.size)
}

pub fn Sheet.batch(self, number: Int) -> Batch {
  require 1 <= number <= @batch_count()
  claim result.sheet_id == @id and result.number == number and result.scale == @contents.scale
  claim result.figures == @contents.figures[@end_of(number - 1)..@end_of(number)]

  Batch {
    sheet_id: @id,
    sheet_name: @contents.name,
    number,
    unit: @contents.unit,
    scale: @contents.scale,
    figures: @contents.figures[@end_of(number - 1)..@end_of(number)],
  }
}

// How many batches the member has answered.
pub fn Sheet.answered(self, member: Int) -> Size { @calls.get(member)?.size else 0 }

pub spec fn Sheet.calls_of(self, member: Int) -> List<Call> { @calls.get(member) else [] }
pub fn Sheet.point_of(self, member: Int) -> Size { @points.get(member) else 1 }

// The calls are private, so this is all that a view can show of them.
pub fn Sheet.call_seen_by(self, viewer: Int, member: Int, batch_number: Int) -> SeenCall {
  require batch_number >= 1
  claim (result is :hidden) == (@calls_of(viewer).size < batch_number)
  claim (result is :answered(_))
    == (batch_number <= min(@calls_of(viewer).size, @calls_of(member).size))
  claim if result is :answered(call) { call == @calls_of(member)[batch_number - 1] }

  if @answered(viewer) < batch_number { return :hidden }
  if @calls.get(member)?.get(batch_number - 1) is some(call) {
    :answered(call)
  } else {
    :unanswered
  }
}

// The first batch that the member hasn't answered. It's none once they've finished the sheet.
pub fn Sheet.place_of(self, member: Int) -> Place? {
  claim never panics
  claim (result is none) == (@end_of(@calls_of(member).size) == @contents.figures.size)
  claim if result is some(place) {
    place.batch == @batch(@calls_of(member).size + 1) and place.point == @point_of(member)
  }

  if @answered(member) >= @batch_count() { return none }
  Place { batch: @batch(@answered(member) + 1), point: @point_of(member) }
}

// A place only moves forward, and a tab that's still on another batch can't move it.
pub fn Sheet.reach(edit self, member: Int, place: Place) {
  claim @has_reached(old self, member, place)

  if @place_of(member) is some(now) and now.batch == place.batch and now.point < place.point {
    @points[member] = place.point
  }
}

// Whether this is an answer to the member's next batch, taken in its turn and not as a return.
pub fn Sheet.is_waiting_for(self, member: Int, review: Review) -> Bool {
  review.chart.design is :measured and @place_of(member)?.batch == review.chart.batch
}

pub fn Sheet.take_call(edit self, member: Int, review: Review) {
  claim @has_taken_call(old self, member, review)

  // Nobody skips a batch or has two calls for one: a member's nth call is an answer to batch n.
  claim if @calls_of(member) != (old self).calls_of(member) {
    review.chart.batch == @batch(@calls_of(member).size)
      and @calls_of(member)[..@calls_of(member).size - 1] == (old self).calls_of(member)
  }

  if not @is_waiting_for(member, review) { return }
  @calls.get_or_insert(member, []).push(Call { verdict: review.verdict, point: review.shown.size })
  @points.swap_remove(member)
}

// Takes everyone back to point 1 of the batch that they're on.
pub fn Sheet.restart(edit self) {
  claim @has_restarted(old self)

  @points.clear()
}

pub fn Sheet.forget(edit self, member: Int) {
  claim @has_forgotten(old self, member)

  @calls.swap_remove(member)
  @points.swap_remove(member)
}

pub fn Sheet.revise(edit self, take contents: Contents) {
  claim @contents == contents and @is_revision_of(old self)

  if not @contents.measures_like(contents) {
    @calls.clear()
    @points.clear()
    @fixed_ends.clear()
  }

  @contents = contents
}

pub fn Sheet.extend(edit self, figures: [Figure]) {
  require 1 <= figures.size <= @room()
  claim @is_extension_of(old self, figures)

  // No call comes to be about points that its member wasn't given.
  claim every member: Int {
    every number in 1..=@calls_of(member).size { @batch(number) == (old self).batch(number) }
  }

  // Whoever had finished starts at the first new measurement, and anyone else is on the same one.
  claim every member: Int {
    if (old self).place_of(member) is some(before) {
      @place_of(member) is some(now)
        and (now.batch.number, now.point) == (before.batch.number, before.point)
        and now.batch.figures.size >= before.batch.figures.size
        and now.batch.figures[..before.batch.figures.size] == before.batch.figures
    } else {
      @place_of(member) is some(now)
        and now.point == 1
        and now.batch.figures == figures[..min(25, figures.size)]
    }
  }

  // If a batch grew after someone had answered it, they would never come to its new points.
  count = @batch_count()
  if @calls.any((_, made) => made.size >= count) {
    @fixed_ends = List.filled_by(count, at => @end_of(at + 1))
  }

  @contents.figures += figures
}

// What each change does. The binder and the circle claim the same of theirs.

// An answer that the sheet was waiting for is the member's next call. Any other changes nothing.
pub spec fn Sheet.has_taken_call(self, before: Sheet, member: Int, review: Review) -> Bool {
  if not before.is_waiting_for(member, review) { return self == before }
  @changes_only(member, before)
    and @point_of(member) == 1
    and @calls_of(member)
      == before.calls_of(member) + [Call { verdict: review.verdict, point: review.shown.size }]
}

pub spec fn Sheet.has_reached(self, before: Sheet, member: Int, place: Place) -> Bool {
  if before.place_of(member)?.batch != place.batch { return self == before }
  @changes_only(member, before)
    and @point_of(member) == max(place.point, before.point_of(member))
    and @calls_of(member) == before.calls_of(member)
}

pub spec fn Sheet.has_restarted(self, before: Sheet) -> Bool {
  @id == before.id and @contents == before.contents and @is_cut_like(before) and every member: Int {
    @point_of(member) == 1 and @calls_of(member) == before.calls_of(member)
  }
}

pub spec fn Sheet.has_forgotten(self, before: Sheet, member: Int) -> Bool {
  @changes_only(member, before) and @calls_of(member).is_empty()
}

// New figures clear every call and place, and a new name or unit clears none.
pub spec fn Sheet.is_revision_of(self, before: Sheet) -> Bool {
  @id == before.id and every member: Int {
    if before.contents.measures_like(@contents) {
      @is_alike_for(member, before) and @is_cut_like(before)
    } else {
      @calls_of(member).is_empty() and @point_of(member) == 1 and @is_cut_in_25s_after(0)
    }
  }
}

// The figures go on the end, and no call or point changes. The last batch is filled up unless
// someone has answered it, and those before it stay as they were.
pub spec fn Sheet.is_extension_of(self, before: Sheet, figures: [Figure]) -> Bool {
  (now, was, last) = (@contents, before.contents, before.batch_count())
  is_answered = any member: Int { before.calls_of(member).size == last }
  kept = if is_answered { last } else { last - 1 }
  @id == before.id
    and (now.name, now.unit, now.scale) == (was.name, was.unit, was.scale)
    and now.figures == was.figures + figures
    and every member: Int { @is_alike_for(member, before) }
    and every number in 0..=kept { @end_of(number) == before.end_of(number) }
    and @is_cut_in_25s_after(kept)
}

pub spec fn Sheet.is_cut_in_25s_after(self, kept: Int) -> Bool {
  every number in kept..=@batch_count() {
    @end_of(number) == min(@end_of(kept) + 25 * (number - kept), @contents.figures.size)
  }
}

spec fn Sheet.is_cut_like(self, before: Sheet) -> Bool { @fixed_ends == before.fixed_ends }

spec fn Sheet.changes_only(self, member: Int, before: Sheet) -> Bool {
  @id == before.id
    and @contents == before.contents
    and @is_cut_like(before)
    and every other: Int { other == member or @is_alike_for(other, before) }
}

spec fn Sheet.is_alike_for(self, member: Int, before: Sheet) -> Bool {
  @calls_of(member) == before.calls_of(member) and @point_of(member) == before.point_of(member)
}
