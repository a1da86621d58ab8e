// One go at one chart. The chart is private until the answer has been marked, so no view can show
// a point early.
import ./batch { Batch, Label }
import ./chart { Chart }
import ./figure { Figure, Scale }
import ./lookalike { lookalike }
import ./marking { Answer, Verdict, is_deserved, mark }
import ./meaning { first_one_short, is_satisfied }
import ./rule { Reading, Rule, Sigma }
import ./signals { Stretch }

pub type Phase = watching | picking(picks: List<Size>) | marked(answer: Answer, verdict: Verdict)

pub type Trial { chart: Chart, pub readonly shown_count: Size, pub readonly phase: Phase }
  claim 1 <= @shown_count <= @chart.points.size

  // Only points that have been shown can be picked.
  claim if @phase is :picking(picks) | :marked(:stop(picks), _) {
    every point in picks { point < @shown_count }
  }

  // The mark comes from the listed rules and the points shown. A pass needs them all shown, and a
  // stop needs a pick.
  claim if @phase is :marked(answer, verdict) {
    is_deserved(verdict, @chart.rules, @chart.sigma(), @chart.points[..@shown_count], answer)
      and if answer is :stop(picks) {
        not picks.is_empty()
      } else {
        @shown_count == @chart.points.size
      }
  }

// All that's known once a trial is over. Only a marked trial can make one.
pub type Review {
  pub readonly chart: Chart,
  pub readonly shown: List<Reading>,
  pub readonly picks: List<Size>,
  pub readonly verdict: Verdict,
  // This is the first signal, or after a false alarm, what was nearest to the picks.
  pub readonly subject: Stretch?,
}
  claim @shown.size <= @chart.points.size and @shown == @chart.points[..@shown.size]
  claim not @picks.is_empty() or @shown.size == @chart.points.size
  claim is_deserved(
    @verdict,
    @chart.rules,
    @chart.sigma(),
    @shown,
    if @picks.is_empty() { :pass } else { :stop(@picks) },
  )

  // Every verdict but a rightful pass has a subject, of a listed rule and among the points shown.
  claim (@subject is none) == (@verdict is :cleared)
  claim if @subject is some(subject) {
    @chart.rules.has(subject.rule) and subject.end <= @shown.size
  }
  claim @verdict is :false_alarm
    or @subject == signals.first_signal(@chart.rules, @chart.sigma(), @shown)
  claim every point in @picks { point < @shown.size }
  claim @verdict is not :false_alarm
    or @subject == lookalike(@chart.rules, @chart.sigma(), @shown, @picks)

  // A false alarm whose picks are one short of a listed rule is put down to the first such rule.
  claim if first_one_short(@chart.rules, @chart.sigma(), @shown, @picks) is some(rule) {
    @verdict is not :false_alarm or @subject?.rule == rule
  }

pub fn Trial.new(take chart: Chart, shown_count: Size = 1) -> Trial {
  require 1 <= shown_count <= chart.points.size
  claim result.chart == chart and result.shown_count == shown_count and result.phase == :watching

  Trial { chart, shown_count, phase: :watching }
}

pub spec fn Trial.dealt(self) -> Chart { @chart }

pub fn Trial.rules(self) -> [Rule] { @chart.rules }
pub fn Trial.sigma(self) -> Sigma { @chart.sigma() }
pub fn Trial.shown(self) -> [Reading] { @chart.points[..@shown_count] }
pub fn Trial.is_all_shown(self) -> Bool { @shown_count == @chart.points.size }

pub fn Trial.length(self) -> Size { @chart.points.size }

// The batch with only the figures that have been shown. It's none for a made-up chart.
pub fn Trial.batch_so_far(self, label: Label?) -> Batch? {
  claim never panics
  claim (result is none) == (@chart.batch is none)
  claim if result is some(batch) and @chart.batch is some(whole) {
    batch.readings() == @shown()
      and batch == Batch { ..whole, figures: batch.figures }.labeled(label)
  }

  whole = try @chart.batch
  var batch = Batch { ..whole, figures: whole.figures[..@shown_count] }
  batch.relabel(label)
  batch
}

pub fn Trial.sheet_id(self) -> Int? { @chart.batch?.sheet_id }

// Whether the chart is a batch, and a sheet with this scale and these figures has it.
pub fn Trial.is_among(self, scale: Scale, figures: [Figure]) -> Bool {
  @chart.batch is some(batch) and batch.is_among(scale, figures)
}

pub fn Trial.picks(self) -> List<Size> {
  match @phase {
    :picking(picks) | :marked(:stop(picks), _) => picks
    :watching | :marked(:pass, _) => []
  }
}

// Whatever a chart holds beyond the points shown, and however it was made, the mark is the same.
pub proof fn the_unseen_never_counts(one: Trial, other: Trial) {
  require one.rules() == other.rules()
    and one.sigma() == other.sigma()
    and one.shown() == other.shown()
  claim if one.phase is :marked(answer, verdict) and other.phase is :marked(same, other_verdict) {
    answer != same or verdict == other_verdict
  }
}

// Nor does it change what the learner is told about, whether that's a signal or the nearest rule.
pub proof fn the_unseen_is_never_the_subject(one: Review, other: Review) {
  require one.chart.rules == other.chart.rules
    and one.chart.sigma() == other.chart.sigma()
    and one.shown == other.shown
  claim one.picks != other.picks or one.subject == other.subject
}

// Passing a near miss is never marked wrong, and stopping for one is never marked right.
pub proof fn a_near_miss_is_no_signal(trial: Trial) {
  require trial.chart.design is :near_miss(_)
  claim if trial.phase is :marked(_, verdict) { verdict is :cleared | :false_alarm }
}

// Each step below does nothing unless the trial is in the phase that it belongs to.

pub fn Trial.show_next(edit self) {
  spec can_go_on = old @phase is :watching and not (old self).is_all_shown()
  claim @shown_count == old @shown_count + (if can_go_on { 1 } else { 0 })
  claim @chart == old @chart and @phase == old @phase

  if @phase is :watching and not @is_all_shown() { @shown_count += 1 }
}

pub fn Trial.stop(edit self) {
  claim @chart == old @chart and @shown_count == old @shown_count
  claim if old @phase is :watching { @phase is :picking([]) } else { @phase == old @phase }

  if @phase is :watching { @phase = :picking([]) }
}

pub fn Trial.resume(edit self) {
  claim @chart == old @chart and @shown_count == old @shown_count
  claim if old @phase is :picking(_) { @phase is :watching } else { @phase == old @phase }

  if @phase is :picking(_) { @phase = :watching }
}

// Picks or unpicks the points from one position to another, in either order.
pub fn Trial.set_picked(edit self, from: Int, to: Int, is_picked: Bool) {
  claim @chart == old @chart and @shown_count == old @shown_count
  claim if old @phase is :picking(before) {
    @phase is :picking(after) and every point in 0..@shown_count {
      after.has(point)
        == if from <= point <= to or to <= point <= from { is_picked } else { before.has(point) }
    }
  } else {
    @phase == old @phase
  }

  :picking(before) = @phase else return
  var picks = List<Size>()
  for point in 0..@shown_count {
    is_in_range = min(from, to) <= point <= max(from, to)
    if (if is_in_range { is_picked } else { before.has(point) }) { picks.push(point) }
  }

  @phase = :picking(picks)
}

// Gives the answer that the phase allows, which is a pass at the end of the chart or a stop with
// at least one pick. It returns false if there's none, so a trial is only ever marked once. A batch
// keeps the label that it's answered under.
pub fn Trial.submit(edit self, label: Label? = none) -> Bool {
  claim result == (@phase is :marked(_, _) and old @phase is not :marked(_, _))
  claim result or identical(self, old self)
  claim @shown_count == old @shown_count and @chart.rules == old @chart.rules
  claim @chart.points == old @chart.points and @chart.design == old @chart.design
  claim if result { @chart.batch == (old @chart.batch)?.labeled(label) }

  // What's marked is the answer that was given, and no answer that's allowed is refused.
  claim if old @phase is :picking(picks) and not picks.is_empty() {
    @phase is :marked(:stop(marked_picks), _) and marked_picks == picks
  } else if old @phase is :watching and @is_all_shown() {
    @phase is :marked(:pass, _)
  } else {
    not result
  }

  answer: Answer = match @phase {
    :watching if @is_all_shown() => :pass
    :picking(picks) if not picks.is_empty() => :stop(picks)
    else => return false
  }

  @chart.relabel(label)
  @phase = :marked(answer, mark(@chart.rules, @chart.sigma(), @shown(), answer))
  true
}

pub fn Trial.review(self) -> Review? {
  claim never panics
  claim (result is not none) == (@phase is :marked(_, _))
  claim if result is some(review) and @phase is :marked(_, verdict) {
    review.verdict == verdict
      and review.chart == @chart
      and review.shown == @shown()
      and review.picks == @picks()
  }

  claim if result is some(review) and review.verdict.late() is some(late) {
    review.subject is some(first)
      and first.end == @shown_count - late
      and @chart.rules.has(first.rule)
      and is_satisfied(first.rule, @chart.sigma(), @chart.points[..first.end])
  }

  :marked(_, verdict) = @phase else return none
  subject = if verdict is :false_alarm {
    lookalike(@rules(), @chart.sigma(), @shown(), @picks())
  } else {
    signals.first_signal(@rules(), @chart.sigma(), @shown())
  }

  Review { chart: @chart, shown: @shown(), picks: @picks(), verdict, subject }
}
