// What a learner's recent charts say about them.
import ./marking { Verdict }
import ./rule { Reading, Rule, Sigma }

// One finished chart. `rule` is that of the first signal, or the one that a false alarm resembled.
// `source` is none if it was made up.
pub data Entry {
  number: Int,
  verdict: Verdict,
  rule: Rule?,
  shown: List<Reading>,
  source: Source? = none,
}

// The batch that an entry is about, under the name that its sheet had then.
pub data Source { sheet_name: Text, batch_number: Int, sigma: Sigma, is_return: Bool }

// Fewer charts of a kind than this say nothing about a habit.
pub const fewest_charts = 3

// How many charts of one kind went wrong.
pub data Tally { wrong: Size, out_of: Size }

pub fn Tally.percent(self) -> Int? {
  if @out_of >= fewest_charts { (200 * @wrong + @out_of) / (2 * @out_of) } else { none }
}

pub fn Tally.is_habit(self) -> Bool { @out_of >= fewest_charts and 3 * @wrong > @out_of }

// Each chart is in one of these tallies, by what its points showed when it was marked.
pub data Habits { quiet: Tally, slow: Tally, sudden: Tally }

pub type Tendency = unknown | steady | chases_noise | overlooks_slow | both | overlooks_spikes

pub fn Habits.of(log: [Entry]) -> Habits {
  Habits {
    quiet: tally(log, entry => entry.verdict.late() is none),
    slow: tally(log, entry => entry.signal_rule() is some(rule) and rule.is_slow()),
    sudden: tally(log, entry => entry.signal_rule() is some(rule) and not rule.is_slow()),
  }
}

fn tally(log: [Entry], is_counted: fn(Entry) -> Bool) -> Tally {
  Tally {
    wrong: log.count(entry => is_counted(entry) and entry.is_lapse()),
    out_of: log.count(entry => is_counted(entry)),
  }
}

fn Entry.is_lapse(self) -> Bool { @verdict is :false_alarm or @verdict.is_oversight() }

fn Entry.signal_rule(self) -> Rule? {
  if @verdict.late() is none { none } else { @rule }
}

pub fn Habits.tendency(self) -> Tendency {
  match (@quiet.is_habit(), @slow.is_habit()) {
    (true, true) => :both
    (true, false) => :chases_noise
    (false, true) => :overlooks_slow
    (false, false) if @sudden.is_habit() => :overlooks_spikes
    (false, false) => {
      // Lapses that are too few to be a habit of either kind may still be most of the signals.
      (lapses, signals) = (@slow.wrong + @sudden.wrong, @slow.out_of + @sudden.out_of)
      has_seen_enough = min(@quiet.out_of, signals) >= fewest_charts
      if has_seen_enough and 3 * lapses <= signals { :steady } else { :unknown }
    }
  }
}

// What the tallies count, said from the log alone.
spec fn false_alarms(log: [Entry]) -> Int { log.count(entry => entry.verdict is :false_alarm) }
spec fn passes(log: [Entry]) -> Int { log.count(entry => entry.verdict is :cleared) }

spec fn overlooked(log: [Entry], of_spikes: Bool) -> Int {
  log.count(entry => is_about(entry, of_spikes) and entry.verdict.is_oversight())
}

spec fn in_time(log: [Entry], of_spikes: Bool) -> Int {
  log.count(
    entry => is_about(entry, of_spikes) and entry.verdict is :stopped(0..=2, :sound | :padded)
  )
}

spec fn is_about(entry: Entry, spikes: Bool) -> Bool {
  entry.rule is some(rule) and (rule is :spike(_)) == spikes
}

spec fn Tally.counts(self, wrong: Int, right: Int) -> Bool {
  @wrong == wrong and @out_of == wrong + right
}

pub proof fn the_tallies_count_the_log(log: [Entry]) {
  spec habits = Habits.of(log)
  claim habits.quiet.counts(false_alarms(log), passes(log))
  claim habits.slow.counts(overlooked(log, false), in_time(log, false))
  claim habits.sudden.counts(overlooked(log, true), in_time(log, true))

  if log.size > 0 { the_tallies_count_the_log(log[..log.size - 1]) }
}

// A habit is going wrong on more than a third of at least three charts of one kind.
spec fn is_often(wrong: Int, right: Int) -> Bool { wrong + right >= 3 and 2 * wrong > right }

// Everyone who has a habit is told so, and nobody else is. Overlooking spikes is named only if
// there's no other habit.
pub proof fn a_habit_is_named_just_when_it_shows(log: [Entry]) {
  spec tendency = Habits.of(log).tendency()
  spec chases = is_often(false_alarms(log), passes(log))
  spec overlooks_slow = is_often(overlooked(log, false), in_time(log, false))
  spec overlooks_spikes = is_often(overlooked(log, true), in_time(log, true))
  claim (tendency is :chases_noise | :both) == chases
  claim (tendency is :overlooks_slow | :both) == overlooks_slow
  claim (tendency is :overlooks_spikes) == (overlooks_spikes and not chases and not overlooks_slow)

  // Without a habit, being called steady takes three charts with a signal and three without, and
  // overlooking no more than a third of all signals.
  spec lapses = overlooked(log, false) + overlooked(log, true)
  spec catches = in_time(log, false) + in_time(log, true)
  claim if tendency is :steady | :unknown {
    (tendency is :steady)
      == (lapses + catches >= 3
        and false_alarms(log) + passes(log) >= 3
        and not is_often(lapses, catches))
  }

  // The harms are said without `is_often`, so that a slip in it would show. Nobody is given a habit
  // for one mistake, or praised as steady who goes wrong on more than a third of their charts.
  claim if tendency is :chases_noise | :both { false_alarms(log) >= 2 }
  claim if tendency is :overlooks_slow | :overlooks_spikes | :both { lapses >= 2 }
  claim if tendency is :steady {
    catches >= max(2, 2 * lapses) and passes(log) >= max(2, 2 * false_alarms(log))
  }

  the_tallies_count_the_log(log)
}

// The mean lateness of the stops that had a signal, in tenths of a point.
pub fn mean_lateness(log: [Entry]) -> Int? {
  stops =
    log.filter(entry => entry.verdict is :stopped(_, _)).filter_map(entry => entry.verdict.late())
  if stops.is_empty() { none } else { (20 * stops.sum() + stops.size) / (2 * stops.size) }
}

// How many of the latest charts in a row were called right.
pub fn streak(log: [Entry]) -> Size {
  last_slip = log.find_last_where(entry => not entry.verdict.is_right()) else return log.size
  log.size - last_slip - 1
}

// How the learner has done with one rule.
pub data RuleRecord {
  rule: Rule,
  signals: Size,
  in_time: Size,
  false_alarms: Size,
  mean_lateness: Int?,
}

pub fn record_of(rule: Rule, log: [Entry]) -> RuleRecord {
  entries = log.filter(entry => entry.rule == rule)
  RuleRecord {
    rule,
    signals: entries.count(entry => entry.signal_rule() is not none),
    in_time: entries.count(entry => entry.signal_rule() is not none and not entry.is_lapse()),
    false_alarms: entries.count(entry => entry.verdict is :false_alarm),
    mean_lateness: mean_lateness(entries),
  }
}
