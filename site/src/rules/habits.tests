fn log_of(verdicts: [Verdict], rule: Rule = :run(8)) -> List<Entry> {
  verdicts.map(verdict => Entry {
    number: 1,
    verdict,
    rule: if verdict is not :cleared { rule } else { none },
    shown: [],
  })
}

fn tendency_of(verdicts: [Verdict], rule: Rule = :run(8)) -> Tendency {
  Habits.of(log_of(verdicts, rule: rule)).tendency()
}

const caught = Verdict.stopped(0, :sound)

test "a habit is more than a third of at least three charts" {
  expect tendency_of([]) == :unknown
  expect tendency_of([:false_alarm, :false_alarm]) == :unknown
  expect tendency_of([:false_alarm, :cleared, :cleared]) == :unknown
  expect tendency_of([:false_alarm, :cleared, :false_alarm]) == :chases_noise
}

test "being steady takes charts both with and without signals" {
  expect tendency_of([caught, caught, caught, :cleared, :cleared]) == :unknown
  expect tendency_of([caught, caught, :missed(4), :cleared, :cleared, :false_alarm]) == :steady
}

test "someone who passes every batch isn't steady, though no one kind has shown a habit yet" {
  slow = log_of([:cleared, :cleared, :cleared, :missed(9), :missed(4)])
  spikes = log_of([:missed(6), :missed(12)], rule: :spike(3))
  expect Habits.of(slow + spikes).tendency() == :unknown
}

test "a very late stop counts as overlooking, and spikes are counted apart" {
  verdicts = [caught, :stopped(3, :sound), :missed(0)]
  expect tendency_of(verdicts) == :overlooks_slow
  expect tendency_of(verdicts, rule: :spike(3)) == :overlooks_spikes
  expect tendency_of(verdicts + [:false_alarm, :false_alarm, :cleared]) == :both
}

test "lateness is averaged over stops, and a miss isn't one" {
  expect mean_lateness(log_of([caught, :stopped(1, :padded), :stopped(4, :sound), :missed(9)]))
    == 17
  expect mean_lateness(log_of([:cleared, :missed(9)])) is none
}

test "a stop with extra points is still in time for its rule" {
  log = log_of([
    caught,
    :stopped(2, :padded),
    :stopped(3, :sound),
    :stopped(0, :lacking),
    :false_alarm,
  ])
  expect record_of(:run(8), log)
    == RuleRecord { rule: :run(8), signals: 4, in_time: 2, false_alarms: 1, mean_lateness: 13 }
}

test "a streak counts back from the latest chart" {
  expect streak(log_of([caught, :false_alarm, :cleared, caught])) == 2
  expect streak(log_of([caught, :missed(1)])) == 0
  expect streak(log_of([caught])) == 1
}

expect Tally { wrong: 2, out_of: 3 }.percent() == 67
expect Tally { wrong: 2, out_of: 2 }.percent() is none
