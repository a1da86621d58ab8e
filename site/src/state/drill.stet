// The chart that's on the screen.
import random
import ../rules/chart
import ../rules/rule { Rule }
import ../rules/trial { Trial }

const feed_beat = 1200ms
const rules: List<Rule> = [:spike(3), :run(8), :climb(6)]

pub var number = 1
pub var current = new_trial()
pub var is_feeding = false

fn new_trial() -> Trial {
  var rng = random.new(Random.bytes(8).load_le64(0))
  Trial(chart.deal(rules, :signal(:run(8), :bold), edit rng))
}

pub fn show_next() {
  @current.show_next()
  if @current.is_all_shown() { pause_feed() }
}

pub fn toggle_feed() { @is_feeding = not @is_feeding }
pub fn pause_feed() { @is_feeding = false }

// The feed waits a whole beat after any point, including one that was asked for by hand.
task feed {
  run while @is_feeding
  restart on @current.shown_count

  await sleep(feed_beat)
  if Window.is_visible() { show_next() } else { pause_feed() }
}

pub fn stop() {
  pause_feed()
  @current.stop()
}

pub fn resume() { @current.resume() }
pub fn set_picked(from: Int, to: Int, is_picked: Bool) { @current.set_picked(from, to, is_picked) }

pub fn submit() { _ = @current.submit() }
