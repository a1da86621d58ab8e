// The chart that's on the screen.
import random
import ../rules/chart
import ../rules/rule { Rule }
import ../rules/trial { Trial }

const rules: List<Rule> = [:spike(3), :run(8), :climb(6)]

pub var number = 1
pub var current = new_trial()

fn new_trial() -> Trial {
  var rng = random.new(Random.bytes(8).load_le64(0))
  Trial(chart.deal(rules, :signal(:run(8), :bold), edit rng))
}

pub fn show_next() { @current.show_next() }
