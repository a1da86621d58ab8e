// How often rules are met when nothing is wrong, which is the price of listing them.
import random
import ./rule { Rule, tenths }
import ./signals
import ./sketch

const sample_size = 1000

// Out of a hundred charts of ordinary scatter, about how many meet at least one of these rules.
// The same charts are tried each time, so adding a rule never lowers the figure.
pub fn chance_of_signal(rules: [Rule]) -> Int {
  var rng = random.new(1), hits = 0
  for _ in 0..sample_size {
    if signals.first_signal(rules, tenths, sketch.scatter(edit rng)) is not none { hits += 1 }
  }

  (100 * hits + sample_size / 2) / sample_size
}

// A reading beyond 2σ is at least 2.05σ before it's rounded, and one in 22 legible points is. So
// 1 - (21/22)^25, or 69%, of charts have one. For 3σ it's one point in 395, and 6% of charts.
test "the estimates are near the odds that can be worked out" {
  expect 65 <= chance_of_signal([:spike(2)]) <= 73
  expect 4 <= chance_of_signal([:spike(3)]) <= 8
}
