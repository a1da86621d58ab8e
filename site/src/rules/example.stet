// A few points that show what a rule means.
import random
import ./dealer
import ./rule { Reading, Rule, tenths }
import ./signals

const fewest_points = 9

pub data Example { points: List<Reading>, fitting: List<Size> }

// The same rule always gives the same example, which goes upward and ends as its signal is
// complete.
pub fn example_of(rule: Rule) -> Example {
  var rng = random.new(7)
  dealt = dealer.deal([rule], :signal(rule, :bold), edit rng)
  :signal(signal, _) = dealt.design else panic("a rule by itself can always be planted")
  start = max(0, signal.end - max(fewest_points, rule.span() + 1))
  Example {
    points: dealt.points[start..signal.end].map(point => signal.way.signed(point)),
    fitting: signal.fitting(dealt.points).map(point => point - start),
  }
}

test "an example meets its rule at its last point, with just the points that it marks" (
  rule: Rule,
) {
  example = example_of(rule)
  signal = signals.first_signal([rule], tenths, example.points) else panic("there's no signal")
  expect signal.end == example.points.size and signal.fitting(example.points) == example.fitting
  expect example.fitting.size == rule.needed()
}
