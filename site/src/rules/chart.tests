import random { Rng }
import ./rule { Cluster }

// A chart that begins with these points, as if their first signal had been planted. The rest of its
// points meet none of the presets' rules.
pub fn starting_with(rules: [Rule], start: [Reading]) -> Chart {
  filler: [Reading] = [-13, -4, 14, 6]
  points = start + List.filled_by(chart_length - start.size, at => filler[at % 4])
  first = signals.first_signal(rules, tenths, points)
    else return Chart { rules, points, design: :scatter }
  Chart { rules, points, design: :signal(first, form.form_of(first, points)) }
}

// A list of up to 12 rules, of any kinds and sizes.
pub fn drawn_list(edit rng: Rng) -> List<Rule> {
  var rules = List<Rule>()
  for _ in 0..rng.between(1, 12) {
    (length, among) = (rng.between(5, 16), rng.between(3, 7))
    choices: [Rule] = [
      :spike(rng.between(2, 3)),
      :cluster(Cluster { needed: rng.between(2, among), among, sigmas: rng.between(1, 2) }),
      :run(length),
      :climb(length),
      :zigzag(length),
      :hugging(length),
      :straddle(length),
    ]
    rule = choices[rng.below(choices.size)]
    if not rules.has(rule) { rules.push(rule) }
  }

  rules
}
