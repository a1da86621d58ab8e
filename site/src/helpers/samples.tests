// The rules, plans, charts and sheets that tests start from.
import random { Rng }
import ../rules/batch { Batch }
import ../rules/chart { Chart }
import ../rules/dealer
import ../rules/figure { Figure, Scale }
import ../rules/form { Form }
import ../rules/plan { Plan, Return }
import ../rules/rule { Cluster, Reading, Rule, tenths }
import ../rules/rulebook { Rulebook }
import ../rules/sheet { Sheet }
import ../rules/sheet_form { SheetForm }
import ../rules/signals
import ../rules/sketch { chart_length }

pub const starter: List<Rule> = Rulebook.of(:starter).active()
pub const two_of_three = Rule.cluster(Cluster { needed: 2, among: 3, sigmas: 2 })

// A list of up to 12 rules, of any kinds and sizes.
pub fn drawn_list(edit rng: Rng) -> List<Rule> {
  var rules = List<Rule>()
  for _ in 0..rng.between(1, 12) {
    (length, among) = (rng.between(5, 16), rng.between(3, 7))
    choices: [Rule] = [
      :spike(rng.between(2, 3)),
      :cluster(Cluster { needed: rng.between(2, among), among, sigmas: rng.between(1, 2) }),
      :run(length),
      :climb(length),
      :zigzag(length),
      :hugging(length),
      :straddle(length),
    ]
    rule = choices[rng.below(choices.size)]
    if not rules.has(rule) { rules.push(rule) }
  }

  rules
}

// The return of a signal that was missed on these made-up points.
pub fn return_of(rule: Rule, form: Form, points: [Reading]) -> Plan {
  :returning(Return { rule, form, origin: :made_up(points) })
}

// A return that has passed to this rule from another.
pub fn passed_to(rule: Rule, form: Form) -> Plan {
  :returning(Return { rule, form, origin: :other_rule })
}

pub const clear_run = return_of(:run(8), :clear, [-4, 6, 1, 3, 24, 7, 5, 1, 2])

// The chart that this seed deals.
pub fn seeded(rules: [Rule], plan: Plan, seed: Int) -> Chart {
  var rng = random.new(seed)
  dealer.deal(rules, plan, edit rng)
}

// A chart that begins with these points, as if their first signal had been planted. The rest of its
// points meet none of the presets' rules.
pub fn starting_with(rules: [Rule], start: [Reading]) -> Chart {
  filler: [Reading] = [-13, -4, 14, 6]
  points = start + List.filled_by(chart_length - start.size, at => filler[at % 4])
  first =
    signals.first_signal(rules, tenths, points) else return Chart.made_up(rules, points, :scatter)
  Chart.made_up(rules, points, :signal(first, form.form_of(first, points)))
}

pub fn figure_of(typed: Str) -> Figure { Figure.read(typed) else panic("{typed} is no figure") }

pub fn scale_of(center: Str, limit: Str) -> Scale {
  Scale { center: figure_of(center), limit: figure_of(limit) }
}

// This many rows, with 49 in the odd ones and 51 in the even ones.
pub fn in_turn(count: Int) -> Text {
  List.filled_by(count, at => if at % 2 == 0 { "49" } else { "51" }).join("\n")
}

// This has 49 in its odd rows and 51 in the even ones, except that rows 21 to 29 are all 51.
pub const fifty_three: Text =
  List.filled_by(53, at => if at % 2 == 1 or 20 <= at < 29 { "51" } else { "49" }).join(" ")

// A form whose measurements are written with spaces between them.
pub fn typed_sheet(center: Str, limit: Str, measurements: Str, name: Str = "Bore") -> SheetForm {
  SheetForm { name, unit: "mm", center, limit, rows: measurements.replace(" ", "\n") }
}

// A sheet's first batch. Its measurements are written with spaces between them.
pub fn first_batch(center: Str, limit: Str, measurements: Str, rules: [Rule] = starter) -> Chart {
  Chart.of_batch(rules, Sheet(1, typed_sheet(center, limit, measurements).contents()).batch(1))
}

// A batch from a gauge whose last digit is `digit` ten-thousandths, and which often repeats itself.
pub fn drawn_batch(spread: Int, digit: Int, edit rng: Rng) -> Batch {
  center = rng.between(-1_000_000, 1_000_000)
  (shift, width) = (rng.normal() / 4.0, 0.05 + rng.float() / 2.0)
  figures = List.filled_by(rng.between(1, 25), _ => {
    digits =
      ((shift + width * rng.normal()) * F64(spread)).round().to_int_clamped(-999_999, 999_999)
    Figure { units: center + digit * digits, decimals: 4 }
  })

  scale = Scale {
    center: Figure { units: center, decimals: 4 },
    limit: Figure { units: center + digit * spread, decimals: 4 },
  }

  Batch { sheet_id: 1, sheet_name: "Bore", number: 1, unit: "", scale, figures }
}
