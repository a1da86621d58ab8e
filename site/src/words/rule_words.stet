// How the page names rules, and describes what the points in a stretch did.
import ../rules/account { Account }
import ../rules/batch { Batch }
import ../rules/rule { Reading, Rule, Way, kind_of }
import ../rules/rulebook { Refusal, most_rules }
import ../rules/signals { Stretch }
import ../rules/station { in_sigmas }
import ../rules/ties { line_under }
import ./sheet_words { measurement }

pub fn title(rule: Rule) -> Text { kind_of(rule).title }

pub fn signal_title(signal: Stretch) -> Text {
  if signal.rule is :climb(_) and signal.way == :down { "Steady fall" } else { title(signal.rule) }
}

pub fn definition(rule: Rule) -> Text {
  match rule {
    :spike(sigmas) => "1 point beyond {sigmas}σ"
    :run(length) => "{length} in a row on one side of the center line"
    :climb(length) => "{length} in a row, all rising or all falling"
    :cluster(cluster) =>
      "{cluster.needed} of {cluster.among} in a row beyond {cluster.sigmas}σ, on the same side"
    :zigzag(length) => "{length} in a row, going up and down in turn"
    :hugging(length) => "{length} in a row within 1σ of the center line"
    :straddle(length) => "{length} in a row beyond 1σ, on either side"
  }
}

pub fn refusal_text(refusal: Refusal) -> Text {
  match refusal {
    :already_listed => "That rule is already on the list."
    :full => "The list holds {most_rules} rules at most. Remove one to make room."
    :last_active => "At least one rule has to stay on."
    :rule_gone => "This rule has been changed or removed since you opened this form."
  }
}

pub fn about_percent(percent: Int) -> Text {
  if percent == 0 { "under 1%" } else { "about {percent}%" }
}

// Positions as people count them, such as "point 3", "points 3 to 9" or "points 3, 5 and 6".
pub fn name_points(positions: [Size]) -> Text {
  numbers = positions.map(position => position + 1)
  match numbers {
    [] => "no points"
    [only] => "point {only}"
    [first, _, .., last] if last - first == numbers.size - 1 => "points {first} to {last}"
    [.., last] =>
      "points {numbers[..numbers.size - 1].map(number => "{number}").join(", ")} and {last}"
  }
}

// What made a signal, such as "points 3 to 10 were all above the center line".
pub fn what_happened(signal: Stretch, points: [Reading]) -> Text {
  subject = name_points(signal.fitting(points))
  is_up = signal.way == :up
  match signal.rule {
    :spike(sigmas) => "{subject} was {beyond(signal.way, sigmas)}"
    :run(_) => "{subject} were all {if is_up { "above" } else { "below" }} the center line"
    :climb(_) => "{subject} {if is_up { "rose" } else { "fell" }} at every step"
    :cluster(cluster) => "{subject} were {beyond(signal.way, cluster.sigmas)}"
    :zigzag(_) => "{subject} went up and down in turn"
    :hugging(_) => "{subject} were all within 1σ"
    :straddle(_) => "{subject} were all beyond 1σ"
  }
}

// Why a stretch isn't a signal, such as "in points 3 to 10, the pattern breaks at point 7". A
// batch's point is given by its figure, since tenths of σ would round it.
pub fn shortfall(account: Account, points: [Reading], batch: Batch?) -> Text {
  (stretch, fitting, breaking) = (account.stretch, account.fitting, account.breaking)
  if account.is_too_short { return lack_of_length(stretch.rule, fitting) }

  all = name_points((fitting + breaking).sorted())
  match stretch.rule {
    :spike(sigmas) => {
      at = stretch.start()
      figure = if batch is some(own) { measurement(own, at) } else { in_sigmas(points[at]) }
      "{all}, at {figure}, isn't beyond {sigmas}σ"
    }
    :cluster(cluster) => {
      these = if fitting.is_empty() { "nothing" } else { "only {name_points(fitting)}" }
      verb = if fitting.size > 1 { "are" } else { "is" }
      "in {all}, {these} {verb} {beyond(stretch.way, cluster.sigmas)}"
    }
    else => "in {all}, the pattern breaks at {name_points(breaking)}"
  }
}

// Why an unbroken pattern isn't a signal, such as "points 2 to 8 are 7 in a row and the rule needs
// 8".
fn lack_of_length(rule: Rule, in_a_row: [Size]) -> Text {
  verb = if in_a_row.size > 1 { "are" } else { "is" }
  "{name_points(in_a_row)} {verb} {in_a_row.size} in a row and the rule needs {rule.needed()}"
}

// Says that these points are on the pattern's line, or level, such as "Point 8 is on the center
// line, so it's on neither side."
pub fn tie_text(pattern: Stretch, tied: [Size]) -> Text? {
  first = try tied.first()
  is_one = tied.size == 1
  these = "P{name_points(tied)[1..]} {if is_one { "is" } else { "are" }}"
  match pattern.rule {
    :climb(_) | :zigzag(_) => {
      before = if is_one { "point {first}" } else { "the point before" }
      "{these} level with {before}, which is neither up nor down."
    }
    :run(_) => "{these} on the center line, which is on neither side."
    :spike(sigmas) => "{these} on {line_title(pattern.way.signed(sigmas))}, and not beyond it."
    :cluster(cluster) =>
      "{these} on {line_title(pattern.way.signed(cluster.sigmas))}, and not beyond it."
    :hugging(_) => "{these} on a 1σ line, and not within it."
    :straddle(_) => "{these} on a 1σ line, and not beyond it."
  }
}

// A batch's point, such as "Point 4: 24.995 mm, between CL and −1σ, down from point 3".
pub fn point_text(batch: Batch, at: Size) -> Text {
  (points, sigma) = (batch.readings(), batch.scale.sigma())
  (inner, side) = (points[at].abs() / sigma, if points[at] > 0 { 1 } else { -1 })
  zone = if line_under(points[at], sigma) is some(line) {
    "on {line_title(line)}"
  } else if inner >= 3 {
    "beyond {line_name(side * 3)}"
  } else {
    "between {line_name(side * inner)} and {line_name(side * (inner + 1))}"
  }

  text = "Point {at + 1}: {measurement(batch, at)}, {zone}"
  if at == 0 { return text }
  step = points[at] - points[at - 1]
  "{text}, {if step > 0 { "up from" } else if step < 0 { "down from" } else { "level with" }} point {at}"
}

pub fn line_name(sigmas: Int) -> Text {
  if sigmas == 0 { "CL" } else if sigmas > 0 { "+{sigmas}σ" } else { "−{-sigmas}σ" }
}

table line_title(sigmas: Int) -> Text {
  3    => "the upper limit"
  0    => "the center line"
  -3   => "the lower limit"
  else => "the {line_name(sigmas)} line"
}

fn beyond(way: Way, sigmas: Int) -> Text {
  if way == :up { "above +{sigmas}σ" } else { "below −{sigmas}σ" }
}
