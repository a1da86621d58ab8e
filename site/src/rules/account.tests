import random
import ../helpers/answers { from_to, stopped }
import ../helpers/samples { drawn_batch, drawn_list }
import ./chart { Chart }
import ./rule { Rule, Sigma }

// Whether these points are the rule's pattern by themselves. It's written apart from the rules.
fn is_pattern(rule: Rule, sigma: Sigma, points: [Reading]) -> Bool {
  steps = List.filled_by(points.size - 1, at => (points[at + 1] - points[at]).clamp(-1, 1))
  match rule {
    :spike(_) | :cluster(_) => false
    :run(_) => points.all(point => point > 0) or points.all(point => point < 0)
    :climb(_) => steps.sum().abs() == steps.size
    :zigzag(_) =>
      List.filled_by(steps.size - 1, at => steps[at] * steps[at + 1]).all(turn => turn < 0)
    :hugging(_) => points.all(point => point.abs() < sigma)
    :straddle(_) => points.all(point => point.abs() > sigma)
  }
}

test "on drawn lists and batches, unbroken picks never break, with or without a stray beside them" {
  set_time_limit(2m)
  var rng = random.new(1), tried = Map<rule.Kind, Int>()
  for _ in 0..20_000 {
    dealt = Chart.of_batch(drawn_list(edit rng), drawn_batch(30, 1, edit rng))
    if dealt.points.size < 3 { continue }
    count = rng.between(3, dealt.points.size)
    end = max(3, count - rng.below(3))
    start = max(0, end - rng.between(3, 6))
    stray: Size = rng.below(count)
    is_plain = rng.chance(0.5)
    picks = from_to(start, end) + if is_plain { [] } else { [stray] }
    review = stopped(dealt, count, picks)
    if review.verdict is not :false_alarm { continue }

    nearest = review.subject else panic("nothing was nearest")
    (named, shown, sigma) = (nearest.rule, review.shown, dealt.sigma())
    if not is_pattern(named, sigma, shown[start..end]) { continue }

    // A stray just before a zigzag is a break in the selection itself, and shows a point later.
    if named is :zigzag(_) and start > 0 and picks.has(start - 1) { continue }

    tried.get_or_insert(rule.kind_of(named), 0) += 1
    account = Account.of_false_alarm(nearest, shown, review.picks)
    expect not account.breaking.any(point => start < point < end)
    if is_plain and end == count {
      first = from_to(0, end).first_where(from => is_pattern(named, sigma, shown[from..end]))
      expect account.is_too_short and account.fitting == from_to(first else panic("no start"), end)
    }
  }

  expect tried.size == 5 and tried.all((_, times) => times >= 20)
}
