// A chain is points next to each other that are a rule's pattern by themselves, however few they
// are. A spike and a cluster aren't patterns of points in a row, so they have none.
import ./meaning { is_picked, is_unbroken }
import ./rule { Reading, Rule, Sigma, Way }
import ./signals { Stretch }

pub data Chain { rule: Rule, sigma: Sigma, way: Way, start: Size, end: Size } where start < end

pub fn Chain.size(self) -> Size { @end - @start }

// Whether these points are the chain's pattern, going its way.
fn Chain.fits_all(self, points: [Reading]) -> Bool {
  claim never panics
  claim terminates

  every at in 0..points.size { @rule.margin(@way, @sigma, points, at) > 0 }
}

pub spec fn Chain.is_in(self, shown: [Reading]) -> Bool {
  @rule is not :spike(_) | :cluster(_) and @end <= shown.size and @fits_all(shown[@start..@end])
}

// The chain from `start` up to `end`, if those points are all picked and make one.
pub fn picked_chain(
  rule: Rule,
  sigma: Sigma,
  shown: [Reading],
  picks: [Size],
  start: Size,
  end: Size,
) -> Chain? {
  require start + 3 <= end <= shown.size
  claim never panics
  claim terminates
  claim (result is not none) == is_picked_chain(rule, sigma, shown, picks, start, end)
  claim if result is some(chain) {
    chain == Chain { rule, sigma, way: chain.way, start, end } and chain.is_in(shown)
  }

  if rule is :spike(_) | :cluster(_) { return none }
  for point in start..end {
    if not picks.has(point) { return none }
  }

  for way in Way.all {
    chain = Chain { rule, sigma, way, start, end }
    if chain.fits_all(shown[start..end]) { return chain }
  }

  none
}

pub spec fn is_picked_chain(
  rule: Rule,
  sigma: Sigma,
  shown: [Reading],
  picks: [Size],
  start: Size,
  end: Size,
) -> Bool {
  every point in start..end { is_picked(picks, point) }
    and is_unbroken(rule, sigma, shown[start..end])
}

// The chains among the picks, each as long as the picks allow. They have three points or more,
// since any two would be a climb.
pub fn picked_chains(rule: Rule, sigma: Sigma, shown: [Reading], picks: [Size]) -> List<Chain> {
  claim never panics
  claim terminates
  claim every chain in result {
    chain.rule == rule and chain.sigma == sigma and chain.is_picked_in(shown, picks)
  }

  claim every start in 0..shown.size {
    every end in start + 3..=shown.size {
      if is_picked_chain(rule, sigma, shown, picks, start, end)
          and not is_picked(picks, start - 1) {
        any chain in result { chain.start == start and chain.end >= end }
      }
    }
  }

  var found = List<Chain>()
  for start in 0..shown.size - 2 {
    invariant every chain in found { chain.start < start }

    if found.last() is some(last) and start + 3 <= last.end { continue }
    found.push(longest_from(start, rule, sigma, shown, picks) else continue)
  }

  found
}

fn longest_from(start: Size, rule: Rule, sigma: Sigma, shown: [Reading], picks: [Size]) -> Chain? {
  require start + 3 <= shown.size
  claim never panics
  claim terminates
  claim if result is some(chain) {
    chain.rule == rule
      and chain.sigma == sigma
      and chain.start == start
      and chain.is_picked_in(shown, picks)
  }

  claim every end in start + 3..=shown.size {
    if is_picked_chain(rule, sigma, shown, picks, start, end) {
      result is some(chain) and chain.end >= end
    }
  }

  first = try picked_chain(rule, sigma, shown, picks, start, start + 3)
  var end = first.end
  while end < shown.size and picks.has(end) and first.fits_all(shown[start..end + 1]) { end += 1 }
  Chain { ..first, end }
}

pub spec fn Chain.is_picked_in(self, shown: [Reading], picks: [Size]) -> Bool {
  @size() >= 3 and @is_in(shown) and every point in @start..@end { is_picked(picks, point) }
}

// The chain, with the points on either side that carry it on.
pub fn Chain.grown(self, shown: [Reading]) -> Chain {
  require @end <= shown.size
  claim result == Chain { ..self, start: result.start, end: result.end }
  claim result.start <= @start and @end <= result.end <= shown.size
  claim if @is_in(shown) { result.is_in(shown) }
  claim result.start == 0 or not @fits_all(shown[result.start - 1..@end])

  var start = @start, end = @end
  while start > 0 and @fits_all(shown[start - 1..end]) { start -= 1 }
  while end < shown.size and @fits_all(shown[start..end + 1]) { end += 1 }
  Chain { ..self, start, end }
}

// What the rule looks at once the point after the chain has been shown. If there's no such point
// yet, it ends with the chain.
pub fn Chain.stretch(self, shown: [Reading]) -> Stretch {
  Stretch { rule: @rule, sigma: @sigma, way: @way, end: min(@end + 1, shown.size) }
}
