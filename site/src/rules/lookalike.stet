// Works out what someone who raised a false alarm thought they had seen.
import ./form { whisker }
import ./rule { Reading, Rule }
import ./signals { Stretch }

// The stretch that's most like the picked points. Of equals, it's the latest one.
pub fn lookalike(rules: [Rule], shown: [Reading], picks: [Size]) -> Stretch? {
  claim (result is none) == (rules.is_empty() or shown.is_empty())
  claim if result is some(nearest) { rules.has(nearest.rule) and nearest.end <= shown.size }

  signals.all_stretches(rules, shown.size).max_by(stretch => {
    (likeness(stretch, shown, picks), stretch.fitting(shown).size, stretch.end)
  })
}

// From 0 to 1000, how much the picks overlap with the points that the rule needs. A pick that
// misses by a whisker counts for three quarters, so that one just inside a limit suggests a spike.
fn likeness(stretch: Stretch, shown: [Reading], picks: [Size]) -> Int {
  var quarters = 0
  for at, margin in stretch.margins(shown) {
    if not picks.has(stretch.start() + at) { continue }
    quarters += if margin > 0 { 4 } else if margin >= -whisker { 3 } else { 0 }
  }

  shared = min(quarters, 4 * stretch.rule.needed())
  1000 * shared / (4 * (stretch.rule.needed() + picks.size) - shared)
}

// The positions of a lookalike's latest points, if they're a pattern that only lacks length. It's
// none if the pattern does break, either at the latest point or partway through the picks.
pub fn too_short(nearest: Stretch, shown: [Reading], picks: [Size]) -> List<Size>? {
  if nearest.rule is :spike(_) | :cluster(_) or nearest.end != shown.size { return none }

  var start = nearest.start()
  if nearest.breaking(shown).last() is some(misfit) {
    if misfit == shown.size - 1 { return none }

    // A climb starts again from the point that broke it, and a zigzag from the step that did.
    start = match nearest.rule {
      :climb(_) => misfit
      :zigzag(_) => misfit - 1
      else => misfit + 1
    }
  }

  // The point just before the start is the odd one out, so picking it too changes nothing.
  if nearest.fitting(shown).any(point => point < start - 1 and picks.has(point)) { return none }
  List.filled_by(shown.size - start, at => Size(start + at))
}
