// Points that are exactly on a line, and steps that are exactly level. Only a batch has them.
import ./rule { Reading, Sigma }
import ./signals { Stretch }

// The line that a reading is on, in standard deviations from the center.
pub fn line_under(reading: Reading, sigma: Sigma) -> Int? {
  claim every line in -3..=3 { (result == line) == (reading == line * sigma) }

  [-3, -2, -1, 0, 1, 2, 3].first_where(line => reading == line * sigma)
}

// The points from `start` up to `end` that fail this pattern only by being on its line, or level
// with the point before.
pub fn ties(pattern: Stretch, points: [Reading], start: Size, end: Size) -> List<Size> {
  require start <= end <= points.size

  window = points[start..end]
  var found = List<Size>()
  for at in 0..window.size {
    is_tie = if pattern.rule.goes_by_steps() {
      at > 0 and window[at] == window[at - 1]
    } else {
      pattern.rule.margin(pattern.way, pattern.sigma, window, at) == 0
    }

    if is_tie { found.push(start + at) }
  }

  found
}
