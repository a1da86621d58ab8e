// A sheet's figures. They're whole numbers of their smallest digit, so nothing is ever rounded.
import unicode
import ./rule { Reading, Sigma }

pub const most_whole_digits = 6
pub const most_decimals = 4

// `units` is in ten-thousandths. `decimals` is how many were typed, so that 25.10 isn't shown as
// 25.1, and no figure's look depends on another's.
pub data Figure { units: Units, decimals: Decimals }
pub type Units = Int where -10_000_000_000 < it < 10_000_000_000
pub type Decimals = Int where 0 <= it <= most_decimals

// Reads an optional sign, and then digits that may have a decimal point among them.
pub fn Figure.read(typed: Str) -> Figure? {
  claim never panics

  text = unicode.trim(typed)
  after_minus = text.strip_prefix("-") else text.strip_prefix("−")
  (whole, rest) = (after_minus else text.strip_prefix("+") else text).cut('.')
  fraction = rest else ""
  if whole.size > most_whole_digits or fraction.size > most_decimals { return none }
  if whole.is_empty() and fraction.is_empty() { return none }

  digits = try "{whole}{fraction.pad_end(most_decimals, fill: '0')}".bytes.parse_digits(10)
  units = try Units.of(if after_minus is none { digits } else { -digits })
  Figure { units, decimals: fraction.size }
}

pub fn Figure.text(self) -> Text { written(@units, most_decimals, @decimals) }

// A number whose last `places` digits come after the decimal point. Zeros at the end are left out,
// but only down to `decimals`.
fn written(number: Int, places: Int, decimals: Int) -> Text {
  one = 10.pow(places)
  var fraction = (number.abs() % one).zero_pad(places)
  while fraction.size > decimals and fraction.ends_with("0") {
    fraction.truncate(fraction.size - 1)
  }

  whole = "{if number < 0 { "−" } else { "" }}{number.abs() / one}"
  if fraction.is_empty() { whole } else { "{whole}.{fraction}" }
}

// The center line and the upper limit.
pub data Scale { center: Figure, limit: Figure } where center.units < limit.units

// A standard deviation is a third of the way to the limit. So readings are in thirds of a figure's
// units, which makes both of these whole.
pub fn Scale.sigma(self) -> Sigma { @limit.units - @center.units }
pub fn Scale.reading(self, figure: Figure) -> Reading { 3 * (figure.units - @center.units) }

// Every comparison that a rule makes of readings is that of the figures themselves.
pub proof fn readings_are_exact(scale: Scale, figure: Figure, other: Figure) {
  spec (center, limit) = (scale.center.units, scale.limit.units)
  spec (reading, sigma) = (scale.reading(figure), scale.sigma())
  claim (reading < scale.reading(other)) == (figure.units < other.units)
  claim (reading > 0) == (figure.units > center) and (reading < 0) == (figure.units < center)
  claim (reading > 3 * sigma) == (figure.units > limit)
  claim (reading < -3 * sigma) == (figure.units < center - (limit - center))

  // A line is `line` thirds of the way from the center line to the limit.
  claim every line in -3..=3 {
    spec tripled = (3 - line) * center + line * limit
    (reading > line * sigma) == (3 * figure.units > tripled)
      and (reading < line * sigma) == (3 * figure.units < tripled)
  }
}

// The figure of the line that's this many standard deviations from the center. One that never ends
// gets a digit more than can be typed, so that it's not taken for a figure that's beside it.
pub fn Scale.line_text(self, sigmas: Int) -> Text {
  thirds = 3 * @center.units + sigmas * @sigma()
  if thirds % 3 == 0 {
    written(thirds / 3, most_decimals, max(@center.decimals, @limit.decimals))
  } else {
    "≈{written((10 * thirds + 1).floor_div(3), most_decimals + 1, 0)}"
  }
}
