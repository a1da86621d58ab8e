// A sheet of the circle's own measurements.
import json { Json }
import unicode
import ./batch { Batch }
import ./figure { Figure, Scale }
import ./member { Name }
import ./sketch { chart_length }

pub const fewest_measurements = 5
pub const most_measurements = 500
pub type Measurements = List<Figure> where fewest_measurements <= it.size <= most_measurements

// All that the circle gives. The unit may be empty.
pub data Contents { name: Name, unit: Text, scale: Scale, figures: Measurements }

// Whether every chart would be the same. It goes by value, so 25.1 may be retyped as 25.10.
pub fn Contents.measures_like(self, other: Contents) -> Bool {
  @scale.center.units == other.scale.center.units
    and @scale.limit.units == other.scale.limit.units
    and @figures.map(figure => figure.units) == other.figures.map(figure => figure.units)
}

pub type Sheet { pub readonly id: Int, pub readonly contents: Contents }

pub Sheet is Json

pub fn Sheet.new(id: Int, take contents: Contents) -> Sheet { Sheet { id, contents } }

pub fn Sheet.is_called(self, name: Str) -> Bool {
  unicode.name_key(@contents.name) == unicode.name_key(name)
}

pub fn Sheet.batch_count(self) -> Size { @contents.figures.size.ceil_div(chart_length) }

pub fn Sheet.batch(self, number: Int) -> Batch {
  require 1 <= number <= @batch_count()
  claim result.sheet_id == @id and result.number == number and result.scale == @contents.scale
  claim result.figures
    == @contents.figures[25 * (number - 1)..min(25 * number, @contents.figures.size)]

  rest = @contents.figures[(number - 1) * chart_length..]
  Batch {
    sheet_id: @id,
    sheet_name: @contents.name,
    number,
    unit: @contents.unit,
    scale: @contents.scale,
    figures: rest[..min(chart_length, rest.size)],
  }
}

pub fn Sheet.revise(edit self, take contents: Contents) {
  claim @id == old @id and @contents == contents

  @contents = contents
}
