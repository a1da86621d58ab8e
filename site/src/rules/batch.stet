// Up to 25 of a sheet's measurements. It has all that a chart needs, so it outlasts its sheet.
import ./figure { Figure, Scale }
import ./rule { Reading, Sigma, tenths }
import ./sketch { chart_length }

// Batches are numbered from 1.
pub data Batch {
  sheet_id: Int,
  sheet_name: Text,
  number: Int,
  unit: Text,
  scale: Scale,
  figures: List<Figure>,
} where 1 <= figures.size <= chart_length

pub fn Batch.readings(self) -> List<Reading> { @figures.map(figure => @scale.reading(figure)) }

// The sigma of a chart, which is made up if it has no batch.
pub fn sigma_of(batch: Batch?) -> Sigma { batch?.scale.sigma() else tenths }

// Whether a sheet with this scale and these figures has the batch's center line and limit, and its
// figures in a row. They needn't be that batch any longer, since an edit can move them or cut the
// sheet again.
pub fn Batch.is_among(self, scale: Scale, figures: [Figure]) -> Bool {
  claim result
    == (scale.center.units == @scale.center.units
      and scale.limit.units == @scale.limit.units
      and any start in 0..=figures.size - @figures.size {
        every at, figure in @figures { figures[start + at].units == figure.units }
      })

  if scale.center.units != @scale.center.units { return false }
  if scale.limit.units != @scale.limit.units { return false }
  wanted = @figures.map(figure => figure.units)
  for start in 0..=figures.size - wanted.size {
    if figures[start..start + wanted.size].map(figure => figure.units) == wanted { return true }
  }

  false
}

// A sheet's present name and unit.
pub data Label { sheet_name: Text, unit: Text }

// With no label, the batch keeps the name and unit that it has.
pub fn Batch.relabel(edit self, label: Label?) {
  claim self == (old self).labeled(label)

  if label is some(given) { (@sheet_name, @unit) = (given.sheet_name, given.unit) }
}

pub spec fn Batch.labeled(self, label: Label?) -> Batch {
  given = label else return self
  Batch { ..self, sheet_name: given.sheet_name, unit: given.unit }
}
