// Up to 25 of a sheet's measurements. It has all that a chart needs, so it outlasts its sheet.
import ./figure { Figure, Scale }
import ./rule { Reading, Sigma, tenths }
import ./sketch { chart_length }

// Batches are numbered from 1.
pub data Batch {
  sheet_id: Int,
  sheet_name: Text,
  number: Int,
  unit: Text,
  scale: Scale,
  figures: List<Figure>,
} where 1 <= figures.size <= chart_length

pub fn Batch.readings(self) -> List<Reading> { @figures.map(figure => @scale.reading(figure)) }

// The sigma of a chart, which is made up if it has no batch.
pub fn sigma_of(batch: Batch?) -> Sigma { batch?.scale.sigma() else tenths }
