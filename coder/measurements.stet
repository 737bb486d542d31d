// The measured table, rearranged around the mirror direction, and how far a material is from it.

import parallel
import ./angles { Direction, Position, position_of }
import ./material { Material, Rgb, each_value }

// One entry of the table. Its reflectance is none if those angles weren't measured.
pub data Row { light: Direction, view: Direction, reflectance: Rgb? }

// About the largest value that a rounded term can stand for.
const max_reflectance: F32 = 1e28

// Each case has the index of the row.
pub type BadRow = below_surface(Size) | bad_reflectance(Size)

BadRow is Shown {
  fn text(self) -> Text {
    match self {
      :below_surface(row) => "row {row} was measured from below the surface"
      :bad_reflectance(row) => "row {row} has a reflectance that isn't from 0 to {max_reflectance}"
    }
  }
}

// Errors are relative to a measurement plus this, so that noise in the dark can't dominate them.
pub type NoiseFloor = F32 where 0.0 < it <= F32.max_value()

pub data Point { position: Position, reflectance: Rgb }

// Checks the measured rows. The others may have any directions.
pub fn validate(rows: [Row]) fails BadRow {
  for index, row in rows {
    reflectance = row.reflectance else continue
    if row.light.is_below_surface() or row.view.is_below_surface() { fail :below_surface(index) }
    if not reflectance.all(value => 0.0 <= value <= max_reflectance) {
      fail :bad_reflectance(index)
    }
  }
}

// Returns a point for each measured row. The fit sees nothing else of the table.
pub fn rearrange(rows: [Row]) -> List<Point> { rows.filter_map(point_of) }

pub fn point_of(row: Row) -> Point? {
  Point { reflectance: try row.reflectance, position: position_of(row.light, row.view) }
}

// What the squared difference from a measurement is multiplied by.
pub inline fn weight_of(measured: F64, noise_floor: NoiseFloor) -> F64 {
  size = measured + F64(noise_floor)
  1.0 / (size * size)
}

const batch_size = 16_384

// Returns the root mean square of the relative errors, as a renderer's lookups would have them.
pub fn error_of(material: Material, points: [Point], noise_floor: NoiseFloor) -> F64 {
  batches = points.chunks(batch_size).list()
  squares = parallel.map(batches, batch => squared_error(material, batch, noise_floor)).sum()
  (squares / (3.0 * F64(points.size))).sqrt()
}

simd fn squared_error(material: Material, points: [Point], noise_floor: NoiseFloor) -> F64 {
  var squares = [0.0; 3]
  each_value(
    material,
    points.size,
    i => points[i].position,
    (i, decoded) => {
      for channel in 0..3 {
        measured = points[i].reflectance[channel]
        miss = F64(decoded[channel]) - F64(measured)
        squares[channel] += weight_of(measured, noise_floor) * miss * miss
      }
    },
  )

  squares.sum()
}
