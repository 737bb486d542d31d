// The measured table, rearranged around the mirror direction, and how far a material is from it.

import math
import parallel
import ./angles { Direction, Position, position_of }
import ./material { Material, Rgb, each_value }

// One entry of the table. Its reflectance is none if those angles weren't measured.
pub data Row { light: Direction, view: Direction, reflectance: Rgb? }

// About the largest value that a rounded term can stand for.
const max_reflectance: F32 = 1e28

// Each case has the index of the row.
pub type BadRow = below_surface(Size) | bad_reflectance(Size)

BadRow is Shown {
  fn text(self) -> Text {
    match self {
      :below_surface(row) => "row {row} was measured from below the surface"
      :bad_reflectance(row) => "row {row} has a reflectance that isn't from 0 to {max_reflectance}"
    }
  }
}

// This is added to both values before they're compared, so that noise in the dark can't dominate.
pub type NoiseFloor = F32 where 0.0 < it <= F32.max_value()

pub data Point { position: Position, reflectance: Rgb }

// Checks the measured rows. The others may have any directions.
pub fn validate(rows: [Row]) fails BadRow {
  for index, row in rows {
    reflectance = row.reflectance else continue
    if row.light.is_below_surface() or row.view.is_below_surface() { fail :below_surface(index) }
    if not reflectance.all(value => 0.0 <= value <= max_reflectance) {
      fail :bad_reflectance(index)
    }
  }
}

// Returns a point for each measured row. The fit sees nothing else of the table.
pub fn rearrange(rows: [Row]) -> List<Point> { rows.filter_map(point_of) }

pub fn point_of(row: Row) -> Point? {
  Point { reflectance: try row.reflectance, position: position_of(row.light, row.view) }
}

// A table is gray if each of its points is.
pub fn is_gray(points: [Point]) -> Bool {
  points.all(point => point.reflectance[0] == point.reflectance[1] == point.reflectance[2])
}

// The size of ln((decoded + noise_floor) / (measured + noise_floor)). Written this way, it keeps
// its digits when the values are far below the floor, and when either is far below the other.
pub inline fn miss_of(decoded: F64, measured: F64, noise_floor: NoiseFloor) -> F64 {
  darker = if decoded < measured { decoded } else { measured }
  ((decoded - measured).abs() / (darker + F64(noise_floor))).log1p()
}

// Stands in for a squared miss, as this function of the decoded value x:
// weight * x * x - 2 * target * x + constant.
pub data Parabola { weight: F64, target: F64, constant: F64 }

// Returns a parabola that has the squared miss's height and slope at the fitted value.
pub inline fn parabola_at(fitted: F64, measured: F64, noise_floor: NoiseFloor) -> Parabola {
  size = fitted + F64(noise_floor)
  miss = miss_of(fitted, measured, noise_floor)
  rise = if fitted > measured { -miss } else { miss }

  // The logarithm's tangent leads toward the measurement. From above, it would lead past it, and
  // often below 0, so then the parabola is narrowed to have its lowest point at the measurement.
  narrowing = if rise < -1e-6 { miss * size / (fitted - measured) } else { 1.0 }
  scale = 1.0 / size
  (weight, pull) = (narrowing * scale * scale, rise * scale)
  target = weight * fitted + pull
  Parabola { weight, target, constant: miss * miss + (target + pull) * fitted }
}

const batch_size = 16_384

// Returns the root mean square of the misses, as a renderer's lookups would have them.
pub fn error_of(material: Material, points: [Point], noise_floor: NoiseFloor) -> F64 {
  batches = points.chunks(batch_size).list()
  squares = parallel.map(batches, batch => squared_error(material, batch, noise_floor)).sum()
  (squares / (3.0 * F64(points.size))).sqrt()
}

// The logarithms are taken in a loop of their own, which runs in vector lanes.
simd fn squared_error(material: Material, points: [Point], noise_floor: NoiseFloor) -> F64 {
  var pairs = List.filled(3 * points.size, (F32(0), F32(0)))
  each_value(
    material,
    points.size,
    i => points[i].position,
    (i, decoded) => {
      for c in 0..3 { pairs[3 * i + c] = (decoded[c], points[i].reflectance[c]) }
    },
  )

  math.sum_of(pairs, ((decoded, measured)) => miss_of(decoded, measured, noise_floor).powi(2))
}

// Returns the sum of the squared misses of the matte color that comes closest to all the points.
pub fn variation_of(points: [Point], noise_floor: NoiseFloor) -> F64 {
  parallel.filled_by(3, channel => variation_in(channel, points, noise_floor)).sum()
}

simd fn variation_in(channel: Int, points: [Point], noise_floor: NoiseFloor) -> F64 {
  var logs = points.map(point => F64(point.reflectance[channel]))
  for edit log in logs { log = (log / F64(noise_floor)).log1p() }
  mean = logs.sum() / F64(logs.size)
  math.sum_of(logs, log => (log - mean).powi(2))
}
