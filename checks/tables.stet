// Directions and made-up tables, for the checks and the tests.

import luster { Direction, Material, NoiseFloor, Rgb, Row }
import random

// A direction, in degrees.
pub fn at(zenith: F64, azimuth: F64) -> Direction { Direction.from_degrees(zenith, azimuth) }

// The light is at the azimuth `spin`, and the viewer goes half way around from there.
pub data Grid { step: F64, last: F64, spin: F64 = 0.0 }

pub fn Grid.rows(self, measure: fn(Direction, Direction) -> Rgb) -> List<Row> {
  var rows = List<Row>()
  for light_zenith in @steps_to(@last) {
    for view_zenith in @steps_to(@last) {
      for azimuth in @steps_to(180.0) {
        (light, view) = (at(light_zenith, @spin), at(view_zenith, @spin + azimuth))
        rows.push(Row { light, view, reflectance: measure(light, view) })
      }
    }
  }

  rows
}

// Both ends are included, so the last step may be short.
pub fn Grid.steps_to(self, end: F64) -> List<F64> {
  count = (end / @step - 1e-9).ceil().to_int() else panic("a step is positive")
  List.filled_by(count + 1, i => min(F64(i) * @step, end))
}

pub fn from_one_viewpoint(color: Rgb) -> List<Row> {
  List.filled_by(86, z => Row { light: at(F64(z), 0.0), view: at(0.0, 0.0), reflectance: color })
}

// Each value is off by its own factor, of up to the share `noise`.
pub fn with_noise(rows: [Row], noise: F64, seed: Int) -> List<Row> {
  var rng = random.new(seed), noisy = copy rows
  for edit row in noisy {
    edit color = row.reflectance else continue
    for edit value in color { value *= F32(1.0 + noise * (2.0 * rng.float() - 1.0)) }
  }

  noisy
}

pub fn coded(rows: [Row], budget: Int = 1024, floor: NoiseFloor = 0.01) -> Material {
  luster.decode(luster.encode(rows, budget, floor).bytes)
}

pub fn scaled(row: Row, share: F32) -> Row {
  Row { ..row, reflectance: row.reflectance.map(c => [share * c[0], share * c[1], share * c[2]]) }
}
