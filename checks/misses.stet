// How far lookups are from a table, worked out plainly.

import luster { Direction, Rgb, Row }

// The logarithm of how far each measured value is missed. It's negative where that's too dark.
pub fn misses_of(rows: [Row], floor: F64, look_up: fn(Direction, Direction) -> Rgb) -> List<F64> {
  var misses = List<F64>()
  for row in rows {
    measured = row.reflectance else continue
    for channel, value in look_up(row.light, row.view) {
      misses.push(((F64(value) + floor) / (F64(measured[channel]) + floor)).ln())
    }
  }

  misses
}

pub fn root_mean_square(misses: [F64]) -> F64 {
  (misses.sum(miss => miss * miss) / F64(misses.size)).sqrt()
}
