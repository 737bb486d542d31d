// Checks how well tables with shadows, ripples or stray readings are fitted, which no claim says.
// test/fits.sh runs this.

import luster { NoiseFloor, Row }
import parallel
import random
import /demo/pearl
import ./misses { misses_of, root_mean_square }
import ./tables { scaled }
import ./wrong { Wrong }

fn main() {
  _ = parallel.filled_by(60, check_rough_table)
  _ = parallel.filled_by(32, check_stray_readings)
  check_large_budget()
}

const floors: List<NoiseFloor> = [0.01, 1e-4]

// Shadows and ripples cut across the curves, so a few terms leave a large error, and much to gain.
fn check_rough_table(seed: Int) {
  var rng = random.new(seed)
  (height, ripples) = (F32(0.1 + 0.4 * rng.float()), F32(10.0 + 20.0 * rng.float()))
  rows = pearl.measure(30, 0.01).map(row => {
    share: F32 = match seed % 3 {
      0 => if row.light.z < height { 0.0 } else { 1.0 }
      1 => if min(row.light.z, row.view.z) < height { 0.0 } else { 1.0 }
      else => 1.1 + (ripples * row.light.z * row.view.z + 9.0 * row.view.y).sin()
    }

    scaled(row, share)
  })

  encoding = luster.encode(rows, 1024, floors[rng.below(2)])
  if encoding.term_count() < 8 {
    fail Wrong { what: "rough table {seed} stops short, with the errors {encoding.errors}" }
  }
}

// Whichever rows are off, and in whichever direction, the fit leans neither dark nor bright. It's
// also about as close to the table as the pearl itself is, or closer.
fn check_stray_readings(seed: Int) {
  var rng = random.new(seed)
  factor = [F32(0), 0.01, 0.3, 10.0][seed % 4]
  (share, floor) = (0.05 * rng.float(), floors[rng.below(2)])
  rows = pearl.measure(12 + rng.below(13), 0.01).map(row => {
    if rng.float() < share { scaled(row, factor) } else { row }
  })

  material = luster.decode(luster.encode(rows, 1024, floor).bytes)
  misses = misses_of(rows, floor, (light, view) => material.reflectance(light, view))
  (lean, error) = (misses.sum() / F64(misses.size), root_mean_square(misses))
  true_error = root_mean_square(misses_of(rows, floor, pearl.reflectance))
  if not (lean.abs() <= 0.02 and error <= true_error + 0.01) {
    fail Wrong {
      what: "stray table {seed} leans by {lean}, with an error of {error}, not {true_error}",
    }
  }
}

// Each of these terms has something left to gain.
fn check_large_budget() {
  rows = pearl.measure(30, 0.0).map(row => {
    gray = 1.1 + (20.0 * row.light.z * row.view.z).sin()
    Row { ..row, reflectance: row.reflectance.map(_ => [gray; 3]) }
  })

  encoding = luster.encode(rows, 3032)
  if encoding.term_count() != 24 {
    fail Wrong { what: "room for 24 terms got the errors {encoding.errors}" }
  }
}
