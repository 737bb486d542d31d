// Checks how well drawn tables are fitted, which no claim says. test/known_terms.sh runs the half
// whose tables a few terms describe exactly, and test/fits.sh runs the other.

import luster { Direction, NoiseFloor, Rgb, Row }
import parallel
import random
import /coder/container
import /demo/pearl

data Wrong { what: Text }

Wrong is Shown {
  fn text(self) -> Text { @what }
}

fn main() {
  if Env.args().any(arg => arg == "--known-terms") {
    _ = parallel.filled_by(300, seed => check_known_term(seed, 3000))
    _ = parallel.filled_by(200, seed => check_known_term(seed, 40_000))
    _ = parallel.filled_by(48, check_units)
    return
  }

  _ = parallel.filled_by(60, check_rough_table)
  _ = parallel.filled_by(60, check_highlight)
  _ = parallel.filled_by(32, check_stray_readings)
  check_large_budget()
}

const floors: List<NoiseFloor> = [0.01, 1e-4, 1e-8, 1e-20, 1e-45]

// A table that was looked up in one term needs only one, wherever it's dark and whatever its floor.
fn check_known_term(seed: Int, row_count: Size) {
  var rng = random.new(seed)
  known = luster.decode(container.wrap(drawn_term(edit rng)))
  rows = List.filled_by(row_count, _ => {
    light = Direction.from_degrees(89.0 * rng.float(), 0.0)
    view = Direction.from_degrees(89.0 * rng.float(), 180.0 * rng.float())
    Row { light, view, reflectance: known.reflectance(light, view) }
  })

  errors = luster.encode(rows, luster.min_budget, floors[seed % floors.size]).errors
  if errors[errors.size - 1] > 0.01 * min(errors[0], 1.0) {
    fail Wrong { what: "known term {seed}, in {row_count} rows, has the errors {errors}" }
  }
}

// Any units will do, up to raw 16-bit counts, for a table of two terms that are dark in places.
fn check_units(seed: Int) {
  var rng = random.new(seed)
  known = luster.decode(container.wrap(drawn_term(edit rng) + drawn_term(edit rng)))
  unit = [F32(1), 255.0, 4095.0, 65_535.0][seed % 4]
  rows = pearl.measure(18, 0.0).map(row => {
    color = known.reflectance(row.light, row.view)
    scaled(Row { ..row, reflectance: row.reflectance.map(_ => color) }, unit)
  })

  material = luster.decode(luster.encode(rows, 1024).bytes)
  error =
    root_mean_square(misses_of(rows, 0.01, (light, view) => material.reflectance(light, view)))
  if not (error <= 0.05) {
    fail Wrong { what: "known terms {seed}, times {unit}, have an error of {error}" }
  }
}

fn drawn_term(edit rng: random.Rng) -> List<u8> {
  concat([curve(edit rng, 40, 1), curve(edit rng, 24, 3), curve(edit rng, 8, 1)])
}

// A rounded curve. Each of its runs is a ramp, and may be zero at one end, or all along.
fn curve(edit rng: random.Rng, knots: Size, runs: Size) -> List<u8> {
  var bytes: List<u8> = [132, 63]
  lit_run = rng.below(runs)
  for run in 0..runs {
    (first, last, cut) = (rng.below(64), rng.below(64), 1 + rng.below(knots / 2))
    (from, to) = match rng.below(4) {
      0 => (cut, knots)
      1 => (0, knots - cut)
      2 if run != lit_run => (0, 0)
      else => (0, knots)
    }

    for i in 0..knots {
      bytes.push(if from <= i < to { u8(first + (last - first) * i / knots) } else { 255 })
    }
  }

  bytes
}

// Shadows and ripples cut across the curves, so a few terms leave a large error, and much to gain.
fn check_rough_table(seed: Int) {
  var rng = random.new(seed)
  (height, ripples) = (F32(0.1 + 0.4 * rng.float()), F32(10.0 + 20.0 * rng.float()))
  rows = pearl.measure(30, 0.01).map(row => {
    share: F32 = match seed % 3 {
      0 => if row.light.z < height { 0.0 } else { 1.0 }
      1 => if min(row.light.z, row.view.z) < height { 0.0 } else { 1.0 }
      else => 1.1 + (ripples * row.light.z * row.view.z + 9.0 * row.view.y).sin()
    }

    scaled(row, share)
  })

  encoding = luster.encode(rows, 1024, floors[rng.below(2)])
  if encoding.term_count() < 8 {
    fail Wrong { what: "rough table {seed} stops short, with the errors {encoding.errors}" }
  }
}

// Whichever rows are off, and in whichever direction, the fit leans neither dark nor bright. It's
// also about as close to the table as the pearl itself is, or closer.
fn check_stray_readings(seed: Int) {
  var rng = random.new(seed)
  factor = [F32(0), 0.01, 0.3, 10.0][seed % 4]
  (share, floor) = (0.05 * rng.float(), floors[rng.below(2)])
  rows = pearl.measure(12 + rng.below(13), 0.01).map(row => {
    if rng.float() < share { scaled(row, factor) } else { row }
  })

  material = luster.decode(luster.encode(rows, 1024, floor).bytes)
  misses = misses_of(rows, floor, (light, view) => material.reflectance(light, view))
  (lean, error) = (misses.sum() / F64(misses.size), root_mean_square(misses))
  true_error = root_mean_square(misses_of(rows, floor, pearl.reflectance))
  if not (lean.abs() <= 0.02 and error <= true_error + 0.01) {
    fail Wrong {
      what: "stray table {seed} leans by {lean}, with an error of {error}, not {true_error}",
    }
  }
}

fn scaled(row: Row, share: F32) -> Row {
  Row { ..row, reflectance: row.reflectance.map(c => [share * c[0], share * c[1], share * c[2]]) }
}

// The logarithm of how far each measured value is missed. It's negative where that's too dark.
fn misses_of(rows: [Row], floor: F64, look_up: fn(Direction, Direction) -> Rgb) -> List<F64> {
  var misses = List<F64>()
  for row in rows {
    measured = row.reflectance else continue
    for channel, value in look_up(row.light, row.view) {
      misses.push(((F64(value) + floor) / (F64(measured[channel]) + floor)).ln())
    }
  }

  misses
}

fn root_mean_square(misses: [F64]) -> F64 {
  (misses.sum(miss => miss * miss) / F64(misses.size)).sqrt()
}

// Each of these terms has something left to gain.
fn check_large_budget() {
  rows = pearl.measure(30, 0.0).map(row => {
    gray = 1.1 + (20.0 * row.light.z * row.view.z).sin()
    Row { ..row, reflectance: row.reflectance.map(_ => [gray; 3]) }
  })

  encoding = luster.encode(rows, 3032)
  if encoding.term_count() != 24 {
    fail Wrong { what: "room for 24 terms got the errors {encoding.errors}" }
  }
}

// A coarse table has rows in the middle of the highlight, and none close beside it. The knots there
// hardly affect the error, so it doesn't show if they make a glint.
fn check_highlight(seed: Int) {
  rows = pearl.measure(8 + seed % 15, [0.0, 0.03][seed / 15 % 2])
  material = luster.decode(luster.encode(rows, [512, 1024][seed / 30]).bytes)
  for zenith in 10..=70 by 5 {
    light = Direction.from_degrees(F64(zenith), 0.0)
    middle = pearl.reflectance(light, Direction.from_degrees(F64(zenith), 180.0))[1]
    for tenths in 0..100 {
      view = Direction.from_degrees(F64(zenith) + F64(tenths) / 10.0, 180.0)
      if material.reflectance(light, view)[1] > 5.0 * middle {
        fail Wrong { what: "coarse table {seed} has a glint at {zenith} degrees" }
      }
    }
  }
}
