// Checks that a table which a few terms describe exactly is fitted closely.
// test/known_terms.sh runs this.

import luster { Direction, NoiseFloor, Row }
import parallel
import random
import /coder/container
import /demo/pearl
import ./misses { misses_of, root_mean_square }
import ./tables { scaled }
import ./wrong { Wrong }

fn main() {
  _ = parallel.filled_by(300, seed => check_known_term(seed, 3000))
  _ = parallel.filled_by(200, seed => check_known_term(seed, 40_000))
  _ = parallel.filled_by(48, check_units)
}

const floors: List<NoiseFloor> = [0.01, 1e-4, 1e-8, 1e-20, 1e-45]

// A table that was looked up in one term needs only one, wherever it's dark and whatever its floor.
fn check_known_term(seed: Int, row_count: Size) {
  var rng = random.new(seed)
  known = luster.decode(container.wrap(drawn_term(edit rng)))
  rows = List.filled_by(row_count, _ => {
    light = Direction.from_degrees(89.0 * rng.float(), 0.0)
    view = Direction.from_degrees(89.0 * rng.float(), 180.0 * rng.float())
    Row { light, view, reflectance: known.reflectance(light, view) }
  })

  errors = luster.encode(rows, luster.min_budget, floors[seed % floors.size]).errors
  if errors[errors.size - 1] > 0.01 * min(errors[0], 1.0) {
    fail Wrong { what: "known term {seed}, in {row_count} rows, has the errors {errors}" }
  }
}

// Any units will do, up to raw 16-bit counts, for a table of two terms that are dark in places.
fn check_units(seed: Int) {
  var rng = random.new(seed)
  known = luster.decode(container.wrap(drawn_term(edit rng) + drawn_term(edit rng)))
  unit = [F32(1), 255.0, 4095.0, 65_535.0][seed % 4]
  rows = pearl.measure(18, 0.0).map(row => {
    color = known.reflectance(row.light, row.view)
    scaled(Row { ..row, reflectance: row.reflectance.map(_ => color) }, unit)
  })

  material = luster.decode(luster.encode(rows, 1024).bytes)
  error =
    root_mean_square(misses_of(rows, 0.01, (light, view) => material.reflectance(light, view)))
  if not (error <= 0.05) {
    fail Wrong { what: "known terms {seed}, times {unit}, have an error of {error}" }
  }
}

fn drawn_term(edit rng: random.Rng) -> List<u8> {
  concat([curve(edit rng, 40, 1), curve(edit rng, 24, 3), curve(edit rng, 8, 1)])
}

// A rounded curve. Each of its runs is a ramp, and may be zero at one end, or all along.
fn curve(edit rng: random.Rng, knots: Size, runs: Size) -> List<u8> {
  var bytes: List<u8> = [132, 63]
  lit_run = rng.below(runs)
  for run in 0..runs {
    (first, last, cut) = (rng.below(64), rng.below(64), 1 + rng.below(knots / 2))
    (from, to) = match rng.below(4) {
      0 => (cut, knots)
      1 => (0, knots - cut)
      2 if run != lit_run => (0, 0)
      else => (0, knots)
    }

    for i in 0..knots {
      bytes.push(if from <= i < to { u8(first + (last - first) * i / knots) } else { 255 })
    }
  }

  bytes
}
