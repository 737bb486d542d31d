// Checks the lookups between a table's rows, which the reported error doesn't cover.
// test/guesses.sh runs this.

import luster { Direction, Material, Rgb, Row }
import parallel
import random
import /demo/pearl
import ./tables { Grid, at, coded, from_one_viewpoint, with_noise }
import ./wrong { Wrong }

fn main() {
  _ = parallel.filled_by(36, check_pearl_on_grid)
  _ = parallel.filled_by(120, check_drawn_pearl)
  _ = parallel.filled_by(60, check_beside_highlight)
  _ = parallel.filled_by(600, check_drawn_matte)
  _ = parallel.filled_by(27, check_noise_on_grid)
  _ = parallel.filled_by(200, check_drawn_noise)

  // Few tables make a dim color swing. Any seeds would do, but six of these are known to, if
  // `Brightness.share_of` measures every color against the brightest one.
  _ = parallel.filled_by(300, i => check_noisy_strong_color(3 * i + 2))
  _ = parallel.filled_by(9, check_gray_on_grid)
  _ = parallel.filled_by(90, check_drawn_gray)
}

const budgets = [512, 1024, 2048]

// The index picks one combination of a grid, a budget, a spin and a roughness.
fn check_pearl_on_grid(index: Int) {
  (step, last) = [(5.0, 80.0), (10.0, 80.0), (15.0, 75.0)][index % 3]
  grid = Grid { step, last, spin: [0.0, 45.0][index / 9 % 2] }
  check_between_highlights(grid, [0.04, 0.08][index / 18], 0.0, budgets[index / 3 % 3])
}

fn check_drawn_pearl(seed: Int) {
  var rng = random.new(seed)
  step = 4.0 + 11.0 * rng.float()
  last = step * ((60.0 + 30.0 * rng.float()) / step).floor()
  grid = Grid { step, last, spin: 360.0 * rng.float() }
  check_between_highlights(grid, 0.02 + 0.1 * rng.float(), [0.0, 0.02][seed % 2], budgets[seed % 3])
}

// Between two measured highlights, each color is from a quarter of the dimmer to four times the
// brighter.
fn check_between_highlights(grid: Grid, roughness: F64, noise: F64, budget: Int) {
  rows = grid.rows((light, view) => pearl.with_roughness(roughness, light, view))
  material = coded(with_noise(rows, noise, budget), budget)
  zeniths = grid.steps_to(grid.last)
  measured = zeniths.map(zenith => {
    pearl.with_roughness(roughness, at(zenith, grid.spin), at(zenith, grid.spin + 180.0))
  })

  for i in 1..zeniths.size {
    var zenith = zeniths[i - 1]
    while zenith < zeniths[i] {
      for c, value in material.reflectance(at(zenith, 0.0), at(zenith, 180.0)) {
        (before, after) = (measured[i - 1][c], measured[i][c])
        if not (min(before, after) / 4.0 <= value <= 4.0 * max(before, after)) {
          fail Wrong {
            what: "a pearl of roughness {roughness} on {grid}, in {budget} bytes, has {value} at "
              + "{zenith} degrees, between {before} and {after}",
          }
        }
      }

      zenith += 0.25
    }
  }
}

// A coarse table has rows in the middle of the highlight, and none close beside it. The knots there
// hardly affect the error, so it doesn't show if they make a glint.
fn check_beside_highlight(seed: Int) {
  rows = pearl.measure(8 + seed % 15, [0.0, 0.03][seed / 15 % 2])
  material = luster.decode(luster.encode(rows, [512, 1024][seed / 30]).bytes)
  for zenith in 10..=70 by 5 {
    light = at(F64(zenith), 0.0)
    middle = pearl.reflectance(light, at(F64(zenith), 180.0))[1]
    for tenths in 0..100 {
      view = at(F64(zenith) + F64(tenths) / 10.0, 180.0)
      if material.reflectance(light, view)[1] > 5.0 * middle {
        fail Wrong { what: "coarse table {seed} has a glint at {zenith} degrees" }
      }
    }
  }
}

// Wherever the rows are, and whatever the budget, the floor and the units.
fn check_drawn_matte(seed: Int) {
  var rng = random.new(seed)
  unit = if seed % 2 == 0 { 1.0 } else { F64(10).pow(62.0 * rng.float() - 34.0) }
  var color: Rgb = [0.0; 3]
  for edit value in color {
    if rng.below(10) > 0 { value = F32(unit * F64(10).pow(-4.0 * rng.float())) }
  }

  budget = [134, 134, 260, 512, 1024, Int.max_value()][rng.below(6)]
  floor = [F32(0.01), 0.01, 1e-45, 3e38][rng.below(4)]
  material = coded(drawn_rows(edit rng, color), budget, floor)
  check_near("matte table {seed}", material, color, 0.01)
}

fn check_noise_on_grid(seed: Int) {
  (step, last) = [(5.0, 90.0), (10.0, 80.0), (15.0, 75.0)][seed % 3]
  rows = with_noise(Grid { step, last }.rows((_, _) => [0.2; 3]), 0.01, seed)
  check_near("noisy grid {seed}", coded(rows, [134, 512, 1024][seed / 3 % 3]), [0.2; 3], 0.1)
}

// The noise is from a last bit or two up to 1%.
fn check_drawn_noise(seed: Int) {
  var rng = random.new(seed), color: Rgb = [0.0; 3]
  unit = [1.0, 1.0, 255.0, 65_535.0][seed % 4]
  for edit value in color { value = F32(unit * (0.05 + 0.5 * rng.float())) }
  rows = with_noise(drawn_rows(edit rng, color), [2e-7, 1e-4, 0.01, 0.01][rng.below(4)], seed)
  check_near("noisy table {seed}", coded(rows, [134, 512, 1024, 2048][rng.below(4)]), color, 0.1)
}

// A dim color mustn't swing just because another is far brighter.
fn check_noisy_strong_color(seed: Int) {
  var rng = random.new(seed), color: Rgb = [0.0; 3]
  for edit value in color {
    if rng.below(8) > 0 { value = F32(F64(10).pow(-3.0 * rng.float())) }
  }

  rows = with_noise(drawn_rows(edit rng, color), 0.01, seed)
  check_near("strong color {seed}", coded(rows, [134, 512, 1024][rng.below(3)]), color, 0.1)
}

fn check_gray_on_grid(index: Int) {
  (step, last) = [(15.0, 75.0), (20.0, 80.0), (30.0, 60.0)][index % 3]
  rows = Grid { step, last }.rows((light, view) => [pearl.reflectance(light, view)[2]; 3])
  check_gray("gray grid {index}", rows, budgets[index / 3])
}

// The pearl in one of its colors, with noise and a few zeros.
fn check_drawn_gray(seed: Int) {
  var rng = random.new(seed)
  var rows = drawn_rows(edit rng, [1.0; 3])
  (roughness, noise) = (0.02 + 0.1 * rng.float(), [0.0, 0.1][seed % 2])
  for edit row in rows {
    value = pearl.with_roughness(roughness, row.light, row.view)[seed % 3]
    share = if rng.float() < 0.1 * noise { 0.0 } else { 1.0 + noise * rng.float() }
    row.reflectance = [F32(share * value); 3]
  }

  check_gray("gray table {seed}", rows, [134, 512, 1024, 2048][rng.below(4)])
}

// Black would be gray too, so the table has to be fitted as well.
fn check_gray(name: Str, rows: [Row], budget: Int) {
  encoding = luster.encode(rows, budget)
  check_lookups(name, luster.decode(encoding.bytes), is_nearly_gray)
  if not (encoding.error() <= 0.25 * encoding.errors[0]) {
    fail Wrong { what: "{name} has the errors {encoding.errors}" }
  }
}

// The rows of a matte table: on a grid, from one viewpoint, or at random angles.
fn drawn_rows(edit rng: random.Rng, color: Rgb) -> List<Row> {
  grids = [(5.0, 90.0), (15.0, 90.0), (10.0, 80.0), (15.0, 75.0), (20.0, 80.0), (30.0, 60.0)]
  (step, last) = grids[rng.below(grids.size)]
  match rng.below(4) {
    0 => from_one_viewpoint(color)
    1 => List.filled_by([1, 2, 7, 100][rng.below(4)], _ => {
      (light, view) = drawn_pair(edit rng)
      Row { light, view, reflectance: color }
    })
    else => Grid { step, last, spin: 45.0 * F64(rng.below(2)) }.rows((_, _) => color)
  }
}

// Holes and glints can be tiny, so many of these are by the mirror direction or the horizon.
fn drawn_pair(edit rng: random.Rng) -> (Direction, Direction) {
  (zenith, close) = (90.0 * rng.float(), 10.0 * rng.float().powi(4))
  view = match rng.below(4) {
    0 => at((zenith - close).abs(), 180.0 - close * rng.float())
    1 => at(90.0 - close, 180.0 * rng.float())
    else => at(90.0 * rng.float(), 180.0 * rng.float())
  }

  (at(zenith, 0.0), view)
}

pub fn check_lookups(name: Str, material: Material, is_right: fn(Rgb) -> Bool) {
  var rng = random.new(0)
  for _ in 0..10_000 {
    (light, view) = drawn_pair(edit rng)
    found = material.reflectance(light, view)
    if not is_right(found) {
      fail Wrong { what: "{name} has {found}, with heights of {light.z} and {view.z}" }
    }
  }
}

// Every lookup has the color, to within a share of each of its parts.
fn check_near(name: Str, material: Material, color: Rgb, share: F64) {
  check_lookups("{name}, of {color},", material, found => {
    [0, 1, 2].all(c => F64(found[c]).is_near(color[c], share * color[c]))
  })
}

// The three colors are within 1% of each other.
pub fn is_nearly_gray(rgb: Rgb) -> Bool {
  rgb.all(value => rgb.all(other => value <= 1.01 * other))
}
