// Packs a table of measured shine into a few nonnegative curves that a renderer looks up directly.
//
//     encoding = luster.encode(rows, 1024)
//     material = luster.decode(encoding.bytes)
//     [red, green, blue] = material.reflectance(light, view)
//     sampler = luster.Sampler(material)
//     ray = sampler.draw(view, numbers)

pub module

import ./coder/angles
import ./coder/container
import ./coder/fade { Fade }
import ./coder/material
import ./coder/measurements
import ./coder/sampler
import ./coder/selection
import ./coder/term { term_size }

pub type Direction = angles.Direction
pub type Rgb = material.Rgb
pub type Row = measurements.Row
pub type NoiseFloor = measurements.NoiseFloor
pub type Material = material.Material
pub type Sampler = sampler.Sampler
pub type Ray = sampler.Ray
pub type BadRow = measurements.BadRow
pub type Damaged = container.Damaged
pub type BadFadeAngle = fade.BadFadeAngle

// The size of an encoding with one term.
pub const min_budget = container.overhead + term_size

pub type CannotEncode = budget_too_small | nothing_measured

CannotEncode is Shown {
  fn text(self) -> Text {
    match self {
      :budget_too_small => "the budget is under {min_budget} bytes, so not even one term fits"
      :nothing_measured => "the table has no measured rows"
    }
  }
}

pub data Encoding {
  bytes: List<u8>,

  // The error after rounding with no terms, with one, and so on. Each is the root mean square of
  // ln((decoded + noise_floor) / (measured + noise_floor)), over each color of each measured row.
  errors: List<F64> where not it.is_empty(),
}

pub fn Encoding.term_count(self) -> Size { @errors.size - 1 }

// The error of `bytes`. 0.02 means that a value is typically off by 2%, and 0.69 by a factor of 2.
pub fn Encoding.error(self) -> F64 { @errors[@term_count()] }

// Encodes a table in at most `budget` bytes. Its rows needn't be on a grid, or in any order. It
// stops short of the budget if it can't find another term that lowers the error.
pub fn encode(rows: [Row], budget: Int, noise_floor: NoiseFloor = 0.01) -> Encoding
    fails BadRow | CannotEncode {
  claim succeeds
    == (budget >= 134 and rows.any(row => row.reflectance is not none) and rows.all(is_possible))
  claim if succeeds { result.bytes.size <= budget }
  claim if succeeds { result.bytes.size == 8 + 126 * result.term_count() }
  claim if succeeds {
    every n in 1..result.errors.size { result.errors[n] < result.errors[n - 1] }
  }

  // Room for a term is left unused only if the search for that term found none.
  claim if succeeds and budget - result.bytes.size >= 126 {
    selection.search_ends_at(result.term_count(), measurements.rearrange(rows), noise_floor)
  }

  claim never panics
  claim terminates

  if budget < min_budget { fail CannotEncode.budget_too_small }
  measurements.validate(rows)
  points = measurements.rearrange(rows)
  if points.is_empty() { fail CannotEncode.nothing_measured }
  kept = selection.select(points, (budget - container.overhead) / term_size, noise_floor)
  Encoding { bytes: container.wrap(kept.terms), errors: kept.errors }
}

spec fn is_possible(row: Row) -> Bool {
  measured = row.reflectance else return true
  row.light.z >= 0.0 and row.view.z >= 0.0 and measured.all(value => 0.0 <= value <= 1e28)
}

// Reads encoded bytes. It only expands the curves, and never rebuilds the table.
pub fn decode(bytes: [u8]) -> Material fails Damaged {
  claim never panics
  claim terminates

  material.from_terms(container.unwrap(bytes))
}

// Decodes a material that fades to black at the horizon, from an angle of 0 to 90 degrees from the
// normal. If the lower of the light and the viewer is past that angle, a lookup is multiplied by
// the cosine of its zenith, over that of the angle. An angle of 90 fades nothing.
pub fn decode_faded(bytes: [u8], fade_angle: F64) -> Material fails Damaged | BadFadeAngle {
  claim succeeds == (0.0 <= fade_angle <= 90.0 and decode(bytes) returns _)
  claim never panics
  claim terminates

  material.from_terms(container.unwrap(bytes), Fade.from_degrees(fade_angle))
}
