// The rules that compare two calls. This file is only here for its proofs.

import ./luster { Direction, Material, NoiseFloor, Rgb, Row, Sampler, decode, decode_faded, encode }
import ./coder/container
import ./coder/fade { Fade }
import ./coder/material { from_terms, is_gray }
import ./coder/measurements { error_of, rearrange }
import ./coder/selection { needs_every_term }

pub proof fn light_and_viewer_can_be_swapped(
  material: Material,
  light: Direction,
  view: Direction,
) {
  claim identical(material.reflectance(light, view), material.reflectance(view, light))
}

// It makes no difference what the two outputs held before.
pub fn a_batch_can_be_swapped(
  material: Material,
  lights: [Direction],
  views: [Direction],
  edit out: [Rgb],
  edit swapped: [Rgb],
) {
  require views.size == lights.size, out.size == lights.size, swapped.size == lights.size

  claim every i in 0..out.size { identical(out[i], swapped[i]) }

  material.reflectances(lights, views, edit out)
  material.reflectances(views, lights, edit swapped)

  // Each value is that of a single lookup, which can be swapped.
  prove every i in 0..out.size { identical(out[i], swapped[i]) } by {
    light_and_viewer_can_be_swapped(material, lights[i], views[i])
  }
}

spec fn measured(rows: [Row]) -> [Row] { rows.filter(row => row.reflectance is not none) }

// Two tables that differ only in their unmeasured rows have the same encoding.
pub proof fn unmeasured_rows_have_no_influence(
  a: [Row],
  b: [Row],
  budget: Int,
  noise_floor: NoiseFloor,
) {
  require identical(measured(a), measured(b))

  claim if encode(a, budget, noise_floor) returns first {
    if encode(b, budget, noise_floor) returns second { identical(first, second) }
  }

  only_measured_rows_become_points(a)
  only_measured_rows_become_points(b)
}

proof fn only_measured_rows_become_points(rows: [Row]) {
  claim identical(
    rows.filter_map(measurements.point_of),
    measured(rows).filter_map(measurements.point_of),
  )

  if not rows.is_empty() { only_measured_rows_become_points(rows[..rows.size - 1]) }
}

// An encoding can be decoded, and the error that it reports is the one that a renderer then gets.
pub proof fn error_is_after_rounding(rows: [Row], budget: Int, noise_floor: NoiseFloor) {
  claim if encode(rows, budget, noise_floor) returns encoding {
    identical(encoding.error(), error_of(decode(encoding.bytes), rearrange(rows), noise_floor))
  }
}

// The first error, which the first term has to beat, is that of a material with no terms.
pub proof fn first_error_is_that_of_black(rows: [Row], budget: Int, noise_floor: NoiseFloor) {
  claim if encode(rows, budget, noise_floor) returns encoding {
    identical(encoding.errors[0], error_of(from_terms([]), rearrange(rows), noise_floor))
  }
}

// Each later error is real too: it's that of the bytes that a budget for that many terms gives.
pub proof fn every_error_is_after_rounding(
  rows: [Row],
  budget: Int,
  noise_floor: NoiseFloor,
  count: Size,
) {
  require count >= 1

  claim if encode(rows, budget, noise_floor) returns encoding {
    if count <= encoding.term_count() {
      if encode(rows, 8 + 126 * count, noise_floor) returns earlier {
        earlier.term_count() == count
          and identical(
            encoding.errors[count],
            error_of(decode(earlier.bytes), rearrange(rows), noise_floor),
          )
      }
    }
  }
}

// Leaving any one term out of the bytes raises their error.
pub proof fn every_term_is_needed(rows: [Row], budget: Int, noise_floor: NoiseFloor) {
  claim if encode(rows, budget, noise_floor) returns encoding {
    needs_every_term(container.unwrap(encoding.bytes), rearrange(rows), noise_floor)
  }
}

pub proof fn a_larger_budget_is_never_worse(
  rows: [Row],
  small: Int,
  large: Int,
  noise_floor: NoiseFloor,
) {
  require small <= large

  claim if encode(rows, small, noise_floor) returns first {
    if encode(rows, large, noise_floor) returns second {
      identical(first.error(), second.error()) or second.error() < first.error()
    }
  }
}

pub proof fn a_gray_table_is_gray_everywhere(
  rows: [Row],
  budget: Int,
  noise_floor: NoiseFloor,
  light: Direction,
  view: Direction,
) {
  require every row in rows {
    if row.reflectance is some(measured) { is_gray(measured) }
  }

  claim if encode(rows, budget, noise_floor) returns encoding {
    is_gray(decode(encoding.bytes).reflectance(light, view))
  }
}

// No light is out of the rays' reach, in any color, however faint.
pub proof fn whatever_shines_has_a_density(material: Material, light: Direction, view: Direction) {
  claim if material.reflectance(light, view).any(value => value != 0.0) {
    Sampler(material).density(light, view) > 0.0
  }
}

// The material that gives no rays is the one whose bytes are only the container.
pub proof fn only_the_shortest_bytes_have_no_terms(bytes: [u8]) {
  claim if decode(bytes) returns material { material.has_terms() == (bytes.size > 8) }
}

pub proof fn a_fade_never_brightens(bytes: [u8], angle: F64, light: Direction, view: Direction) {
  claim if decode_faded(bytes, angle) returns faded {
    every channel, value in decode(bytes).reflectance(light, view) {
      faded.reflectance(light, view)[channel] <= value
    }
  }
}

pub proof fn a_fade_dims_the_colors_alike(
  bytes: [u8],
  angle: F64,
  light: Direction,
  view: Direction,
) {
  claim if decode_faded(bytes, angle) returns faded {
    every channel, value in decode(bytes).reflectance(light, view) {
      faded.reflectance(light, view)[channel]
        == value * Fade.from_degrees(angle).factor_for(light, view)
    }
  }
}

pub proof fn a_fade_from_90_is_no_fade(bytes: [u8]) {
  claim if decode(bytes) returns material { identical(decode_faded(bytes, 90.0), material) }
}
