// A made-up pearl, and the table that an instrument would measure from it.

import luster { Direction, Rgb, Row }
import math { pi, tau }
import random

const wavelengths = [610.0, 545.0, 465.0]  // In nanometers, as is the thickness.
const platelet_thickness = 430.0
const refractive_index = 1.56
const body_color = [0.56, 0.5, 0.47]

pub fn reflectance(light: Direction, view: Direction) -> Rgb { with_roughness(0.04, light, view) }

// A white highlight of this roughness, over a wide glow that the nacre's layers color, over a matte
// body.
pub fn with_roughness(roughness: F64, light: Direction, view: Direction) -> Rgb {
  if light.is_below_surface() or view.is_below_surface() { return [0.0; 3] }
  (x, y, z) = (F64(light.x + view.x), F64(light.y + view.y), F64(light.z + view.z))
  length = (x * x + y * y + z * z).sqrt()
  (facing, incidence) = (z / length, length / 2.0)
  (light_z, view_z) = (F64(light.z), F64(view.z))
  highlight = fresnel(incidence) * lobe(roughness, facing, light_z, view_z)
  glow = 0.3 * lobe(0.35, facing, light_z, view_z)
  body = (1.0 - fresnel(light_z)) * (1.0 - fresnel(view_z)) / pi

  // The layers lie along the surface, so this isn't a product of curves in the coder's coordinates.
  path = platelet_thickness * (depth_rate(light_z) + depth_rate(view_z))
  var color: Rgb = [0.0; 3]
  for channel, wavelength in wavelengths {
    interference = 0.55 + 0.45 * (tau * path / wavelength).cos()
    color[channel] = F32(highlight + glow * interference + body * body_color[channel])
  }

  color
}

fn fresnel(cosine: F64) -> F64 { 0.05 + 0.95 * (1.0 - cosine).powi(5) }

fn depth_rate(cosine: F64) -> F64 {
  (refractive_index * refractive_index - 1.0 + cosine * cosine).sqrt()
}

// The GGX microfacet lobe, with Smith's shadowing.
fn lobe(roughness: F64, facing: F64, light_z: F64, view_z: F64) -> F64 {
  square = roughness * roughness
  facets = square / (pi * (facing * facing * (square - 1.0) + 1.0).powi(2))
  facets * visibility(square, light_z) * visibility(square, view_z)
}

fn visibility(square: F64, z: F64) -> F64 { 1.0 / (z + (square + (1.0 - square) * z * z).sqrt()) }

// Returns a table of `steps` light zeniths, `steps` view zeniths and twice as many azimuths. Each
// value is off by up to the share `noise`. The instrument can't reach within 5 degrees of the
// horizon, and its camera blocks the lamp when they're within 4 degrees of each other.
pub fn measure(steps: Size, noise: F64) -> List<Row> {
  step = 90.0 / F64(steps)
  var rows = List<Row>(), rng = random.new(1)
  for i in 0..steps {
    light = Direction.from_degrees(F64(i) * step, 0.0)
    for j in 0..steps {
      for k in 1..=2 * steps {
        view = Direction.from_degrees(F64(j) * step, F64(k) * step)
        is_blocked = light.x * view.x + light.z * view.z > F32(4).to_radians().cos()
        if is_blocked or F64(max(i, j)) * step > 85.0 {
          rows.push(Row { light, view, reflectance: none })
          continue
        }

        var color = reflectance(light, view)
        for edit value in color { value *= F32(1.0 + noise * (2.0 * rng.float() - 1.0)) }
        rows.push(Row { light, view, reflectance: color })
      }
    }
  }

  rows
}
