// Dims lookups toward the horizon, where instruments seldom measure.

import ./angles { Direction, Unit, to_unit }

// It starts at the zenith that has this cosine. Nothing in the sky is past a cosine of 0.
pub data Fade { cosine: Unit = 0.0 }

pub data BadFadeAngle { degrees: F64 }

BadFadeAngle is Shown {
  fn text(self) -> Text {
    "the fade angle is {@degrees}, which isn't from 0 to 90 degrees"
  }
}

pub fn Fade.from_degrees(degrees: F64) -> Fade fails BadFadeAngle {
  if not (0.0 <= degrees <= 90.0) { fail BadFadeAngle { degrees } }

  // This is exactly 0 at 90 degrees. The angle's own cosine isn't, and would black out the horizon.
  Fade { cosine: to_unit(F32((90.0 - degrees).to_radians().sin())) }
}

pub spec fn Fade.factor_for(self, light: Direction, view: Direction) -> F32 {
  lower = min(light.z, view.z)
  if lower < 0.0 { 0.0 } else if lower < @cosine { lower / @cosine } else { 1.0 }
}

// Dims a value by the lower direction, and not just by the viewer, so that swapping the two can't
// change a lookup. It's black below the surface too, which spares a batch a test of its own.
pub inline fn Fade.apply(self, rgb: [F32; 3], light: Direction, view: Direction) -> [F32; 3] {
  claim if @cosine == 0.0 and light.z >= 0.0 and view.z >= 0.0 { identical(result, rgb) }
  claim every channel, value in rgb {
    if 0.0 <= value < F32.infinity() {
      0.0 <= result[channel] <= value and result[channel] == value * @factor_for(light, view)
    }
  }

  if light.z >= @cosine and view.z >= @cosine { return rgb }
  if light.is_below_surface() or view.is_below_surface() { return [0.0; 3] }
  factor = to_unit(min(light.z, view.z) / @cosine)
  [dim(rgb[0], factor), dim(rgb[1], factor), dim(rgb[2], factor)]
}

inline fn dim(value: F32, factor: Unit) -> F32 {
  claim if 0.0 <= value < F32.infinity() { 0.0 <= result <= value }

  value * factor
}
