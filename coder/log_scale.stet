// Rounds a curve's knots to a byte each, on a logarithmic scale that's chosen for that curve.
//
//   1 byte    top
//   1 byte    step
//   the rest  a code for each knot
//
// Code 255 stands for 0, and any other for 2 ^ ((top - 128) / 4 - code * (step + 1) / 2048).
// There's no sign, so no bytes can stand for a negative knot.

import ./angles { Unit }

pub const header_size = 2
pub const zero_code: u8 = 255
const ticks_per_octave = 2048.0

// The top of the dimmest scale, and the least share of its top that the coarsest one reaches.
pub const lowest_top = F64(-32).exp2()
pub const least_share = F64(-31.75).exp2()

// A decoded knot. Three of them multiply to at most 2^96, which leaves an F32 room for their sum.
pub type Level = F32 where 0.0 <= it <= 4294967296.0

// The highest is 2^31.75.
type Top = F32 where 0.0 <= it <= 3.7e9

data Scale { top: u8, step: u8 }

fn Scale.top_octave(self) -> F64 { (F64(@top) - 128.0) / 4.0 }
fn Scale.octaves_per_code(self) -> F64 { (F64(@step) + 1.0) / ticks_per_octave }

// A level is its curve's top, times a drop that's split into a coarse part and a fine one.
const tops: List<Top> = List.filled_by(256, top_level)
const coarse_drops: List<Unit> = List.filled_by(256, i => drop_by(256 * i))
const fine_drops: List<Unit> = List.filled_by(256, drop_by)

fn top_level(top: Int) -> Top { F32(Scale { top: u8(top), step: 0 }.top_octave().exp2()) }
fn drop_by(ticks: Int) -> Unit { F32((-F64(ticks) / ticks_per_octave).exp2()) }

fn Scale.level(self, code: u8) -> Level {
  if code == zero_code { return 0.0 }
  ticks = Int(code) * (Int(@step) + 1)
  product(tops[Int(@top)], coarse_drops[ticks / 256], fine_drops[ticks % 256])
}

fn product(top: Top, coarse: Unit, fine: Unit) -> F32 {
  claim 0.0 <= result <= 4e9

  top * coarse * fine
}

// Returns the code that's nearest to a knot, given its logarithm.
fn Scale.code(self, octave: F64) -> u8 {
  lowest = @top_octave() - F64(zero_code - 1) * @octaves_per_code()
  if octave < lowest - 1.0 { return zero_code }
  u8(((@top_octave() - octave) / @octaves_per_code()).round().to_int_clamped(0, zero_code - 1))
}

// Returns one knot of a rounded curve.
pub fn knot_of(rounded: [u8], index: Size) -> Level {
  require header_size + index < rounded.size

  Scale { top: rounded[0], step: rounded[1] }.level(rounded[header_size + index])
}

// Rounds a curve. A fine step is accurate near the peak, and a coarse one reaches further below it,
// so this tries a range of steps, and takes the one with the least weighted squared error.
pub fn round(knots: [F64], weights: [F64], edit rounded: [u8], steps: [u8] = steps_to_try) {
  require weights.size == knots.size, rounded.size == header_size + knots.size

  octaves = knots.map(knot => knot.log2())
  peak = octaves.max() else 0.0
  top = u8((peak * 4.0 + 128.0).ceil().to_int_clamped(0, 255))
  var best = Scale { top, step: 255 }, least = F64.infinity()
  for step in steps {
    scale = Scale { top, step }
    var error = 0.0
    for i, knot in knots {
      miss = F64(scale.level(scale.code(octaves[i]))) - knot
      error += weights[i] * miss * miss
    }

    if error < least { (best, least) = (scale, error) }
  }

  rounded[0] = best.top
  rounded[1] = best.step
  for i, octave in octaves { rounded[header_size + i] = best.code(octave) }
}

// Tries every step, for the least error in proportion to each knot, however dim.
pub fn round_closely(knots: [F64], edit rounded: [u8]) {
  require rounded.size == header_size + knots.size

  weights = knots.map(knot => if knot > 0.0 { 1.0 / (knot * knot) } else { 0.0 })
  round(knots, weights, edit rounded, every_step)
}

const every_step: List<u8> = List.filled_by(256, step => u8(step))

// Each is about three quarters of the one before.
const steps_to_try: List<u8> = [255, 191, 143, 107, 80, 60, 45, 33, 25, 18, 13, 9, 6, 4, 2, 1, 0]
