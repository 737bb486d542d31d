// Tables, bytes and a plain error, which several files of tests share.

import luster { Direction, Rgb, Row, decode }
import random
import /checks/made_terms { rough }
import /coder/container

// A highlight over a body whose color changes with the angle between the light and the viewer.
fn shine(light: Direction, view: Direction) -> Rgb {
  halfway =
    Direction.of(light.x + view.x, light.y + view.y, light.z + view.z) else panic("opposite")
  highlight = 30.0 * halfway.z.powi(60)
  cosine = light.x * view.x + light.y * view.y + light.z * view.z
  [highlight + 0.2 + 0.1 * cosine, highlight + 0.2, highlight + 0.2 - 0.1 * cosine]
}

pub fn scattered_rows(seed: Int, count: Size) -> List<Row> {
  var rng = random.new(seed)
  List.filled_by(count, _ => {
    light = Direction.from_degrees(85.0 * rng.float(), 360.0 * rng.float())
    view = Direction.from_degrees(85.0 * rng.float(), 360.0 * rng.float())
    Row { light, view, reflectance: shine(light, view) }
  })
}

// A matte table has no curves to fit. One last bit is enough to have it fitted like any other.
pub fn nudged(rows: [Row]) -> List<Row> {
  var color = rows[0].reflectance else panic("it's measured")
  color[0] = F32.from_bits(color[0].bits() - 1)
  rows + [Row { ..rows[0], reflectance: color }]
}

pub fn as_is_or_nudged(rows: [Row]) -> List<Row> {
  if each(true, false) { copy rows } else { nudged(rows) }
}

pub fn plain_error(bytes: [u8], rows: [Row], noise_floor: F32 = 0.01) -> F64 {
  decoded = decode(bytes)
  var squares = 0.0, count = 0.0
  for row in rows {
    measured = row.reflectance else continue
    for channel, value in decoded.reflectance(row.light, row.view) {
      truth = F64(measured[channel])
      squares += ((F64(value) + F64(noise_floor)) / (truth + F64(noise_floor))).ln().powi(2)
      count += 1.0
    }
  }

  (squares / count).sqrt()
}

pub fn room_for(terms: Int) -> Int { 8 + 126 * terms }

pub fn rough_bytes(edit rng: random.Rng, count: Size) -> List<u8> {
  var terms = List<u8>()
  for _ in 0..count { terms.extend(rough(edit rng)) }
  container.wrap(terms)
}

// Some of these are below the surface, and some are exactly on the horizon.
pub fn any_direction(edit rng: random.Rng) -> Direction {
  toward = Direction.from_degrees(100.0 * rng.float(), 360.0 * rng.float())
  if rng.below(10) > 0 { return toward }
  Direction.of(toward.x, toward.y, [F32(0), -0.0][rng.below(2)]) else panic("it's straight up")
}
