// The error that an encoding reports.

import luster { CannotEncode, Direction, NoiseFloor, Row, encode }
import /coder/container
import ./helpers { plain_error, room_for, scattered_rows }

// With so few angles, rows often repeat, disagree, or lie on the horizon.
data OddRow { light: u8, view: u8, azimuth: u8, powers: [i8; 3]? }
type OddRows = List<OddRow> where it.size <= 12

fn OddRow.row(self) -> Row {
  Row {
    light: Direction.from_degrees(F64(@light % 4) * 30.0, 0.0),
    view: Direction.from_degrees(F64(@view % 4) * 30.0, F64(@azimuth % 4) * 90.0),
    reflectance: @powers.map(powers => [
      odd_value(powers[0]),
      odd_value(powers[1]),
      odd_value(powers[2]),
    ]),
  }
}

fn odd_value(power: i8) -> F32 {
  if power == 1 { 0.0 } else { min(F32(power).exp2(), 1e28) }
}

test "the error of a table of several batches counts each row once" {
  rows = scattered_rows(1, 40_000)
  encoding = encode(rows, room_for(1))
  expect encoding.term_count() == 1
  expect plain_error(encoding.bytes, rows).is_near(encoding.error(), 1e-12)
}

test "an odd table's error is that of its bytes" (odd: OddRows, noise_floor: NoiseFloor) {
  rows = odd.map(each_row => each_row.row())
  if rows.all(row => row.reflectance is none) {
    expect encode(rows, room_for(1), noise_floor) fails CannotEncode.nothing_measured
    return
  }

  encoding = encode(rows, room_for(1), noise_floor)
  expect 0.0 <= encoding.error() <= plain_error(container.wrap([]), rows, noise_floor) + 1e-12
  expect encoding.error().is_finite()
  expect plain_error(encoding.bytes, rows, noise_floor).is_near(encoding.error(), 1e-12)
}
