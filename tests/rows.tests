// Which rows `encode` refuses, and what it ignores in the others.

import luster { BadRow, CannotEncode, Direction, Row, encode }
import ./helpers { room_for, scattered_rows }

test "what can't be encoded is refused" {
  rows = scattered_rows(1, 2)
  expect encode(rows, each(Int.min_value(), 0, 133)) fails CannotEncode.budget_too_small
  expect encode([], 134) fails CannotEncode.nothing_measured
  negative = Row { ..rows[1], reflectance: [-1.0; 3] }
  expect encode([rows[0], negative], 134) fails BadRow.bad_reflectance(1)
}

test "unmeasured rows don't change a byte" {
  measured = scattered_rows(1, 300)
  below = Direction.from_degrees(150.0, 0.0)
  var mixed: List<Row> = [Row { light: below, view: below, reflectance: none }]
  for i, row in scattered_rows(2, 300) {
    mixed.extend([measured[i], Row { ..row, reflectance: none }])
  }

  expect encode(mixed, room_for(2)) == encode(measured, room_for(2))
}

test "a table with its lights and viewers swapped has the same bytes" {
  rows = scattered_rows(1, 300)
  swapped = rows.map(row => Row { ..row, light: row.view, view: row.light })
  expect encode(swapped, room_for(1)) == encode(rows, room_for(1))
}
