// Which rows `encode` refuses, and what it ignores in the others.

import luster { BadRow, CannotEncode, Direction, Row, decode, encode }
import /checks/tables { Grid, at }
import /demo/pearl
import ./helpers { room_for, scattered_rows }

test "what can't be encoded is refused" {
  rows = scattered_rows(1, 2)
  expect encode(rows, each(Int.min_value(), 0, 133)) fails CannotEncode.budget_too_small
  expect encode([], 134) fails CannotEncode.nothing_measured
  negative = Row { ..rows[1], reflectance: [-1.0; 3] }
  expect encode([rows[0], negative], 134) fails BadRow.bad_reflectance(1)
}

fn refusal_of(rows: [Row], budget: Int) -> Text {
  _ = encode(rows, budget) catch e { return "{e}" }
  panic("the table was encoded")
}

test "a refusal prints the first reason that applies, and counts unmeasured rows" {
  good = Row { light: at(30.0, 0.0), view: at(30.0, 180.0), reflectance: [0.2; 3] }
  unmeasured = Row { light: at(150.0, 0.0), view: at(150.0, 0.0), reflectance: none }
  low = Row { ..good, light: at(91.0, 0.0) }
  negative = Row { ..good, reflectance: [0.2, -0.1, 0.2] }
  both = Row { ..low, reflectance: negative.reflectance }
  expect refusal_of([low], 133) == "the budget is under 134 bytes, so not even one term fits"
  expect refusal_of([unmeasured], 134) == "the table has no measured rows"
  expect refusal_of([unmeasured, good, low, negative], 134)
    == "row 2 was measured from below the surface"
  expect refusal_of([unmeasured, negative, low], 134)
    == "row 1 has a reflectance that isn't from 0 to 1e+28"
  expect refusal_of([both], 134) == "row 0 was measured from below the surface"
}

test "unmeasured rows don't change a byte" {
  measured = scattered_rows(1, 300)
  below = Direction.from_degrees(150.0, 0.0)
  var mixed: List<Row> = [Row { light: below, view: below, reflectance: none }]
  for i, row in scattered_rows(2, 300) {
    mixed.extend([measured[i], Row { ..row, reflectance: none }])
  }

  expect encode(mixed, room_for(2)) == encode(measured, room_for(2))
}

test "an unmeasured row in front of a matte table doesn't change its three terms" {
  rows = Grid { step: 30.0, last: 60.0 }.rows((_, _) => [0.3, 0.2, 0.1])
  bytes = encode(rows, 1024).bytes
  expect bytes.size == 386
  expect encode([Row { ..rows[0], reflectance: none }] + rows, 1024).bytes == bytes
}

test "an unmeasured highlight is left out, and guessed from those beside it" {
  set_time_limit(120s)
  (light, view) = (at(60.0, 0.0), at(60.0, 180.0))
  var rows = Grid { step: 15.0, last: 75.0 }.rows(pearl.reflectance)
  index =
    rows.find_where(row => row.light == light and row.view == view) else panic("it's on the grid")
  rows[index].reflectance = none
  encoding = encode(rows, 1024)
  expect encoding == encode(rows[..index] + rows[index + 1..], 1024)
  for value in decode(encoding.bytes).reflectance(light, view) { expect 1.3 <= value <= 780.0 }
}

test "a table with its lights and viewers swapped has the same bytes" {
  rows = scattered_rows(1, 300)
  swapped = rows.map(row => Row { ..row, light: row.view, view: row.light })
  expect encode(swapped, room_for(1)) == encode(rows, room_for(1))
}
