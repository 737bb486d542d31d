// Directions and made-up tables, for the checks and the tests.

import luster { Row }

pub fn scaled(row: Row, share: F32) -> Row {
  Row { ..row, reflectance: row.reflectance.map(c => [share * c[0], share * c[1], share * c[2]]) }
}
