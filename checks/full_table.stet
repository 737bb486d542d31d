// Encodes a table with a row for every degree, which is too slow for an ordinary test.
// test/full_table.sh runs this.

import luster
import /demo/pearl

fn main() {
  rows = pearl.measure(90, 0.0)
  small = luster.encode(rows, 1024)
  if small.bytes.size != 1016 or small.error() > 0.006 {
    panic("{small.bytes.size} bytes have an error of {small.error()}")
  }

  // A larger budget carries on from where a smaller one stops, and ends by itself.
  large = luster.encode(rows, Int.max_value())
  if large.errors.first_items(small.errors.size) != small.errors or large.error() > 0.0035 {
    panic("with no limit, the errors are {large.errors}")
  }
}
