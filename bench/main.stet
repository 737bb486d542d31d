// Times the package on a table with a row for every degree.

import luster { Direction }
import random
import /demo/pearl

fn main() {
  rows = pearl.measure(90, 0.0)
  Console.print("{rows.size.with_commas()} rows")
  for budget in [512, 1024, 2048] {
    start = Clock.monotonic()
    encoding = luster.encode(rows, budget)
    took = Clock.monotonic() - start
    Console.print(
      "{encoding.bytes.size} bytes: error {(100.0 * encoding.error()).to_fixed(2)}%, encoded in {took.ms()} ms"
    )
    time_lookups(encoding.bytes)
  }
}

fn time_lookups(bytes: [u8]) {
  var rng = random.new(1), sum = 0.0
  directions =
    List.filled_by(4000, _ => Direction.from_degrees(90.0 * rng.float(), 360.0 * rng.float()))
  start = Clock.monotonic()
  material = luster.decode(bytes)
  decoded = Clock.monotonic()
  for light in directions {
    for view in directions { sum += F64(material.reflectance(light, view).sum()) }
  }

  nanoseconds = (Clock.monotonic() - decoded).float_seconds() * 1e9 / F64(directions.size.pow(2))

  // The sum is printed so that the lookups can't be optimized away.
  Console.print(
    "  decoded in {(decoded - start).micros()} us, {nanoseconds.to_fixed(1)} ns a lookup (sum {sum.to_fixed(0)})"
  )
}
