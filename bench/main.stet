// Times the package on a table with a row for every degree.

import luster { Direction, Rgb, Sampler }
import random
import /demo/pearl

const batch = 4000

fn main() {
  rows = pearl.measure(90, 0.0)
  Console.print("{rows.size.with_commas()} rows")
  for budget in [512, 1024, 2048] {
    start = Clock.monotonic()
    encoding = luster.encode(rows, budget)
    took = Clock.monotonic() - start
    Console.print(
      "{encoding.bytes.size} bytes: error {encoding.error().to_fixed(4)}, encoded in {took.ms()} ms"
    )
    time_lookups(encoding.bytes)
    time_rays(encoding.bytes)
  }
}

fn random_directions() -> List<Direction> {
  var rng = random.new(1)
  List.filled_by(2 * batch, _ => Direction.from_degrees(90.0 * rng.float(), 360.0 * rng.float()))
}

// Each sum is printed so that its lookups can't be optimized away.
fn time_lookups(bytes: [u8]) {
  directions = random_directions()
  start = Clock.monotonic()
  material = luster.decode(bytes)
  Console.print("  decoded in {(Clock.monotonic() - start).micros()} us")
  time_batches("one at a time", directions, (lights, views, edit out) => {
    for i, edit value in out { value = material.reflectance(lights[i], views[i]) }
  })

  time_batches(
    "in batches",
    directions,
    (lights, views, edit out) => material.reflectances(lights, views, edit out),
  )
}

fn time_batches(
  title: Str,
  directions: [Direction],
  look_up: fn([Direction], [Direction], edit [Rgb]),
) {
  var out = List<Rgb>.filled(batch, [0.0; 3]), sum = 0.0
  start = Clock.monotonic()
  for shift in 0..batch {
    look_up(directions[..batch], directions[shift..shift + batch], edit out)
    sum += out[shift][1]
  }

  nanoseconds = (Clock.monotonic() - start).float_seconds() * 1e9 / F64(batch * batch)
  Console.print("  {title}: {nanoseconds.to_fixed(1)} ns a lookup (sum {sum.to_fixed(3)})")
}

fn time_rays(bytes: [u8]) {
  var rng = random.new(2)
  numbers = List.filled_by(2 * batch, _ => [rng.float(), rng.float(), rng.float()])
  directions = random_directions()
  material = luster.decode(bytes)
  start = Clock.monotonic()
  sampler = Sampler(material)
  Console.print("  prepared for rays in {(Clock.monotonic() - start).micros()} us")
  time_calls("draw", (i, j) => sampler.draw(directions[i], numbers[j])?.weight.sum() else 0.0)
  time_calls("density", (i, j) => sampler.density(directions[j], directions[i]))
}

fn time_calls(name: Str, call: fn(Int, Int) -> F64) {
  var sum = 0.0
  start = Clock.monotonic()
  for shift in 0..batch {
    for i in 0..batch { sum += call(i, shift + i) }
  }

  nanoseconds = (Clock.monotonic() - start).float_seconds() * 1e9 / F64(batch * batch)
  Console.print("  {nanoseconds.to_fixed(1)} ns a {name} (sum {sum.to_fixed(3)})")
}
