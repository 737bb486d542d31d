# luster

Packs a table of measured shine, such as a pearl's, into about a kilobyte that a renderer looks up directly.

It rearranges the table around the mirror direction and fits a sum of terms. Each term is a product of three short nonnegative curves, rounded on a logarithmic scale. Terms are added until the byte budget runs out, or until no other is found that lowers the error.

## Use it

Add the package with `stet add PATH/TO/luster pearls/luster`.

```stet
import pearls/luster { Direction, Row }

fn main() {
  // Rows can be at any angles, in any order. The surface's normal is +z.
  light = Direction.from_degrees(30.0, 0.0)
  rows = [
    Row { light, view: Direction.from_degrees(30.0, 180.0), reflectance: [4.0, 3.2, 3.9] },
    Row { light, view: Direction.from_degrees(50.0, 180.0), reflectance: [0.5, 0.3, 0.4] },
    Row { light, view: Direction.from_degrees(60.0, 90.0), reflectance: [0.2, 0.2, 0.1] },
    Row { light, view: light, reflectance: none },  // Not measured: the camera hid the lamp.
  ]

  encoding = luster.encode(rows, 400)
  Console.print("{encoding.bytes.size} bytes, {encoding.term_count()} terms")

  material = luster.decode(encoding.bytes)
  color = material.reflectance(light, Direction.from_degrees(50.0, 180.0))
  Console.print(color.map(value => value.to_fixed(2)).join(" "))  // 0.50 0.30 0.40
}
```

- Reflectance is per steradian, in linear red, green and blue, without the cosine of the light's angle. The surface is taken to have no grain.
- Pass a reading that failed as `none`, and never as 0. A zero counts as a measurement, and darkens the angles around it.
- `Direction.of(x, y, z)` makes a direction from a vector.
- `material.reflectances(lights, views, edit out)` looks up a batch, about twice as fast.
- `encoding.error()` is the root mean square of `(decoded - measured) / (measured + noise_floor)`. The floor is `encode`'s third argument, 0.01 unless you give it. Scale it if your values are in other units. Check the error, since `encode` doesn't refuse a poor fit.
- An encoding takes 8 bytes, and 126 for each term. The format is described in coder/container.stet, term.stet and log_scale.stet.

## Try it

    stet build demo/main.stet -o tmp/demo && tmp/demo
    stet build bench/main.stet -o tmp/bench && tmp/bench

The demo encodes a made-up pearl, and draws it above its decoded twin in pearls.ppm. The benchmark uses the same pearl's table of 1,458,000 rows. On a four-core Xeon:

| Bytes | Terms | Error | Encoding | One lookup | In a batch |
|-:|-:|-:|-:|-:|-:|
| 512 | 4 | 1.89% | 0.2 s | 31 ns | 14 ns |
| 1,016 | 8 | 0.46% | 0.3 s | 31 ns | 14 ns |
| 2,024 | 16 | 0.30% | 0.8 s | 36 ns | 17 ns |

## What's proved

Of lookups, whatever bytes they came from:

- A batch gives the same bits as single lookups.
- Swapping the light and the viewer gives exactly the same value, alone or in a batch.
- No value is negative, infinite or NaN, however many terms there are. It's black if either direction is below the surface.
- Lookups don't allocate. The compiler checks that for this package's own build.

Of encoding:

- Two tables that differ only in their unmeasured rows have the same encoding.
- The bytes never exceed the budget, and always decode.
- Each added term lowers the error after rounding. `errors[0]` is the error with no terms, `errors[n]` is that of the decoded bytes that a budget for n terms gives, and each is below the one before.
- Leaving out any one kept term raises the error. The encoder checks that by real lookups for every proposal.
- A larger budget never gives a larger error.
- Room for a term is left unused only if the search for that term found none. The search makes at most six tries, and gives up only when all six fail to give a term that's worth keeping.
- `encode` refuses exactly these: a budget under 134 bytes, a table with no measured row, and a measured row that's below the surface or has a value outside 0 to 1e28.

`encode`, `decode` and both kinds of lookup always end, and no table, budget, bytes or directions make them panic, short of running out of memory.

No proof says that the tries are any good: a fit that only proposed useless terms would meet them all.

The proofs stop at the package's own functions for reading the curves and measuring the error. That those follow the format and the formula above is only tested. They also assume Stet's libraries, and that parallel work gives a plain loop's result.

## What's checked at run time

A caller's mistake in one of these is a panic: a batch's three lists have the same size, the noise floor is positive and finite, and the angles given to `Direction.from_degrees` are finite.

## What's only tested

- Lookups match a plain reading of the format. The reported error matches its formula, and is from 0 to 1, so never NaN.
- The bytes and errors are the same on 1, 2, 3, 4 and 16 cores, for one table of 250,000 rows.
- How well the curves fit, and that the tries find enough terms to use the budget. That includes 500 tables that were made from one term with zeros in it, 60 with shadows or ripples, and 60 coarse ones that mustn't have a glint beside the highlight. All the tables in the tests are made up, and none is from a real instrument.
- Bytes that are cut short or have a flipped bit are refused.

`stet prove` checks the proofs. `stet test --scripts` runs the tests, including the programs in checks/.
