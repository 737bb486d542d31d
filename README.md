# luster

Packs a table of measured shine, such as a pearl's, into about a kilobyte that a renderer looks up directly.

It rearranges the table around the mirror direction and fits a sum of terms. Each term is a product of three short nonnegative curves, rounded on a logarithmic scale. Terms are added until the byte budget runs out, or until no other is found that lowers the error.

## Use it

Add the package with `stet add PATH/TO/luster pearls/luster`.

```stet
import pearls/luster { Direction, Row }

fn main() {
  // Rows can be at any angles, in any order. The surface's normal is +z.
  light = Direction.from_degrees(30.0, 0.0)
  rows = [
    Row { light, view: Direction.from_degrees(30.0, 180.0), reflectance: [4.0, 3.2, 3.9] },
    Row { light, view: Direction.from_degrees(50.0, 180.0), reflectance: [0.5, 0.3, 0.4] },
    Row { light, view: Direction.from_degrees(60.0, 90.0), reflectance: [0.2, 0.2, 0.1] },
    Row { light, view: light, reflectance: none },  // Not measured: the camera hid the lamp.
  ]

  encoding = luster.encode(rows, 400)
  Console.print("{encoding.bytes.size} bytes, {encoding.term_count()} terms")

  material = luster.decode(encoding.bytes)
  color = material.reflectance(light, Direction.from_degrees(50.0, 180.0))
  Console.print(color.map(value => value.to_fixed(2)).join(" "))  // 0.50 0.30 0.40
}
```

- Reflectance is per steradian, in linear red, green and blue, without the cosine of the light's angle. The surface is taken to have no grain.
- `Direction.of(x, y, z)` makes a direction from a vector.
- `material.reflectances(lights, views, edit out)` looks up a batch, about twice as fast.
- `encoding.error()` is the root mean square of `(decoded - measured) / (measured + noise_floor)`. The floor is `encode`'s third argument, 0.01 unless you give it. Scale it if your values are in other units.
- An encoding takes 8 bytes, and 126 for each term. The format is described in coder/container.stet, term.stet and log_scale.stet.

## Try it

    stet build demo/main.stet -o tmp/demo && tmp/demo
    stet build bench/main.stet -o tmp/bench && tmp/bench

The demo encodes a made-up pearl, and draws it above its decoded twin in pearls.ppm. The benchmark uses the same pearl's table of 1,458,000 rows. On a four-core Xeon:

| Bytes | Terms | Error | Encoding | One lookup | In a batch |
|-:|-:|-:|-:|-:|-:|
| 512 | 4 | 1.85% | 0.2 s | 31 ns | 14 ns |
| 1,016 | 8 | 0.47% | 0.3 s | 31 ns | 14 ns |
| 2,024 | 16 | 0.30% | 0.8 s | 36 ns | 17 ns |

## What's proved

- Swapping the light and the viewer gives exactly the same `reflectance`.
- No lookup, alone or in a batch, is negative or NaN, whatever bytes it came from.
- Two tables that differ only in their unmeasured rows have the same encoding.
- Each added term lowers the reported error. The bytes always decode, and their reported error is that of the decoded curves. The error's formula is only tested.
- The bytes never exceed the budget.
- `encode` refuses exactly these: a budget under 134 bytes, a table with no measured row, and a measured row that's below the surface or has a value outside 0 to 1e28.
- No input makes `decode` or `reflectance` panic, short of running out of memory, and lookups don't allocate.

## What's only tested

- Lookups are finite and match a plain reading of the format. A batch gives the same bits as single lookups, so it can be swapped too.
- How well the curves fit, that the budget gets used, that leaving out any one term raises the error, and that `encode` doesn't panic. All the tables in the tests are made up, and none is from a real instrument.
- Bytes that are cut short or have a flipped bit are refused.
