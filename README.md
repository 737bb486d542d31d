# luster

This package lets a renderer show how a pearl's color shifts as it turns. Measuring that shine gives a huge table of light and viewing angles, which luster packs into about a kilobyte. A renderer looks up any pair of angles without rebuilding the table, and can draw rays that follow the shine.

The encoder fits a sum of terms, each the product of three short nonnegative curves. It adds terms until your budget of bytes runs out, or until it finds no other that lowers the error.

## Encode, decode and look up

Add the package with `stet add PATH/TO/luster pearls/luster`. In each example, the comment after a print shows what it prints.

```stet
import pearls/luster { Direction, Row }

fn main() {
  // Rows can be at any angles, in any order. The surface's normal is +z.
  light = Direction.from_degrees(30.0, 0.0)
  rows = [
    Row { light, view: Direction.from_degrees(30.0, 180.0), reflectance: [4.0, 3.2, 3.9] },
    Row { light, view: Direction.from_degrees(50.0, 180.0), reflectance: [0.5, 0.3, 0.4] },
    Row { light, view: Direction.from_degrees(60.0, 90.0), reflectance: [0.2, 0.2, 0.1] },
    Row { light, view: light, reflectance: none },  // Not measured: the camera hid the lamp.
  ]

  encoding = luster.encode(rows, 400)
  Console.print("{encoding.bytes.size} bytes, {encoding.term_count()} terms")  // 386 bytes, 3 terms

  material = luster.decode(encoding.bytes)
  color = material.reflectance(light, Direction.from_degrees(50.0, 180.0))
  Console.print(color.map(value => value.to_fixed(2)).join(" "))  // 0.50 0.30 0.40
}
```

- Reflectance is per steradian, in linear red, green and blue, without the cosine of the light's angle. The surface is taken to have no grain.
- Pass a reading that you know failed as `none`. A zero counts as a measurement, though a few don't outvote the rest.
- An encoding takes 8 bytes, and 126 for each term. coder/container.stet, term.stet and log_scale.stet describe the format.
- **Check `encoding.error()`, since `encode` doesn't refuse a poor fit.** It's the root mean square of `ln((decoded + noise_floor) / (measured + noise_floor))`, over each color of each measured row. So 0.02 is about 2%, 0.69 is a factor of 2 either way, and it can exceed 1.
- The noise floor is `encode`'s third argument, and is 0.01 unless you give it. It's best near the noise of your readings, in their units.
- `Direction.of(x, y, z)` makes a direction from a vector, and `material.reflectances(lights, views, edit out)` looks up a batch, about three times as fast.

A bad table, budget or fade angle, or damaged bytes, give a failure that prints its reason. Three mistakes cause a panic: a batch whose lists differ in size, a floor that isn't positive and finite, and an angle for `Direction.from_degrees` that isn't finite.

## Fade the rim

Instruments often stop at 60 or 70 degrees from the normal. Past that, lookups are guesses, and often too bright. `decode_faded` dims them, from an angle of 0 to 90 degrees down to black at the horizon.

```stet
import pearls/luster { Direction, Row }

fn main() {
  up = Direction.from_degrees(0.0, 0.0)
  bytes = luster.encode([Row { light: up, view: up, reflectance: [0.4; 3] }], 134).bytes
  unfaded = luster.decode(bytes)
  faded = luster.decode_faded(bytes, 80.0)  // In degrees from the normal.

  (inside, rim) = (Direction.from_degrees(75.0, 0.0), Direction.from_degrees(85.0, 0.0))
  shares = [(up, inside), (up, rim), (rim, up)].map(((light, view)) => {
    faded.reflectance(light, view)[0] / unfaded.reflectance(light, view)[0]
  })

  Console.print(shares.map(share => share.to_fixed(2)).join(" "))  // 1.00 0.50 0.50
}
```

Past the angle, a lookup is multiplied by the cosine of the zenith, over the cosine of the angle. The zenith is that of whichever direction is lower, so **a low light fades just as a low viewer does.** Batches and the weights of rays fade too. The fade has no part in the bytes or in `encoding.error()`.

**A fade can do harm, even where the rim wasn't measured,** so look at your material both ways. It dims good guesses as much as bad ones. Fading from 80 degrees took the error at the rim from 0.35 to 0.82 for a pearl that was measured to 80, and from 0 to 1.15 for a matte sample that was measured to 60.

## Draw rays

A `Sampler` chooses light directions that follow the shine. A program that never makes one pays nothing for it.

```stet
import pearls/luster { Direction, Row, Sampler }
import random

fn main() {
  // One row makes a matte material, which reflects pi times its reflectance.
  view = Direction.from_degrees(60.0, 0.0)
  encoding = luster.encode([Row { light: view, view, reflectance: [0.2, 0.1, 0.1] }], 134)
  sampler = Sampler(luster.decode(encoding.bytes))  // Prepare each material once.

  var rng = random.new(1), red = 0.0
  for _ in 0..10_000 {
    // No ray counts as a weight of zero, so don't draw again in its place.
    ray = sampler.draw(view, [rng.float(), rng.float(), rng.float()]) else continue
    sky = if ray.light.x > 0.0 { 2.0 } else { 0.0 }  // Half of the sky is lit.
    red += ray.weight[0] * sky / 10_000.0
  }

  Console.print(red.to_fixed(1))  // 0.6

  lamp = Direction.from_degrees(30.0, 180.0)
  Console.print(sampler.density(lamp, view).to_fixed(1))  // 0.3
}
```

- `draw` takes three numbers from 0 to 1, ends included. The first picks a patch of the sky, and the other two pick a place in it.
- A ray has its `light`, its `density` per steradian, and its `weight`, which is the lookup, times the cosine of the light's zenith, over the density. The last two are F64s, so that any material fits.
- `density(light, view)` is for weighing rays that you aim at lamps. Here the order of the two directions matters.
- A sampler keeps its material, so look up in `sampler.material`.

## Limits

**The error covers only the measured rows.** Any other lookup is a guess, which isn't capped, and **can be black, far too bright or falsely tinted,** even when the error is tiny. The figures here are the worst that we saw, and aren't bounds. On the demo's pearl, with rows 7.5 to 20 degrees apart, a guess was 29 times too bright between the rows, and 180 times past the last one. Even with four terms or more, one color was 28 times too strong beside another on grids of up to 15 degrees, and 840 times on one of 20.

Three kinds of guess are held closer:

- **A highlight between two measured ones** stays near them, if the table has rows in the mirror direction. For the pearl on a grid of up to 15 degrees, in 512 bytes or more, each color is at least a quarter of the dimmer and at most four times the brighter. Fewer bytes may not even fit the measured highlights, and a coarser grid's are still guesses. If an older version encoded a coarse table, encode it again.
- **A matte table,** whose rows all have one color, has that color everywhere, to within 1%, at any budget. If its nonzero values are over 10,000 times apart, the dimmest can be further off, or lost, but it's still one color. With up to 1% of noise it's within 10%, or a little more for a value below the floor.
- **A gray table,** with the very same red, green and blue in each row, is gray everywhere. Its brightness is still a guess.

**A floor far below the values can spoil a fit,** which the error then shows. Keep it above a millionth of the brightest value.

- A table with zeros can be fitted poorly, though a few terms describe it. That's rare with values up to 10,000 times the floor, or with raw 16-bit counts at the default floor, and likelier from a billion times on.
- One curve spans a factor of about 4 billion. If the values above the floor span more, the dimmest can be lost, even a whole color.
- The lower the floor, the more each zero or hard shadow counts. With one row in 100 zeroed, the pearl keeps 97% of its brightness at the default floor, and 90% at 1e-6.

**A table that fits badly can be slow to encode in a large budget,** since each new term refits all the others. One took 0.3 s in 1,024 bytes and 11 s in 16 KB, for 13% less error. Try a small budget first.

**Rays can be noisy where the shine is a thin band along the horizon.** Their mean is still right, but slow to settle. Noise is the standard deviation of a weight's mean color, over its mean. The demo's pearl has about 0.2, and up to 0.4 near the horizon, or 0.7 with a fade. Among materials with random, jagged curves, half had under 0.9, and the worst had 206.

**A direction's F32s blur the sharpest highlight,** for a viewer within a tenth of a degree of the horizon. There we saw the mean weight off by up to 2%, and the density's sum by up to 14%.

## Try it

    stet build demo/main.stet -o tmp/demo && tmp/demo
    stet build bench/main.stet -o tmp/bench && tmp/bench

The demo encodes a made-up pearl, and draws it above its decoded twin in pearls.ppm. In window.ppm it compares rays that follow the cosine, on the left, with rays that follow the shine. The benchmark encodes 1,458,000 rows of that pearl. These are its figures on four cores of an AMD EPYC:

| Bytes | Terms | Error | Encoding | One lookup | In a batch |
|-:|-:|-:|-:|-:|-:|
| 512 | 4 | 0.0195 | 0.4 s | 27 ns | 9 ns |
| 1,016 | 8 | 0.0053 | 0.9 s | 27 ns | 9 ns |
| 2,024 | 16 | 0.0030 | 2.1 s | 31 ns | 10 ns |

Making a sampler takes about 3 ms, and with eight terms it keeps about 51 KB. A draw takes about 155 ns, and a density about 13 ns.

## What's proved

`stet prove` checks these, assuming that Stet's libraries are right, and that parallel work gives a plain loop's result.

**Lookups** keep these rules, whatever the bytes and the fade:

- Swapping the light and the viewer gives exactly the same value, and a batch gives the same bits as single lookups.
- No value is negative, infinite or NaN. It's black if either direction is below the surface.
- A fade never brightens a lookup, and dims all three colors by the same factor. That's 1 until a direction is past where the fade starts, and then follows the lower one's cosine. An angle of 90 gives the very same material as `decode` does.
- `decode_faded` refuses exactly the bytes that `decode` refuses, and an angle that's outside 0 to 90 or NaN.

**Encodings** keep these:

- Unmeasured rows have no influence.
- The bytes never exceed the budget, and always decode. Room for a term is left unused only after six tries have failed to find one that's worth keeping.
- The reported error is that of the bytes, after rounding, and a larger budget never gives a larger one. `encoding.errors[0]` is the error with no terms, and `errors[n]` is the one that a budget for n terms gives.
- Each added term lowers the error, and leaving out any one kept term raises it. A gray table's unfaded lookups are exactly gray. The encoder checks these three rules on every call, and drops a new term that fails.
- `encode` refuses exactly these: a budget under 134 bytes, a table with no measured row, and a measured row that's below the surface or has a value that's outside 0 to 1e28 or NaN.

**Rays** keep these, whatever the material, the directions and the numbers:

- A drawn ray is above the horizon, and its density has the same bits as `density` gives. Its weight follows the formula above exactly, and is finite and never negative.
- There's no ray for a viewer below the surface, a material with no terms, or a number that's outside 0 to 1 or NaN.
- `density` is 0 if either direction is below the surface or there are no terms. Otherwise it's positive and finite.

Encoding, decoding, looking up, making a sampler, `draw` and `density` always end. They never panic, short of running out of memory or the three mistakes above. Lookups, `draw` and `density` change nothing, and in this package's own build they don't allocate.

## What's only tested

`stet test --scripts` tests these, which no proof covers. All of its tables are made up, and none is from a real instrument.

- A decoded material looks like its table, gray ones included, and the tries find enough terms to use the budget.
- Highlights and matte tables are held as close as Limits says.
- Lookups read the curves as the format says, and a fade starts at the angle that you gave.
- The error follows its formula over every measured row, and is finite and never negative.
- Stored bytes give the same lookups, rays and densities from one version to the next.
- The same rows in the same order give the same bytes, on any number of cores.
- Bytes that are cut short or have a flipped bit are refused.
- Draws do give rays, which have unit length and come as often as their density says, so no light is lost or invented.
- The noise of rays is at most 0.6 for the pearl with the viewer up to 80 degrees from the normal, and for a matte material up to 88. It's at most 2 for the sharpest highlight at 45.

Times and sizes in memory are only measured.
