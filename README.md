# luster

Packs a table of measured shine, such as a pearl's, into about a kilobyte that a renderer looks up directly, and draws rays from.

It rearranges the table around the mirror direction and fits a sum of terms. Each term is a product of three short nonnegative curves, rounded on a logarithmic scale. Terms are added until the byte budget runs out, or until no other is found that lowers the error.

## Use it

Add the package with `stet add PATH/TO/luster pearls/luster`.

```stet
import pearls/luster { Direction, Row }

fn main() {
  // Rows can be at any angles, in any order. The surface's normal is +z.
  light = Direction.from_degrees(30.0, 0.0)
  rows = [
    Row { light, view: Direction.from_degrees(30.0, 180.0), reflectance: [4.0, 3.2, 3.9] },
    Row { light, view: Direction.from_degrees(50.0, 180.0), reflectance: [0.5, 0.3, 0.4] },
    Row { light, view: Direction.from_degrees(60.0, 90.0), reflectance: [0.2, 0.2, 0.1] },
    Row { light, view: light, reflectance: none },  // Not measured: the camera hid the lamp.
  ]

  encoding = luster.encode(rows, 400)
  Console.print("{encoding.bytes.size} bytes, {encoding.term_count()} terms")  // 386 bytes, 3 terms

  material = luster.decode(encoding.bytes)
  color = material.reflectance(light, Direction.from_degrees(50.0, 180.0))
  Console.print(color.map(value => value.to_fixed(2)).join(" "))  // 0.50 0.30 0.40
}
```

- Reflectance is per steradian, in linear red, green and blue, without the cosine of the light's angle. The surface is taken to have no grain.
- Pass a reading that you know failed as `none`. A zero counts as a measurement, but a few don't outvote the rest: with one row in 100 zeroed, the demo's pearl keeps 97% of its brightness.
- `Direction.of(x, y, z)` makes a direction from a vector.
- `material.reflectances(lights, views, edit out)` looks up a batch, about three times as fast.
- `encoding.error()` is the root mean square of `ln((decoded + noise_floor) / (measured + noise_floor))`, over each color of each measured row. So too dark and too bright by the same factor count alike: 0.02 is about 2%, and 0.69 is a factor of 2. It can exceed 1. Check it, since `encode` doesn't refuse a poor fit.
- The floor is `encode`'s third argument, 0.01 unless you give it. It's best near the noise of your readings, in their units.
- An encoding takes 8 bytes, and 126 for each term. The format is described in coder/container.stet, term.stet and log_scale.stet.

## Fade the rim

Instruments often stop at 60 or 70 degrees from the normal. Past that, lookups are guesses, and often too bright. `decode_faded` dims them, from an angle that you give down to black at the horizon.

```stet
import pearls/luster { Direction, Row }

fn main() {
  up = Direction.from_degrees(0.0, 0.0)
  bytes = luster.encode([Row { light: up, view: up, reflectance: [0.4; 3] }], 134).bytes
  unfaded = luster.decode(bytes)
  faded = luster.decode_faded(bytes, 80.0)  // In degrees from the normal.

  (inside, rim) = (Direction.from_degrees(75.0, 0.0), Direction.from_degrees(85.0, 0.0))
  shares = [(up, inside), (up, rim), (rim, up)].map(((light, view)) => {
    faded.reflectance(light, view)[0] / unfaded.reflectance(light, view)[0]
  })

  Console.print(shares.map(share => share.to_fixed(2)).join(" "))  // 1.00 0.50 0.50
}
```

- Past the angle, a lookup is multiplied by the cosine of the zenith, over the cosine of the angle. Batches and the weights of rays fade too.
- **A low light fades just as a low viewer does,** so that the two can still be swapped. The zenith is that of whichever is lower in the sky.
- The angle is from 0 to 90, and 90 fades nothing. Any other, or NaN, fails with `BadFadeAngle`, which prints its reason.
- The fade isn't in the bytes, so you can decode them again with another angle. `encoding.error()` is that of the unfaded material.

**A fade can do harm, even where the rim wasn't measured.** It dims good guesses as much as bad ones, and spoils a rim that was measured. Here is the error in 1,024 bytes from rows 5 degrees apart, with the viewer from 80 to 90 degrees and the light anywhere:

| Table | Unfaded | Faded from 80 |
|-|-:|-:|
| The demo's pearl, measured to 60 degrees | 0.87 | 0.64 |
| The same, to 70 | 0.68 | 0.68 |
| The same, to 80 | 0.35 | 0.82 |
| A matte 0.2, measured to 60 | 0.00 | 1.15 |

Even the pearl's gain is partly luck. With an earlier version's bytes for the first table, the fade raised the error from 0.70 to 0.79. So look at your own material both ways.

## Draw rays

A `Sampler` chooses light directions that follow the shine.

```stet
import pearls/luster { Direction, Row, Sampler }
import random

fn main() {
  // One row makes a matte material, which reflects pi times its reflectance.
  view = Direction.from_degrees(60.0, 0.0)
  encoding = luster.encode([Row { light: view, view, reflectance: [0.2, 0.1, 0.1] }], 134)
  sampler = Sampler(luster.decode(encoding.bytes))  // Prepare each material once.

  var rng = random.new(1), red = 0.0
  for _ in 0..10_000 {
    // No ray counts as a weight of zero, so don't draw again in its place.
    ray = sampler.draw(view, [rng.float(), rng.float(), rng.float()]) else continue
    sky = if ray.light.x > 0.0 { 2.0 } else { 0.0 }  // Half of the sky is lit.
    red += ray.weight[0] * sky / 10_000.0
  }

  Console.print(red.to_fixed(1))  // 0.6

  lamp = Direction.from_degrees(30.0, 180.0)
  Console.print(sampler.density(lamp, view).to_fixed(1))  // 0.3
}
```

- `draw` takes three numbers from 0 to 1, ends included, and returns a ray or none. The first picks a patch of the sky, and the other two pick a place in it.
- A ray has its `light`, its `density` per steradian, and its `weight`: the lookup, times the cosine of the light's zenith, over the density. The last two are F64s, so that the faintest and the brightest materials fit.
- `density(light, view)` is for weighing rays that you aim at lamps. It takes the light first, as a lookup does, but here the order matters.
- A sampler keeps its material, so look up in `sampler.material`. With eight terms it keeps about 51 KB in all.
- Noise is the standard deviation of a weight's mean color, over its mean. The demo's pearl has about 0.2 with the viewer up to 80 degrees from the normal, and up to about 0.4 nearer the horizon, or 0.7 with a fade.

## Limits

**A floor far below the values can spoil a fit.** Keep it above a millionth of the brightest value. The reported error shows each of these:

- Some tables with zeros are fitted poorly, though a few terms describe them. Of 100 drawn tables of four terms, one was with values up to 10,000 times the floor (and none of 500 more), one was at 6 million times (raw 16-bit counts, at the default floor), and up to six were from a billion times on. Their errors were from 0.4 to 8.7. Tables of two terms were all fitted up to 1e20 times.
- One rounded curve spans a factor of about 4 billion. If the values above the floor span more, the dimmest can be lost, even a whole color.
- The lower the floor, the more each zero counts. With one row in 100 zeroed and a floor of 1e-6, the pearl keeps 90% of its brightness. A shadow's hard edge costs more too.

**The error covers only the measured rows.** Any other lookup is a guess, which isn't capped, and **can have a false tint.** These are the worst that we saw on the demo's pearl, with 1 to 16 terms, and they aren't bounds:

| Rows apart | Where | Too bright | Too dark |
|-|-|-|-|
| 7.5 to 15 degrees | Between the rows | 29 times the truth | Black |
| 20 degrees | Between the rows | 8 times the truth | Black |
| 7.5 to 20 degrees | Past the last row, toward the horizon | 180 times the truth, or 1.7 times the brightest measurement | Black |

One color can be right where another is almost black. With four terms or more, the worst tint between the rows had a color 28 times too strong beside another on grids of up to 15 degrees, and 840 times on a 20-degree one.

Some guesses are held closer:

- **A highlight between two measured ones** is kept near them, if the table has rows in the mirror direction. For the pearl on a grid of up to 15 degrees, in 512 bytes or more, each color is at least a quarter of the dimmer and at most four times the brighter. Fewer terms may not even fit the measured highlights. A coarser grid's highlights are still guesses: on a 20-degree one we now see up to 1.8 times the brighter row, but an earlier version's bytes can have 90 times, so encode those again.
- **A table of one color** has that color everywhere, to within 1%, at any budget. With 1% of noise it's within 10%, or a little more for a value below the floor. If its red, green and blue are over 10,000 times apart, the dimmest can be further off, or lost, but it's still one color.
- **A gray table** is gray everywhere, though its brightness is still a guess. That takes the very same red, green and blue in each row.

**A table that fits badly can be slow to encode in a large budget,** since each new term refits all the others, and the encoder goes on while it gains anything. One of 54,000 rippled rows took 0.3 s in 1,024 bytes and 11 s in 16 KB, for 13% less error. Another, on a slower machine, took 0.8 s and 44 s, for only 2% less. Try a small budget first.

**Rays can be noisy where the shine is a thin band along the horizon.** Preparing can miss such a band, which then gets few rays. Their mean is still right, but slow to settle. Of 400 materials with random, jagged curves, half had a noise under 0.9, one in ten had over 2.3, and the worst had 206.

**A direction's F32s blur the sharpest highlight,** for a viewer within a tenth of a degree of the horizon. There we saw the mean weight off by up to 2%, and the density's sum by up to 14%. That's an accepted exception to the rule that no light is lost.

## Try it

    stet build demo/main.stet -o tmp/demo && tmp/demo
    stet build bench/main.stet -o tmp/bench && tmp/bench

The demo encodes a made-up pearl, and draws it above its decoded twin in pearls.ppm. In window.ppm it draws the decoded pearl under a sky with a bright window, with 16 rays a pixel: by the cosine on the left, and by the shine on the right. The benchmark uses the same pearl's table of 1,458,000 rows. On four cores of an AMD EPYC:

| Bytes | Terms | Error | Encoding | One lookup | In a batch |
|-:|-:|-:|-:|-:|-:|
| 512 | 4 | 0.0195 | 0.4 s | 27 ns | 9 ns |
| 1,016 | 8 | 0.0053 | 0.9 s | 27 ns | 9 ns |
| 2,024 | 16 | 0.0030 | 2.1 s | 31 ns | 10 ns |

With 4 to 16 terms, preparing for rays takes about 3 ms, a draw about 155 ns, and a density about 13 ns. A program that never makes a `Sampler` has none of its code.

## What's proved

Of lookups, whatever bytes they came from, and with or without a fade:

- Swapping the light and the viewer gives exactly the same value.
- A batch gives the same bits as single lookups.
- No value is negative, infinite or NaN. It's black if either direction is below the surface.

Of fades:

- A fade never brightens a lookup, and dims all three colors by the same factor.
- A lookup is unchanged until the light or the viewer is past where the fade starts. From there, it follows the cosine of the lower one's zenith, down to black. That the fade starts at the angle that you gave is only tested.
- An angle of 90 gives the very same material as `decode` does.
- `decode_faded` refuses exactly these: bytes that `decode` refuses, and an angle that's outside 0 to 90 or NaN.

Of encoding:

- Two tables that differ only in their unmeasured rows have the same encoding.
- The bytes never exceed the budget, and always decode.
- The reported error is that of the bytes, after rounding. `encoding.errors[0]` is the error with no terms, and `errors[n]` is the one that a budget for n terms gives.
- Each added term lowers that error, and leaving out any one kept term raises it. The encoder checks both on every call, and drops a new term if either fails.
- If every measured row is gray, so is every unfaded lookup, exactly. The encoder checks its terms for that on every call, and drops a new term that fails. That a gray table is still fitted well is only tested.
- A larger budget never gives a larger error.
- Room for a term is left unused only after six tries have failed to find one that's worth keeping.
- `encode` refuses exactly these: a budget under 134 bytes, a table with no measured row, and a measured row that's below the surface or has a value that's outside 0 to 1e28 or NaN.

Of rays, whatever the bytes, the fade, the directions and the numbers:

- A drawn ray is above the horizon. Its density is positive and finite, and has the same bits as `density` gives for that light.
- Its weight is exactly the usual lookup, with any fade, times the cosine, over that density. It's finite and never negative.
- There's no ray for a viewer below the surface, a material with no terms, or a number that's outside 0 to 1 or NaN.
- `density` is 0 if either direction is below the surface or there are no terms. Otherwise it's positive and finite, so it's never 0 for a light that the material reflects.

Encoding, decoding, looking up, making a `Sampler`, `draw` and `density` always end. They never panic, short of running out of memory or one of the mistakes in the next section. Lookups, `draw` and `density` change nothing in the material or the sampler, and the compiler checks for this package's own build that they don't allocate.

**What the proofs don't say:**

- That a decoded material looks like your table. How well the curves fit is only tested, and a lookup between the rows can be far off even when the error is tiny (see Limits).
- That a lookup reads the curves as the format says, or that the error follows the formula above, over every measured row. Both are only tested.
- That damaged bytes are refused. That's only tested.
- That lights are drawn as often as their density says, or even that a draw ever gives a ray. So it's only tested that no light is lost or invented.

The proofs assume that Stet's libraries are right, and that parallel work gives a plain loop's result.

## What's checked at run time

A caller's mistake in one of these is a panic: a batch's three lists have the same size, the noise floor is positive and finite, and the angles given to `Direction.from_degrees` are finite.

## What's only tested

- Lookups match a plain reading of the format. The reported error matches its formula, and is finite and never negative.
- Lookups, rays and densities have the bits that they had in earlier versions, for 2,000 pairs of directions on each of two materials, and on one with a fade.
- The bytes and errors are the same on 1, 2, 3, 4 and 16 cores, for one table of 250,000 rows.
- How well the curves fit, and that the tries find enough terms to use the budget. That includes 500 tables that were made from one term with zeros in it, 48 from two terms in units up to 65,535, 32 with stray readings, 60 with shadows or ripples, one with room for 24 terms, and 60 coarse ones that mustn't have a glint beside the highlight. All the tables in the tests are made up, and none is from a real instrument.
- The guesses that Limits says are held closer: highlights on 156 tables of pearls, 600 tables of one color, and 527 of one color with noise.
- Rays have unit length, and are drawn as often as their density says. Each color's mean weight is the light that the material reflects. That's over a million draws each, for the demo's pearl, a flat material, the sharpest highlight, two materials with a faint color, and 60 with jagged curves. With a fade, it's for a flat material and 18 with jagged curves.
- The noise of rays is at most 0.6 for the pearl up to 80 degrees and for a flat material up to 88, and at most 2 for the sharpest highlight at 45. A few viewers are tried with fades too. Their times and a sampler's size are only measured.
- Bytes that are cut short or have a flipped bit are refused.

`stet prove` checks the proofs. `stet test --scripts` runs the tests, including the programs in checks/.
