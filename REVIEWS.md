# Reviews

## 2027-01-08, of 7cd1ce4

Directions are (zenith, azimuth) in degrees. A "grid of step s to z" has the light at (0 to z, 0) and the viewer at (0 to z, 0 to 180), in steps of s with both ends included. The floor is the default, and the budget is 1,024 unless it's given.

### Bug: a table that's the same everywhere gets a black ring, if it has rows on the horizon

- **Input:** a grid of step 5 to 90, whose 13,357 rows are all `[0.2, 0.2, 0.2]`. Encode it, decode it with no fade, and look up the light (30, 0) with a viewer at azimuth 90.
- **Right answer:** 0.2 at every zenith. The rows cover the whole sky and all agree, and one term holds that exactly. The same table without its rows at 90 does give 0.2 everywhere.
- **What it did:** it's almost black just inside the horizon, and `error()` is 0.0001, so nothing warns of it.

  | Viewer's zenith | 80 | 85 | 87 | 88 | 89 | 90 |
  |-|-|-|-|-|-|-|
  | Step 5 to 90 | 0.200 | 0.200 | 0.144 | 0.081 | **0.0013** | 0.200 |
  | Step 15 to 90 | 0.200 | **0.044** | **0.00005** | **0.00005** | **0.0013** | 0.200 |
  | Step 5 to 85, or 15 to 75 | 0.200 | 0.200 | 0.200 | 0.200 | 0.200 | 0.200 |

Step 10 does the same as step 5, and so does a budget of 134. Steps 2 and 3 are right. The demo's pearl dips there too, to 0.42 of the truth with step 5, and to 0.18 with step 15. README.md warns that a lookup between rows is a guess, and can be black. I count this as a bug all the same, since no row suggests anything but 0.2, and adding correct rows turns a right answer into a wrong one.

### For the owner to decide

README.md or NOTES.md names each of these gaps, and each could hurt a user.

1. **A highlight can be black between rows.** Encode the demo's pearl on a grid of step 10 to 80, in 512 bytes. The light (75, 0) and the viewer (75, 180) give under 1e-12, where the truth is 194, and the rows on either side are 72 and 671. The reported error is 0.05. With step 15 to 75 and 1,024 bytes, the error is 0.003, and the highlight at 67 degrees is 0.77 and not 43.
2. **A larger budget can add a glint where nothing was measured.** Take 86 rows of `[0.3, 0.2, 0.1]`, with the viewer at the normal and the light at 0 to 85. The light (51, 0) and the viewer (17, 180) give 11 times that color, with an error of 0.0009. In 134 or 512 bytes, the worst that I found was 2.2 times.
3. **A low light fades too, which the ticket didn't ask for.** Flat, faded from 60, with the light at 80 and the viewer at 20, gives 0.347, where the ticket's rule gives 1. So a low lamp dims the middle of the pearl, and not just its rim. The ticket and SPEC.md's swap can't both hold, and NOTES.md already asks which should.
4. **A fade can do harm even where the rim wasn't measured.** README.md's table of errors reproduces exactly, but its gain at 60 and 70 degrees is fragile. With `pearl.measure(18, 0.01)` cut at 60, fading from 80 raises the rim's error from 0.73 to 0.78. With a grid of step 5 to 60, it raises it from 0.70 to 0.79. It did harm in 4 of the 14 tables that I cut at 60 or 70.

### What else I tried, and found nothing in

- README.md's three examples from another project, the demo and the benchmark.
- 13 made-up materials, from matte to a mirror, each on 13 layouts of rows: grids, one plane, one lamp, random angles and just three rows.
- Units from 1e-38 to 1e22, floors from 1e-45 to 1e30, shuffled and tripled rows, noise up to 20%, zeroed rows, one stray bright row, and a highlight that's left unmeasured.
- 1,000 tables of 1 to 8 rows, and 6,400 of repeats that are up to 9,000 times apart, half of them spun about the normal. Repeats came within about 2% of their geometric mean.
- Budgets up to a million bytes. The slowest encoding took 12 s, for 49 terms from 1,458,000 rows.
- Fade angles at and just past both ends. The rays' noise stayed within NOTES.md's limits for 14 fade angles, with 161 viewers each.
- The rays' means against a plain sum, for six encoded materials, three fades and five viewers. All were within 1%.

## 2027-01-08, a second look, of 8bf0070

Directions, grids, the floor and the budget are as above. The code hasn't changed, so the bug above is still open. README.md warns that a lookup between rows is a guess, and both bugs here are between rows. I count them since each breaks something that every row agrees on, with a tiny reported error.

### Bug 1: a table that's the same everywhere has dark holes and glints, even with no rows on the horizon

This is wider than the bug above, so a mend for the horizon alone would leave it.

- **Input:** grids whose rows are all `[0.2, 0.2, 0.2]`. For 1% noise, multiply each value by `1 + 0.01 * (2 * rng.float() - 1)`, from `random.new(1)`. Go by the light's zenith, then the viewer's, then the azimuth, then the color.
- **Right answer:** 0.2, to within the noise. Each lookup below is inside the measured angles, and one term holds the table exactly. A grid of step 5 to 80 does give that at the viewer (30.15, 180), with or without the noise.
- **What it did,** in green:

  | Grid | Rows | Light | Viewer | Lookup | `error()` |
  |-|-:|-|-|-:|-:|
  | Step 30 to 60 | 63 | (45, 0) | (25, 0) | **0.0011** | 0.00006 |
  | Step 30 to 60 | 63 | (55, 0) | (55, 112) | **1.18** | 0.00006 |
  | Step 10 to 80 | 1,539 | (30, 0) | (30.15, 180) | **0.112** | 0.0001 |
  | Step 10 to 80, 1% noise | 1,539 | (30, 0) | (30.15, 180) | **0.0022** | 0.005 |

The last two are a narrow dip beside the mirror direction, which is itself right. With no noise, every grid that I tried of step 7.5 or more dips somewhere to two thirds of 0.2, or less.

### Bug 2: a gray table decodes in strong colors

- **Input:** a grid of step 20 to 80, which has 250 rows. Each is `[b, b, b]`, where b is the blue of `pearl.reflectance(light, view)`. Look up the light (78, 0) and the viewer (73, 142).
- **Right answer:** a gray, of about 0.108. No row has any color, and a shift in color is what the seller is showing to buyers. README.md's limits only speak of too bright and too dark.
- **What it did:** it gave a bright green, `[0.052, 2.557, 0.168]`, with an error of 0.0014. In 512 bytes, the same table was gray at every angle that I tried.

It's rare. Of 96 encodings of gray tables, of step 7.5 to 20, four had one color over 4 times another somewhere. All four were of step 15 or 20, and were worst with the light past 70.

### For the owner to decide

1. **Spinning a table can change its highlight 300-fold.** Take the demo's pearl on a grid of step 20 to 80. The light (70, 0) and the viewer (70, 180) give a green of 5.6, where the truth is 72. Add 45 to every azimuth in the table, keep its values, and the same lookup gives 1,640. The errors are 0.003 and 0.002. That's 23 times the truth, where README.md's worst between rows is 10 times, for finer grids. On a grid of step 10, spinning moved a lookup 7-fold, and on one of step 5 it made no difference.
2. **A budget far over a kilobyte can take minutes,** if the table fits badly. A table of 54,900 rippled rows took 0.4 s for 1,024 bytes, 25 s for 16 KB and 111 s for 64 KB. The last step only took the error from 0.659 to 0.655. README.md's times stop at 16 terms.

### What else I tried, and found nothing in

- 800 tables of GGX, Beckmann, Phong, Blinn and retroreflecting lobes, with black or pure-colored bodies. Sharp retroreflectors fit badly, and the error says so. The rest had errors under 0.08, though a row on the flank of a very sharp highlight can be off 60-fold.
- Tables looked up in the sharpest highlight, five rounds of decoding and encoding again, a six-angle instrument, and a million rows at one pair of angles.
- Rays from 75 encodings of the pearl, in 134 to 2,048 bytes, with the viewer to 80. The noise was at most 0.32, and none reflected more light than it got, by the mean of its colors.
- The times of preparing, drawing and densities for 15 materials, in units from 1e-26 to 1e25. All were within NOTES.md's limits.
- The least and greatest Int as budgets, zeniths such as -90, 450 and 1e300, -0 as a height or a fade angle, draws at 0 and 1, and bytes that are doubled or lack a term's length.
