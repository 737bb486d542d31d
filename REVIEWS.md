# Reviews

## 2027-01-08, of 7cd1ce4

Directions are (zenith, azimuth) in degrees. A "grid of step s to z" has the light at (0 to z, 0) and the viewer at (0 to z, 0 to 180), in steps of s with both ends included. The floor is the default, and the budget is 1,024 unless it's given.

### Bug: a table that's the same everywhere gets a black ring, if it has rows on the horizon

- **Input:** a grid of step 5 to 90, whose 13,357 rows are all `[0.2, 0.2, 0.2]`. Encode it, decode it with no fade, and look up the light (30, 0) with a viewer at azimuth 90.
- **Right answer:** 0.2 at every zenith. The rows cover the whole sky and all agree, and one term holds that exactly. The same table without its rows at 90 does give 0.2 everywhere.
- **What it did:** it's almost black just inside the horizon, and `error()` is 0.0001, so nothing warns of it.

  | Viewer's zenith | 80 | 85 | 87 | 88 | 89 | 90 |
  |-|-|-|-|-|-|-|
  | Step 5 to 90 | 0.200 | 0.200 | 0.144 | 0.081 | **0.0013** | 0.200 |
  | Step 15 to 90 | 0.200 | **0.044** | **0.00005** | **0.00005** | **0.0013** | 0.200 |
  | Step 5 to 85, or 15 to 75 | 0.200 | 0.200 | 0.200 | 0.200 | 0.200 | 0.200 |

Step 10 does the same as step 5, and so does a budget of 134. Steps 2 and 3 are right. The demo's pearl dips there too, to 0.42 of the truth with step 5, and to 0.18 with step 15. README.md warns that a lookup between rows is a guess, and can be black. I count this as a bug all the same, since no row suggests anything but 0.2, and adding correct rows turns a right answer into a wrong one.

### For the owner to decide

README.md or NOTES.md names each of these gaps, and each could hurt a user.

1. **A highlight can be black between rows.** Encode the demo's pearl on a grid of step 10 to 80, in 512 bytes. The light (75, 0) and the viewer (75, 180) give under 1e-12, where the truth is 194, and the rows on either side are 72 and 671. The reported error is 0.05. With step 15 to 75 and 1,024 bytes, the error is 0.003, and the highlight at 67 degrees is 0.77 and not 43.
2. **A larger budget can add a glint where nothing was measured.** Take 86 rows of `[0.3, 0.2, 0.1]`, with the viewer at the normal and the light at 0 to 85. The light (51, 0) and the viewer (17, 180) give 11 times that color, with an error of 0.0009. In 134 or 512 bytes, the worst that I found was 2.2 times.
3. **A low light fades too, which the ticket didn't ask for.** Flat, faded from 60, with the light at 80 and the viewer at 20, gives 0.347, where the ticket's rule gives 1. So a low lamp dims the middle of the pearl, and not just its rim. The ticket and SPEC.md's swap can't both hold, and NOTES.md already asks which should.
4. **A fade can do harm even where the rim wasn't measured.** README.md's table of errors reproduces exactly, but its gain at 60 and 70 degrees is fragile. With `pearl.measure(18, 0.01)` cut at 60, fading from 80 raises the rim's error from 0.73 to 0.78. With a grid of step 5 to 60, it raises it from 0.70 to 0.79. It did harm in 4 of the 14 tables that I cut at 60 or 70.

### What else I tried, and found nothing in

- README.md's three examples from another project, the demo and the benchmark.
- 13 made-up materials, from matte to a mirror, each on 13 layouts of rows: grids, one plane, one lamp, random angles and just three rows.
- Units from 1e-38 to 1e22, floors from 1e-45 to 1e30, shuffled and tripled rows, noise up to 20%, zeroed rows, one stray bright row, and a highlight that's left unmeasured.
- 1,000 tables of 1 to 8 rows, and 6,400 of repeats that are up to 9,000 times apart, half of them spun about the normal. Repeats came within about 2% of their geometric mean.
- Budgets up to a million bytes. The slowest encoding took 12 s, for 49 terms from 1,458,000 rows.
- Fade angles at and just past both ends. The rays' noise stayed within NOTES.md's limits for 14 fade angles, with 161 viewers each.
- The rays' means against a plain sum, for six encoded materials, three fades and five viewers. All were within 1%.
