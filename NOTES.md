# Notes

## Open questions
- **Does a pearl have a grain?** The spec doesn't say which angles the table has. We take the surface to look the same when it's spun about its normal or seen in a mirror, so three angles describe a pair of directions. Measurements that differ only in those ways count as repeats, so a grain is lost, and shows only in the reported error.
- **Does "sample directly" include choosing ray directions?** We read it as looking up a pair of angles, as the spec's second paragraph does. There's no importance sampling.
- **Which error?** We use the root mean square of `(decoded - measured) / (measured + noise_floor)`, over each color of each measured row. An absolute error would spend the whole budget on the highlight. But this one leans dark where rows disagree: repeats of 1 and 3 decode as 1.2, and repeats of 0 and 1 as 0.0001. So one stray zero among the pearl's 50,000 rows leaves a dark spot, and raises the error from 0.5% to as much as 4%. A failed reading has to be passed as `none`. An error in logarithms would treat too dark and too bright alike, but needs another fit.
- **Should a poor fit be refused?** `encode` succeeds however large the error is, so the caller has to read `error()`. The alternative is to fail above a limit that the caller gives.
- **May a guess be brighter than anything that was measured?** We only discourage it. With rows 10 to 15 degrees apart, a value just beside the highlight can be 6 times the brightest measurement, and one past the last row at the horizon can be 40 times the truth. A hard limit would also cut off real peaks between rows.

## Rules that must always hold
1. Swapping the light and the viewer gives exactly the same decoded value.
2. No decoded reflectance is negative, infinite or NaN, whatever bytes it came from.
3. Unmeasured angles have no influence on the fit.
4. A term is kept only if it lowers the error after rounding: the error is lower than it was before the term was added, and leaving out any kept term raises it.
5. The encoded bytes never exceed the budget.
6. Damaged bytes never crash the renderer.

## Other rules
- A lookup is black if the light or the viewer is below the surface. The horizon itself counts as above.
- An unmeasured pair of angles gets a value from the same curves as the measured ones. It's a guess, which the reported error doesn't cover, and it can be far off near a highlight that's narrower than the table's spacing.
- Every measured row counts equally, so angles that are measured more densely are fitted more closely.
- Adding a term refits the earlier ones, so an encoding can't be cut down to a smaller budget. Encode it again.
- A larger budget never gives a larger error. The same rows in the same order give the same bytes, on any number of cores.
- The encoder stops short of the budget once six tries in a row fail to give a term that's worth keeping.
- A table that's black everywhere has no terms, and takes 8 bytes.
- Zeros beside values over some 10,000 times the noise floor can leave a poor fit, with a large reported error, unless one term can describe the table. Raising the floor helps.
- One rounded curve spans about 32 octaves. A table whose values span far more, with a floor below them all, can get no terms and decode as black.
- The fit gives up a little accuracy to keep each curve smooth, and each term from being far brighter than what was measured.
