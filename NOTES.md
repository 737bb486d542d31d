# Notes

## Open questions
- **Does a pearl have a grain?** The spec doesn't say which angles the table has. We take the surface to look the same when it's spun about its normal or seen in a mirror, so three angles describe a pair of directions. Measurements that differ only in those ways are averaged.
- **Does "sample directly" include choosing ray directions?** We read it as looking up a pair of angles, as the spec's second paragraph does. There's no importance sampling.
- **Which error?** We use the root mean square of `(decoded - measured) / (measured + noise_floor)`, over each color of each measured row. An absolute error would spend the whole budget on the highlight.

## Rules that must always hold
1. Swapping the light and the viewer gives exactly the same decoded value.
2. No decoded reflectance is negative, infinite or NaN, whatever bytes it came from.
3. Unmeasured angles have no influence on the fit.
4. A term is kept only if it lowers the error after rounding: the error is lower than it was before the term was added, and leaving out any kept term raises it.
5. The encoded bytes never exceed the budget.
6. Damaged bytes never crash the renderer.

## Other rules
- A lookup is black if the light or the viewer is below the surface. The horizon itself counts as above.
- An unmeasured pair of angles gets a value from the same curves as the measured ones. It's a guess, which the reported error doesn't cover, and it can be far off near a highlight that's narrower than the table's spacing.
- Every measured row counts equally, so angles that are measured more densely are fitted more closely.
- Adding a term refits the earlier ones, so an encoding can't be cut down to a smaller budget. Encode it again.
- A larger budget never gives a larger error. The same rows in the same order give the same bytes, on any number of cores.
- The encoder stops short of the budget once six tries in a row fail to give a term that's worth keeping.
- A table that's black everywhere has no terms, and takes 8 bytes.
- The fit gives up a little accuracy to keep each curve smooth, and each term from being far brighter than what was measured.
