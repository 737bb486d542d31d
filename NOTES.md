# Notes

## Rules that must always hold
1. Swapping the light and the viewer gives exactly the same decoded value, with or without a fade.
2. No bytes, however damaged, and no directions or numbers make the renderer crash or hang. No reflectance, density or weight is negative, infinite or NaN.
3. Unmeasured angles have no influence on the fit.
4. A term is kept only if it lowers the error after rounding: the error is lower than it was before the term was added, and leaving out any kept term raises it. The error is the one in logarithms that README.md gives.
5. The encoded bytes never exceed the budget, and room for a term is left unused only when the encoder has tried for another and found none.
6. The reported error is that of the encoded bytes. It's finite, and never negative.
7. No light is lost or invented, in any color, however faint: every direction that shines can be drawn, and is drawn as often as its density says. The one exception is the blur of the sharpest highlight, for a viewer within a tenth of a degree of the horizon.
8. A drawn ray's density has the same bits as the one that's asked for, and its weight is the usual lookup, with any fade, times the cosine of the light's zenith, over that density.
9. A fade never brightens a lookup, and dims all three colors by the same factor.
10. Stored bytes keep their meaning: every version gives the same lookups, rays and densities for them, bit for bit. A fade angle of 90 changes none of those.
11. If all measured rows have one color, every unfaded lookup above the surface has one color, to within 1%.
12. If all measured rows are gray, each lookup's three colors are within 1% of each other.

## Other rules
- Measurements that differ only by a spin about the normal, or by a mirror image, count as repeats. Repeats decode as their geometric mean, taken with the noise floor added, so 1 and 3 give 1.734. If they're more than a factor of about 10,000 apart, the fit can stop short of that, on the dark side.
- Every measured row counts equally, so angles that are measured more densely are fitted more closely.
- A row counts as a highlight if its halfway vector is within 0.075 degrees of the normal.
- The fit gives up a little accuracy to keep each curve smooth, the more so the less the table varies, and each term from being far brighter than what was measured.
- Adding a term refits the earlier ones, so an encoding can't be cut down to a smaller budget. Encode it again.
- A matte table takes at most three terms. One that's black everywhere has none, and takes 8 bytes.
- If both the bytes and the fade angle are bad, the bytes are the reason that's given.
- The horizon counts as above the surface, so a light there has a lookup and a positive density. It would weigh nothing, so a draw that lands exactly there gives no ray.
- A material whose terms are all black still gives rays, which weigh nothing. Only one with no terms never does.
- For eight terms, preparing for rays takes at most 20 ms and keeps at most 64 KB. A draw or a density takes at most as long as ten single lookups.
