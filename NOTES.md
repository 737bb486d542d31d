# Notes

## Open questions
- **Does the rule for highlights have to hold in under 512 bytes?** The ticket gives no budget for it, and its cases start at 512. One term can't fit even the measured highlights together with the pearl's body: on a 10-degree grid in 134 bytes, a highlight falls to 0.15 of the dimmer row. So the rule is only promised from 512 bytes.
- **Is one color enough, where the format can't hold the measured one?** One term holds red, green and blue to within 1% if they're up to 10,000 times apart. Past that it can be 2% off, and past 4 billion the dimmest is black. More terms mend that, but rule 4 refuses one whose gain is too far below the noise floor to show in the error. Rule 14 still holds.

## Rules that must always hold
1. Swapping the light and the viewer gives exactly the same decoded value, with or without a fade.
2. No decoded reflectance is negative, infinite or NaN, whatever bytes it came from.
3. Unmeasured angles have no influence on the fit.
4. A term is kept only if it lowers the error after rounding: the error is lower than it was before the term was added, and leaving out any kept term raises it. The error is the one in logarithms that README.md gives.
5. The encoded bytes never exceed the budget.
6. Damaged bytes never crash the renderer.
7. The reported error is that of the encoded bytes. It's finite, and never negative.
8. Room for a term is left unused only when the encoder has tried for another and found none.
9. No light is lost or invented, in any color, however faint: every direction that shines can be drawn, and is drawn as often as its density says. The owner has accepted one exception: the blur of the sharpest highlight, for a viewer within a tenth of a degree of the horizon.
10. A drawn ray's density has the same bits as the one that's asked for, and its weight is the usual lookup, with any fade, times the cosine of the light's zenith, over that density.
11. No bytes that decode, and no directions or numbers, make preparing, drawing or asking crash, hang, or give a negative, infinite or NaN density or weight.
12. A fade never brightens a lookup, and dims all three colors by the same factor.
13. Bytes that were encoded before give the same lookups, rays and densities as before, bit for bit. A fade angle of 90 changes none of them.
14. If all measured rows have one color, every unfaded lookup above the surface has one color, to within 1%.
15. If all measured rows are gray, each lookup's three colors are within 1% of each other.

## Other rules
- A lookup is black if the light or the viewer is below the surface. The horizon itself counts as above.
- A fade angle is from 0 to 90 degrees, ends included. Any other, or NaN, is refused with a reason. If the bytes are damaged too, that's the reason given.
- A low light fades just as a low viewer does, so that the swap stays exact. The owner has settled that.
- When the lower of the light and the viewer is past the fade angle, a lookup is multiplied by the cosine of that one's zenith, over the cosine of the angle. Batches fade alike.
- A fade belongs to one decoded material, and has no part in the bytes or the reported errors.
- The surface has no grain: it looks the same when it's spun about its normal or seen in a mirror. Measurements that differ only in those ways count as repeats.
- Repeats decode as their geometric mean, taken with the noise floor added, so 1 and 3 give 1.734. If they're more than a factor of about 10,000 apart, the fit can stop short of that, on the dark side.
- Every measured row counts equally, so angles that are measured more densely are fitted more closely.
- Adding a term refits the earlier ones, so an encoding can't be cut down to a smaller budget. Encode it again.
- A larger budget never gives a larger error. The same rows in the same order give the same bytes, on any number of cores.
- The encoder stops short of the budget once six tries in a row fail to give a term that's worth keeping.
- A table of one color decodes as that color, to within 1% in each of red, green and blue, at any budget, if those that aren't zero are within a factor of 10,000 of each other. It takes at most three terms.
- With up to 1% of noise, a table of one color decodes as that color to within 10%. A value that's below the noise floor can be a little further off.
- Other guesses between the rows aren't capped.
- A table that's black everywhere has no terms, and takes 8 bytes.
- On the demo's pearl, on a grid of up to 15 degrees and in 512 bytes or more, a highlight between two measured ones is at least a quarter of the dimmer and at most four times the brighter, in each color. A row counts as a highlight if its halfway vector is within 0.075 degrees of the normal.
- The fit gives up a little accuracy to keep each curve smooth, the more so the less the table varies, and each term from being far brighter than what was measured.
- A light on the horizon has a positive density, since it counts as above. It would weigh nothing, so a draw that lands exactly there gives no ray.
- A material whose terms are all black still gives rays, which weigh nothing. Only one with no terms never does.
- For eight terms, preparing for rays takes at most 20 ms and keeps at most 64 KB. A draw or a density takes at most as long as ten single lookups. A program that only decodes and looks up pays nothing for rays.
- The noise of the rays is at most 0.6 for the demo's pearl with the viewer up to 80 degrees from the normal, and for a flat material up to 88. For the sharpest highlight that the format holds, it's at most 2 at 45 degrees.
