// Estimates which patches a viewer's light comes from. A poor estimate makes rays noisier, but it
// can't change their mean, since a ray's density comes from the lottery that really drew it.

import ./angles { Direction }
import ./material { Material }
import ./patches { Patch, density_in, light_in, patch_count }

// Returns the share of rays that each patch deserves. They add up to 1, or are all zero.
pub fn shares_for(material: Material, view: Direction) -> [F64; patch_count] {
  var reflected = [[0.0; 3]; patch_count], totals = [0.0; 3]
  for patch in 0..patch_count {
    reflected[patch] = reflected_from(patch, material, view)
    for channel in 0..3 { totals[channel] += reflected[patch][channel] }
  }

  // Half of the rays follow the brightness. The colors split the other half evenly, so that a faint
  // one's highlight isn't starved by a bright one.
  var shares = [0.0; patch_count]
  brightness = totals[0] + totals[1] + totals[2]
  color_count = F64(totals.count(total => total > 0.0))
  for channel, total in totals {
    if total == 0.0 { continue }
    scale = 0.5 / brightness + 0.5 / (color_count * total)
    for patch in 0..patch_count { shares[patch] += scale * reflected[patch][channel] }
  }

  shares
}

// The lookup times the cosine, summed over a patch. The gloss curve is straight across a ring, so
// four lights can't miss a highlight.
fn reflected_from(patch: Patch, material: Material, view: Direction) -> [F64; 3] {
  var sums = [0.0; 3]
  for (outward, around) in [(0.125, 0.6875), (0.375, 0.9375), (0.625, 0.5625), (0.875, 0.8125)] {
    light = light_in(patch, view, outward, around) else continue
    scale = F64(light.z) / (4.0 * density_in(patch, light, view))
    for channel, value in material.reflectance(light, view) { sums[channel] += scale * value }
  }

  sums
}
