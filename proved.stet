// The rules that compare two calls. This file is only here for its proofs.

import ./luster { Direction, Material }

pub proof fn light_and_viewer_can_be_swapped(
  material: Material,
  light: Direction,
  view: Direction,
) {
  claim identical(material.reflectance(light, view), material.reflectance(view, light))
}
