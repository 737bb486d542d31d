// Packs a table of measured shine into a few nonnegative curves that a renderer looks up directly.

pub module

import ./coder/angles
import ./coder/container
import ./coder/material

pub type Direction = angles.Direction
pub type Material = material.Material
pub type Rgb = material.Rgb
pub type Damaged = container.Damaged

// Reads encoded bytes. It only expands the curves, and never rebuilds the table.
pub fn decode(bytes: [u8]) -> Material fails Damaged {
  material.from_terms(container.unwrap(bytes))
}
