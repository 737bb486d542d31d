// Packs a table of measured shine into a few nonnegative curves that a renderer looks up directly.

pub module

import ./coder/angles
import ./coder/material

pub type Direction = angles.Direction
pub type Material = material.Material
pub type Rgb = material.Rgb
