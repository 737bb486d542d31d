// Packs a table of measured shine into a few nonnegative curves that a renderer looks up directly.

pub module

import ./coder/angles

pub type Direction = angles.Direction
