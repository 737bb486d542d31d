// Proposes terms for a table, one more each time. The encoder decides which to keep.

import random
import ./cell { Cell }
import ./fit { Fit }
import ./matte { Matte }
import ./measurements { NoiseFloor, Point }
import ./term { term_size }

// A matte table has no curves to fit, so its terms are worked out directly.
pub type Proposer = matte(Matte) | fit(Fit)

pub fn Proposer.new(points: [Point], cells: [Cell], noise_floor: NoiseFloor) -> Proposer {
  matte = Matte.of(points) else return :fit(Fit(points, cells, noise_floor))
  :matte(matte)
}

pub fn Proposer.term_count(self) -> Size {
  match self {
    :matte(matte) => matte.term_count()
    :fit(fit) => fit.term_count()
  }
}

// Returns one more term than the last time, rounded, end to end. Any of them may have changed.
pub fn Proposer.grow(
  edit self,
  cells: [Cell],
  noise_floor: NoiseFloor,
  edit rng: random.Rng,
) -> List<u8> {
  claim @term_count() == (old self).term_count() + 1
  claim result.size == @term_count() * term_size

  match edit self {
    :matte(matte) => matte.grow()
    :fit(fit) => fit.grow(cells, noise_floor, edit rng)
  }
}
