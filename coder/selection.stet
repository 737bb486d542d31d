// Decides how many terms to keep. It judges the fit's proposals only by their rounded bytes, which
// it looks up at every measured point just as a renderer would.

import random
import ./fit { Fit }
import ./material { from_terms }
import ./measurements { NoiseFloor, Point, error_of }
import ./moments
import ./term { term_size }

// `errors[n]` is the error that there was with n terms.
pub data Selection { terms: List<u8>, errors: List<F64> }

// A proposal can fail by bad luck in its seed, so it takes this many in a row to stop.
const max_misses = 6

pub fn select(points: [Point], max_terms: Int, noise_floor: NoiseFloor) -> Selection {
  require not points.is_empty(), max_terms >= 0

  claim result.terms.size == (result.errors.size - 1) * term_size
  claim result.errors.size - 1 <= max_terms
  claim every n in 1..result.errors.size { result.errors[n] < result.errors[n - 1] }
  claim identical(
    result.errors[result.errors.size - 1],
    error_of(from_terms(result.terms), points, noise_floor),
  )

  sums = moments.of(points, noise_floor)
  var fit = Fit(sums), rng = random.new(0), misses = 0
  var terms = List<u8>()
  var errors: List<F64> = [error_of(from_terms(terms), points, noise_floor)]
  while errors.size <= max_terms and misses < max_misses {
    invariant terms.size == fit.term_count() * term_size

    misses += 1
    var grown = fit
    proposal = grown.grow(sums, edit rng) else continue
    error = error_of(from_terms(proposal), points, noise_floor)
    if error < errors[errors.size - 1] {
      (fit, terms, misses) = (grown, proposal, 0)
      errors.push(error)
    }
  }

  Selection { terms, errors }
}
