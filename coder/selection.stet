// Decides how many terms to keep. It judges each proposal by its rounded bytes, which it
// looks up at every measured point just as a renderer would.

import random
import ./cell { Cell, cells_of }
import ./material { from_terms }
import ./measurements { NoiseFloor, Point, error_of }
import ./proposer { Proposer }
import ./term { term_size }

// `errors[n]` is the error that there was with n terms.
pub data Selection { terms: List<u8>, errors: List<F64> }

pub fn select(points: [Point], max_terms: Int, noise_floor: NoiseFloor) -> Selection {
  require not points.is_empty(), max_terms >= 0

  claim result.terms.size == (result.errors.size - 1) * term_size
  claim result.errors.size - 1 <= max_terms
  claim every n in 1..result.errors.size { result.errors[n] < result.errors[n - 1] }
  claim identical(
    result.errors[result.errors.size - 1],
    error_of(from_terms(result.terms), points, noise_floor),
  )

  claim needs_every_term(result.terms, points, noise_floor)
  claim not invents_color(result.terms, points)

  // Every budget goes through the same stages, until it's used up or there are no more.
  claim every n, error in result.errors {
    stage_at(n, points, noise_floor) is some(stage) and identical(error, stage.error)
  }

  claim result.errors.size > max_terms
    or search_ends_at(result.errors.size - 1, points, noise_floor)

  cells = cells_of(points)
  var stage = first_stage(points, cells, noise_floor)
  var errors: List<F64> = [stage.error]
  while errors.size <= max_terms {
    invariant stage_at(errors.size - 1, points, noise_floor) is some(at) and identical(at, stage)

    stage = stage.next(points, cells, noise_floor) else break
    errors.push(stage.error)
  }

  Selection { terms: stage.terms, errors }
}

// Leaving out any one term raises the error.
pub spec fn needs_every_term(terms: [u8], points: [Point], noise_floor: NoiseFloor) -> Bool {
  every index in 0..terms.size / term_size {
    error_of(
      from_terms(terms[..index * term_size] + terms[(index + 1) * term_size..]),
      points,
      noise_floor,
    ) > error_of(from_terms(terms), points, noise_floor)
  }
}

fn invents_color(terms: [u8], points: [Point]) -> Bool {
  require terms.size % term_size == 0

  measurements.is_gray(points) and not from_terms(terms).is_gray()
}

// Where the search stands with some number of terms. It doesn't know the budget.
data Stage { proposer: Proposer, rng: random.Rng, terms: List<u8>, error: F64 }

// The stage with this many terms, if a search with no budget gets that far.
spec fn stage_at(term_count: Int, points: [Point], noise_floor: NoiseFloor) -> Stage? {
  if term_count <= 0 { return first_stage(points, cells_of(points), noise_floor) }
  before = try stage_at(term_count - 1, points, noise_floor)
  before.next(points, cells_of(points), noise_floor)
}

// A search with no budget gets this many terms, and then tries for another and finds none.
pub spec fn search_ends_at(term_count: Int, points: [Point], noise_floor: NoiseFloor) -> Bool {
  stage_at(term_count, points, noise_floor) is not none
    and stage_at(term_count + 1, points, noise_floor) is none
}

fn first_stage(points: [Point], cells: [Cell], noise_floor: NoiseFloor) -> Stage {
  error = error_of(from_terms([]), points, noise_floor)
  Stage { proposer: Proposer(points, cells, noise_floor), rng: random.new(0), terms: [], error }
}

// A proposal can fail by bad luck in its seed, so it takes this many in a row to stop.
const max_misses = 6

// Returns a stage with one more term, or none if no try finds one that's worth keeping.
fn Stage.next(self, points: [Point], cells: [Cell], noise_floor: NoiseFloor) -> Stage? {
  claim if result is some(next) {
    next.proposer.term_count() == @proposer.term_count() + 1
      and next.terms.size == next.proposer.term_count() * term_size
      and identical(next.error, error_of(from_terms(next.terms), points, noise_floor))
      and next.error < @error
      and needs_every_term(next.terms, points, noise_floor)
      and not invents_color(next.terms, points)
  }

  // It gives up after exactly six tries, and only if none of them was worth keeping.
  claim Proposer.grow.calls.size <= 6
  claim if result is none { Proposer.grow.calls.size == 6 }
  claim if result is none { Stage.is_worth_keeping.calls.size == 6 }
  claim if result is none { Stage.is_worth_keeping never returned true }

  // `stage_at` relies on these.
  claim never panics
  claim terminates

  var rng = @rng
  for _ in 0..max_misses {
    var proposer = copy @proposer
    terms = proposer.grow(cells, noise_floor, edit rng)
    error = error_of(from_terms(terms), points, noise_floor)
    grown = Stage { proposer, rng, terms, error }
    if grown.is_worth_keeping(@error, points, noise_floor) { return grown }
  }

  none
}

fn Stage.is_worth_keeping(
  self,
  error_before: F64,
  points: [Point],
  noise_floor: NoiseFloor,
) -> Bool {
  require @terms.size % term_size == 0
  proved require identical(@error, error_of(from_terms(@terms), points, noise_floor))

  claim result
    == (@error < error_before
      and needs_every_term(@terms, points, noise_floor)
      and not invents_color(@terms, points))

  if not (@error < error_before) or invents_color(@terms, points) { return false }
  for index in 0..@terms.size / term_size {
    others = @terms[..index * term_size] + @terms[(index + 1) * term_size..]
    if not (error_of(from_terms(others), points, noise_floor) > @error) { return false }
  }

  true
}
