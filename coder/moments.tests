import random
import ./angles { Position, Unit }
import ./cell { cells_of }
import ./measurements { Point }

// Some are exactly at an end of their curve.
fn random_unit(edit rng: random.Rng) -> Unit { F32(rng.below(101)) / 100.0 }

pub fn random_points(edit rng: random.Rng, count: Size) -> List<Point> {
  List.filled_by(count, _ => Point {
    position: Position {
      gloss: random_unit(edit rng),
      spread: random_unit(edit rng),
      balance: random_unit(edit rng),
    },
    reflectance: [F32(rng.float()), F32(rng.float()), F32(rng.float())],
  })
}

pub fn random_term(edit rng: random.Rng) -> Term {
  var term = Term.filled(0.0)
  for edit knot in term.gloss { knot = rng.float() }
  for edit knot in term.color { knot = rng.float() }
  for edit knot in term.balance { knot = rng.float() }
  term
}

fn plain_curve(knots: [F64], coordinate: F64) -> F64 {
  var value = 0.0
  for i, knot in knots {
    value += knot * max(0.0, 1.0 - (coordinate * F64(knots.size - 1) - F64(i)).abs())
  }

  value
}

fn plain_value(term: Term, position: Position, channel: Size) -> F64 {
  shape = plain_curve(term.gloss, position.gloss) * plain_curve(term.balance, position.balance)
  shape * plain_curve(term.color.chunk(channel, spread_knots), position.spread)
}

// How much a term's squared error exceeds that of black, point by point, with a floor of 1/4 and
// the parabolas that there are before any fit.
pub fn plain_excess(term: Term, points: [Point]) -> F64 {
  var excess = 0.0
  for point in points {
    for channel in 0..3 {
      value = plain_value(term, point.position, channel)
      measured = F64(point.reflectance[channel])
      excess += ((value - measured).powi(2) - measured.powi(2)) / (measured + 0.25).powi(2)
    }
  }

  excess
}

fn excess_by_moments(term: Term, points: [Point]) -> F64 {
  moments = Moments.of(cells_of(points), none, 0.25)
  var product: Grid = empty_grid(), excess = 0.0
  moments.multiply(term, edit product)
  for at, row in product {
    shape = term.gloss[at / balance_knots] * term.balance[at % balance_knots]
    excess += shape * (math.dot(term.color, row) - 2.0 * math.dot(term.color, moments.target[at]))
  }

  excess
}

test "the moments give the same error as the points' parabolas" (seed: u32, count: u8) {
  var rng = random.new(seed)
  (term, points) = (random_term(edit rng), random_points(edit rng, count))
  expect excess_by_moments(term, points).is_near(plain_excess(term, points), 1e-3)
}

test "the moments give the real error of the fit that they were summed for" (seed: u32, count: u8) {
  var rng = random.new(seed), values: Grid = empty_grid(), product: Grid = empty_grid()
  (term, points) = (random_term(edit rng), random_points(edit rng, count))
  for at, edit row in values {
    add_scaled(
      edit row,
      term.color,
      term.gloss[at / balance_knots] * term.balance[at % balance_knots],
    )
  }

  moments = Moments.of(cells_of(points), values, 0.25)
  moments.multiply(term, edit product)
  var squares = moments.constant
  for at, row in values {
    squares += math.dot(row, product[at]) - 2.0 * math.dot(row, moments.target[at])
  }

  real = points.sum(point => [0, 1, 2].sum(channel => {
    measured = F64(point.reflectance[channel])
    ((plain_value(term, point.position, channel) + 0.25) / (measured + 0.25)).ln().powi(2)
  }))

  expect squares.is_near(real, 1e-3)
}

test "no point is lost when many share a cell" {
  var rng = random.new(1)
  (term, points) = (random_term(edit rng), random_points(edit rng, 32_769))
  expect excess_by_moments(term, points).is_near(plain_excess(term, points), 1e-2)
}
