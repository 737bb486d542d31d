import ./cell { cells_of }
import ./material { from_terms }
import ./measurements { Point, error_of }
import ./angles { Position }

// Two products: a red one that fades away from the mirror, and a blue one that grows with spread.
pub fn two_products() -> List<Point> {
  var rng = random.new(1)
  List.filled_by(2000, _ => {
    (gloss, spread, balance) = (F32(rng.float()), F32(rng.float()), F32(rng.float()))
    (red, blue) = (20.0 * (-6.0 * gloss).exp(), (0.2 + spread) * (0.5 + balance))
    Point {
      position: Position { gloss, spread, balance },
      reflectance: [red + 0.1 * blue, 0.5 * (red + blue), 0.1 * red + blue],
    }
  })
}

test "two terms fit a sum of two products, and the fit knows its error after rounding" {
  points = two_products()
  cells = cells_of(points)
  var fit = Fit(points, cells, 0.01), rng = random.new(0), errors = List<F64>()
  for count in 1..=2 {
    terms = fit.grow(cells, 0.01, edit rng)
    error = error_of(from_terms(terms), points, 0.01)
    expect terms.size == count * term_size
    moments = fit.weigh(cells, 0.01)
    expect (fit.squared_error(moments) / 6000.0).sqrt().is_near(error, 1e-6)
    errors.push(error)
  }

  expect errors[0] > 0.1 and errors[1] < 0.01
}
