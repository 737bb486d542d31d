import ./material { from_terms }

fn row(zenith: F64, reflectance: Rgb?) -> Row {
  Row {
    light: Direction.from_degrees(zenith, 0.0),
    view: Direction.from_degrees(0.0, 0.0),
    reflectance,
  }
}

test "only measured rows become points" {
  rows = [row(10.0, none), row(0.0, [1.0, 2.0, 3.0]), row(170.0, none)]
  expect validate(rows) succeeds
  straight_on = Position { gloss: 0.0, spread: 0.0, balance: 1.0 }
  expect rearrange(rows) == [Point { position: straight_on, reflectance: [1.0, 2.0, 3.0] }]
}

test "an impossible reflectance is refused" {
  var reflectance: Rgb = [0.0; 3]
  reflectance[each(0..3)] = each(F32(-1e-9), F32.nan(), F32.infinity(), 2e28)
  expect validate([row(0.0, none), row(0.0, reflectance)]) fails :bad_reflectance(1)
}

test "a measurement from below the surface is refused" {
  low = row(91.0, [1.0; 3])
  expect validate([row(90.0, [1.0; 3]), low]) fails :below_surface(1)
  expect validate([Row { ..low, light: low.view, view: low.light }]) fails :below_surface(0)
}

test "the error of black, worked by hand, over several batches" {
  // With a floor of 1, black is off by factors of 1, 2 and 4.
  points = rearrange(List.filled(each(1, batch_size + 1), row(30.0, [0.0, 1.0, 3.0])))
  expect error_of(from_terms([]), points, 1.0).is_near(F64(2).ln() * (5.0 / 3.0).sqrt(), 1e-12)
}

test "the variation of a table, worked by hand" {
  // With a floor of 1, the closest color is off by factors of 1, 2 and 4 in each row.
  points = rearrange([row(0.0, [5.0, 0.0, 15.0]), row(30.0, [5.0, 3.0, 0.0])])
  expect variation_of(points, 1.0).is_near(2.0 * 5.0 * F64(2).ln().powi(2), 1e-12)
}

test "the largest and smallest misses keep their digits" {
  (bright, faint) = (F32.max_value(), F32(1e-45))
  widest = F64(bright).ln() - F64(faint).ln()
  expect miss_of(bright, 0.0, faint).is_near(widest, 1e-12)
  expect miss_of(0.0, bright, faint).is_near(widest, 1e-12)
  expect (miss_of(0.0, faint, bright) * F64(bright) / F64(faint)).is_near(1.0, 1e-12)
}

test "a parabola has the height and the slope of the squared miss" {
  (fitted, measured) = (each(0.0, 0.001, 1.0, 1.0000001, 50.0), each(0.0, 0.3, 1.0, 6e4))
  Parabola { weight, target, constant } = parabola_at(fitted, measured, 0.25)
  miss = ((fitted + 0.25) / (measured + 0.25)).ln()
  expect (weight * fitted * fitted - 2.0 * target * fitted + constant).is_near(miss * miss, 1e-12)
  expect (weight * fitted - target).is_near(miss / (fitted + 0.25), 1e-12)

  // Its lowest point doesn't overshoot the measurement.
  expect min(fitted, measured) - 1e-12 <= target / weight <= max(fitted, measured) + 1e-12
}

// A knot that's on its way to 0 gets this small, and one NaN blacks out its term.
test "a parabola is finite for a fitted value that's almost 0" {
  parabola = parabola_at(each(1e-290, 5e-324), 0.0, each(F32(1e-45), 3e38))
  expect [parabola.weight, parabola.target, parabola.constant].all(part => part.is_finite())
}
