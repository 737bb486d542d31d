import ./material { from_terms }

fn row(zenith: F64, reflectance: Rgb?) -> Row {
  Row {
    light: Direction.from_degrees(zenith, 0.0),
    view: Direction.from_degrees(0.0, 0.0),
    reflectance,
  }
}

test "only measured rows become points" {
  rows = [row(10.0, none), row(0.0, [1.0, 2.0, 3.0]), row(170.0, none)]
  expect validate(rows) succeeds
  straight_on = Position { gloss: 0.0, spread: 0.0, balance: 1.0 }
  expect rearrange(rows) == [Point { position: straight_on, reflectance: [1.0, 2.0, 3.0] }]
}

test "an impossible reflectance is refused" {
  var reflectance: Rgb = [0.0; 3]
  reflectance[each(0..3)] = each(F32(-1e-9), F32.nan(), F32.infinity(), 2e28)
  expect validate([row(0.0, none), row(0.0, reflectance)]) fails :bad_reflectance(1)
}

test "a measurement from below the surface is refused" {
  low = row(91.0, [1.0; 3])
  expect validate([row(90.0, [1.0; 3]), low]) fails :below_surface(1)
  expect validate([Row { ..low, light: low.view, view: low.light }]) fails :below_surface(0)
}

test "the error of black, worked by hand, over several batches" {
  // With a floor of 1, black is off by 0, 1/2 and 3/4.
  points = rearrange(List.filled(each(1, batch_size + 1), row(30.0, [0.0, 1.0, 3.0])))
  expect error_of(from_terms([]), points, 1.0).is_near(((0.25 + 0.5625) / 3.0).sqrt(), 1e-12)
}
