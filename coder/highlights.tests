import ./angles { Position }

fn point(gloss: F32, knots_along: F32, reflectance: Rgb) -> Point {
  Point { position: Position { gloss, spread: knots_along / 23.0, balance: 1.0 }, reflectance }
}

test "a knot's bracket is that of the nearest highlights on both sides, in any order" {
  points = [
    point(0.0, 5.5, [9.0, 9.0, 9.0]),
    point(0.0, 2.5, [1.0, 5.0, 3.0]),
    point(0.2, 3.5, [0.0, 0.0, 99.0]),  // This one is off the mirror direction.
    point(0.0, 4.2, [2.0, 4.0, 3.0]),
    point(0.0, 4.2, [2.0, 4.0, 7.0]),
  ]

  brackets = brackets_of(if each(false, true) { points.reversed() } else { copy points[..] })
  expect brackets.map(((knot, _)) => knot) == [3, 4, 5]
  expect brackets[0].1 == Bracket { low: [1.0, 4.0, 3.0], high: [2.0, 5.0, 7.0] }
  expect brackets[1].1 == brackets[0].1
  expect brackets[2].1 == Bracket { low: [2.0, 4.0, 3.0], high: [9.0, 9.0, 9.0] }
}

test "one highlight says nothing of the others" {
  expect brackets_of([point(0.0, each(F32(0), 7.5, 23.0), [1.0; 3])]).is_empty()
}
