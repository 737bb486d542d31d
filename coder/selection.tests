import ./angles { Position }
import ./fit { Fit }

// Two readings that differ in one last bit, so that they're fitted like any other table.
fn straight_on(red: F32, green: F32, blue: F32) -> List<Point> {
  position = Position { gloss: 0.0, spread: 0.0, balance: 1.0 }
  [blue, F32.from_bits(blue.bits() + 1)].map(last => Point {
    position,
    reflectance: [red, green, last],
  })
}

// Counts the tries that a second term takes, with no limit on them.
fn tries_for_second_term(points: [Point]) -> Int {
  cells = cells_of(points)
  var first = Fit(points, cells, 0.01), rng = random.new(0), tries = 0
  one_term = first.grow(cells, 0.01, edit rng)
  loop {
    tries += 1
    var second = copy first
    two_terms = second.grow(cells, 0.01, edit rng)
    rivals = [one_term[..], two_terms[..term_size], two_terms[term_size..]]
    error = error_of(from_terms(two_terms), points, 0.01)
    if rivals.all(terms => error < error_of(from_terms(terms), points, 0.01)) { return tries }
  }
}

// One term fits these points but for its rounding, so a second one takes luck. If a change to the
// fit alters these counts, look for other colors that have them.
test "a term that takes six tries is found" {
  points = straight_on(5.0, 5.0, 9.0)
  expect tries_for_second_term(points) == 6
  expect select(points, 2, 0.01).terms.size == 2 * term_size
}

test "a term that would take seven tries isn't" {
  points = straight_on(1.0, 5.0, 11.0)
  expect tries_for_second_term(points) == 7
  expect select(points, 2, 0.01).terms.size == term_size
}

test "the count of tries starts again after each term" {
  points = straight_on(8.0, 12.0, 2.0)
  expect tries_for_second_term(points) == 6
  expect select(points, 3, 0.01).terms.size == 3 * term_size
}
