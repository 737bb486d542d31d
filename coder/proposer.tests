import ./cell { cells_of }
import ./fit { two_products }
import ./material { from_terms }
import ./measurements { error_of }

test "the term that's proposed for a black table is black" {
  points = two_products().map(point => Point { ..point, reflectance: [0.0; 3] })
  cells = cells_of(points)
  var proposer = Proposer(points, cells, 0.01), rng = random.new(0)
  expect error_of(from_terms(proposer.grow(cells, 0.01, edit rng)), points, 0.01) == 0.0
}
