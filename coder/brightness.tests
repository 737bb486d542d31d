import random
import ./cell { cells_of }
import ./moments { random_points }

test "the order of the points doesn't change the brightness" {
  var rng = random.new(1)
  points = random_points(edit rng, 16_385)
  expect Brightness.of(cells_of(points), 0.25) == Brightness.of(cells_of(points.reversed()), 0.25)
}
