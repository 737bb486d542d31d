test "the pearl's highlight doesn't go out between two rows" {
  set_time_limit(120s)
  (grid, budget, zenith, least, most) = each(
    (Grid { step: 10.0, last: 80.0 }, 512, 75.0, 17.97, 2687.0),
    (Grid { step: 15.0, last: 75.0 }, 1024, 67.0, 4.14, 778.0),
  )
  material = coded(grid.rows(pearl.reflectance), budget)
  expect least <= F64(material.reflectance(at(zenith, 0.0), at(zenith, 180.0))[1]) <= most
}
