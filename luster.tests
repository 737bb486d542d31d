test "a term that's written by hand" {
  // The gloss is 2 and the balance is 1/4, everywhere. Each color is half of the one before.
  gloss = concat([[132, 0], [0; 40]])
  color = concat([[128, 255], [0; 24], [8; 24], [16; 24]])
  balance = concat([[120, 0], [0; 10]])
  up = Direction.from_degrees(0.0, 0.0)
  expect decode(container.wrap(gloss + color + balance)).reflectance(up, up) == [0.5, 0.25, 0.125]
}
