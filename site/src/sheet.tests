test "points on one row of pixels aren't in line, even if they share a pixel" {
  for x in 0..20 {
    (a, b) = (pin(Spot { x: 0, y: 9 }, 0), pin(Spot { x: 10, y: 9 }, 1))
    expect turn(a, b, pin(Spot { x, y: 9 }, x + 2)) != 0
  }
}

test "a position off the sheet is brought back to its edge" {
  expect Spot.nearest(-40.0, 9000.0) == Spot { x: 0, y: 719 }
  expect Spot.nearest(100.4, 99.6) == Spot { x: 100, y: 100 }
}
