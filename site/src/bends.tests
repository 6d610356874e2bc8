import ./sheet { Spot, pin }

// Two long legs run side by side, and each is entered and left so that it bows toward the other.
fn hourglass(gap: sheet.Down) -> List<Point> {
  (top, bottom) = (sheet.Down(300 - gap), sheet.Down(300))
  corners: List<(sheet.Across, sheet.Down)> = [
    (100, 100),
    (100, top),
    (300, top),
    (300, 100),
    (500, 100),
    (500, 500),
    (300, 500),
    (300, bottom),
    (100, bottom),
    (100, 500),
  ]
  List.filled_by(corners.size, i => pin(Spot { x: corners[i].0, y: corners[i].1 }, Tag(i)))
}

// The narrowest gap between the two long legs, in pixels.
fn waist(route: [Point], tube_width: F64) -> F64 {
  bends = suggest_bends(route, tube_width)
  lowest = bends[1].map(point => Int(point.y)).max() else 0
  highest = bends[7].map(point => Int(point.y)).min() else 0
  sheet.in_pixels(highest - lowest)
}

// With full handles, each leg bows by three quarters of 36 × sin 45°, which is 19.1 pixels.
test "long legs bow fully where there's room" {
  expect waist(hourglass(60), 8.0).is_near(60.0 - 2.0 * 19.1, 0.2)
}

test "long legs that are close bow less, and leave room for the tube" {
  expect waist(hourglass(sheet.Down(each(10, 16, 24, 30, 39, 42))), 8.0) > 7.0
}
