fn at(x: Int, y: Int) -> Point { Vector { x: F64(x), y: F64(y) }.to_point() }

// Its legs are 50 and 100 pixels long.
fn dogleg() -> Track { Track([at(0, 0), at(30, 40), at(130, 40)]) }

test "a place is found by its distance along the legs" {
  expect dogleg().length() == 150.0
  expect dogleg().place_at(25.0) == Vector { x: 15.0, y: 20.0 }
  expect dogleg().place_at(50.0) == Vector { x: 30.0, y: 40.0 }
  expect dogleg().place_at(125.0) == Vector { x: 105.0, y: 40.0 }
}

test "a distance beyond an end stops there" {
  expect dogleg().place_at(-9.0) == Vector { x: 0.0, y: 0.0 }
  expect dogleg().place_at(999.0) == Vector { x: 130.0, y: 40.0 }
}

test "a place off the track is brought to its nearest point" {
  expect dogleg().distance_near(Vector { x: 40.0, y: 60.0 }) == 50.0
}
