fn at(x: Coordinate, y: Coordinate) -> Point { Point { x, y } }

// Its legs are 50 and 100 units long.
fn dogleg() -> Track { Track([at(0, 0), at(30, 40), at(130, 40)]) }

test "a place is found by its distance along the legs" {
  expect dogleg().length() == 150
  expect dogleg().place_at(25) == at(15, 20)
  expect dogleg().place_at(50) == at(30, 40)
  expect dogleg().place_at(125) == at(105, 40)
}

test "a distance beyond an end stops there" {
  expect dogleg().place_at(-9) == at(0, 0)
  expect dogleg().place_at(999) == at(130, 40)
}

test "two tracks share the length before they part, even if they meet again" {
  expect dogleg().length_shared_with(dogleg()) == 150
  expect dogleg().length_shared_with(Track([at(0, 0), at(30, 40), at(30, 90), at(130, 40)])) == 50
  expect dogleg().length_shared_with(Track([at(0, 1), at(30, 40), at(130, 40)])) == 0
}
