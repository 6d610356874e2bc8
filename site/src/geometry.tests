fn at(x: Coordinate, y: Coordinate) -> Point { Point { x, y } }

test "legs meet if they cross, touch or overlap" {
  expect legs_meet(at(0, 0), at(4, 4), at(0, 4), at(4, 0))
  expect legs_meet(at(0, 0), at(4, 0), at(2, 0), at(2, 5))
  expect legs_meet(at(0, 0), at(4, 0), at(4, 0), at(9, 9))
  expect legs_meet(at(0, 0), at(4, 4), at(3, 3), at(9, 9))
}

test "legs that are side by side, in line with a gap, or just short of each other don't meet" {
  expect not legs_meet(at(0, 0), at(4, 4), at(1, 0), at(5, 4))
  expect not legs_meet(at(0, 0), at(4, 4), at(5, 5), at(9, 9))
  expect not legs_meet(at(0, 0), at(9, 9), at(5, 4), at(9, 0))
}

test "a miss by a hair at the largest coordinates is still a miss" {
  (far, near) = (at(16_777_216, 16_777_215), at(16_777_215, 16_777_214))
  expect turn(at(0, 0), far, near) == -1
  expect not legs_meet(at(0, 0), far, near, at(16_777_215, 0))
}

test "only a leg that goes straight back doubles back" {
  expect doubles_back(at(0, 0), at(4, 4), at(2, 2))
  expect not doubles_back(at(0, 0), at(4, 4), at(6, 6))
  expect not doubles_back(at(0, 0), at(4, 4), at(2, 3))
}
