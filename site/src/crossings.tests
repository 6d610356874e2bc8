fn line_of(pairs: [(geometry.Coordinate, geometry.Coordinate)]) -> List<Point> {
  pairs.map(((x, y)) => Point { x, y })
}

test "a bow tie crosses itself, and a zigzag doesn't" {
  expect find_clashes(line_of([(0, 0), (4, 4), (4, 0), (0, 4)])) == [Clash { earlier: 0, later: 2 }]
  expect find_clashes(line_of([(0, 0), (4, 0), (0, 4), (4, 4)])).is_empty()
}

test "coming back to a point, or running back along a leg, is a clash" {
  expect not find_clashes(line_of([(0, 0), (4, 0), (4, 4), (0, 0)])).is_empty()
  expect find_clashes(line_of([(0, 0), (4, 0), (2, 0)])) == [Clash { earlier: 0, later: 1 }]
}

test "a leg with no length is a clash, even at an end" {
  expect find_clashes(line_of([(1, 1), (1, 1)])) == [Clash { earlier: 0, later: 0 }]
  expect find_clashes(line_of([(1, 1), (1, 1), (4, 0)])) == [Clash { earlier: 0, later: 0 }]
  expect find_clashes(line_of([(4, 0), (1, 1), (1, 1)])) == [Clash { earlier: 1, later: 1 }]
}

test "a line with no legs has no clash" {
  expect find_clashes([]).is_empty() and find_clashes(line_of([(1, 1)])).is_empty()
}

test "a long wander has the same clashes as comparing every two legs finds" (
  steps: [(u8, u8); 60],
) {
  var line = [Point { x: 1000, y: 1000 }].list()
  for (across, down) in steps {
    from = line[line.size - 1]
    line.push(Point { x: from.x + across % 9 - 3, y: from.y + down % 9 - 4 })
  }

  found = find_clashes(line)
  for later in 0..steps.size {
    for earlier in 0..=later {
      expect found.has(Clash { earlier, later }) == legs_clash(line, earlier, later)
    }
  }
}
