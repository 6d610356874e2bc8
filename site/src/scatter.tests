import ./helpers/measuring { squared_distance }

fn gray(darkness: Darkness) -> Shading { Shading.painted_by(_ => darkness) }

test "blank paper has no points, black has them all, and a gray has its darkness squared" {
  (thickness, places) = (each(Thickness.all), Sites())
  expect scatter(Shading.blank(), thickness, places).is_empty()
  expect scatter(gray(255), thickness, places).size == thickness.most_points
  expect scatter(gray(102), thickness, places).size == thickness.most_points * 4 / 25
}

test "each darker band of a ramp gets more points than the one before" {
  ramp = Shading.painted_by(spot => Darkness(spot.x / 120 * 36))
  points = scatter(ramp, each(Thickness.all), Sites())
  counts = List.filled_by(8, band => points.count(point => spot_of(point).x / 120 == band))
  expect counts[0] == 0
  for band in 1..8 { expect counts[band] > counts[band - 1] }
}

test "even black leaves room for the tube between any two points" {
  thickness = each(Thickness.all)
  spots = Sites().ranked[..thickness.most_points].sorted_by(spot => spot.x)
  for at, spot in spots {
    for other in spots[at + 1..] {
      if other.x - spot.x > 10 { break }
      expect F64(squared_distance(spot, other)).sqrt() > thickness.tube_width
    }
  }
}

// Only the shading is kept, so other sites would give everyone's doodle other points.
test "the sites are the ones that kept doodles were drawn with" {
  spots = Sites().ranked
  expect spots.sum(spot => Int(spot.x) * spot.y) == 2_759_039_078
  expect spots.last() == Spot { x: 304, y: 146 }
}
