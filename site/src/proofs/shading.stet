// How the cells that a brush changes match the pixels under it.
part of shading

proof fn cell_is_no_nearer(spot: Spot, tip: Tip, radius: Int) {
  require squared_distance(tip, cell_of(spot)) <= radius * radius
  claim is_in_reach(spot, tip, radius)

  corner = corner_of(cell_of(spot))
  nearest = Spot {
    x: tip.x.clamp(corner.x, corner.x + cell_size - 1),
    y: tip.y.clamp(corner.y, corner.y + cell_size - 1),
  }

  prove (nearest.x - tip.x).abs() == gap(tip.x, corner.x)
  prove (nearest.y - tip.y).abs() == gap(tip.y, corner.y)
}

proof fn cell_is_no_further(spot: Spot, tip: Tip, radius: Size) {
  require is_under(spot, tip, radius)
  claim squared_distance(tip, cell_of(spot)) <= radius * radius
  claim (spot.y - tip.y).abs() <= radius

  corner = corner_of(cell_of(spot))
  squares_keep_order(gap(tip.x, corner.x), spot.x - tip.x)
  squares_keep_order(gap(tip.y, corner.y), spot.y - tip.y)
}

proof fn squares_keep_order(small: Int, large: Int) {
  require 0 <= small <= large.abs()
  claim small * small <= large * large
}
