// A step in the proof that a leg which crosses no join is inside one part.
part of grid

// The last of these is the sheet's edge.
proof fn stops_at_join(parts: Grid, a: Point, b: Point, join: Int) {
  require is_on_sheet(a) and is_on_sheet(b) and parts.crosses_no_join(a, b)
  require 1 <= join <= parts.across
  claim not is_between(join * parts.part_width(), a.x, b.x)
  claim not is_between(join * parts.part_height(), a.y, b.y)
}
