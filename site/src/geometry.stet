// Exact geometry. Coordinates are whole numbers, so no rounding can hide a crossing.

// A browser holds an SVG coordinate in 24 bits, so it reads each of these exactly.
pub type Coordinate = Int where 0 <= it <= 16_777_216
pub data Point { x: Coordinate, y: Coordinate }

// This is positive if a walk from a through b to c bends one way, and negative if it bends the
// other. It's zero if the three are in line.
pub fn turn(a: Point, b: Point, c: Point) -> Int {
  (b.x - a.x) * (c.y - a.y) - (b.y - a.y) * (c.x - a.x)
}

// Whether the leg from a to b has any point in common with the leg from c to d. A touch counts.
pub fn legs_meet(a: Point, b: Point, c: Point, d: Point) -> Bool {
  spans_overlap(a.x, b.x, c.x, d.x)
    and spans_overlap(a.y, b.y, c.y, d.y)
    and not have_same_sign(turn(a, b, c), turn(a, b, d))
    and not have_same_sign(turn(c, d, a), turn(c, d, b))
}

// Whether the leg from b to c runs back over the leg from a to b.
pub fn doubles_back(a: Point, b: Point, c: Point) -> Bool {
  turn(a, b, c) == 0 and (a.x - b.x) * (c.x - b.x) + (a.y - b.y) * (c.y - b.y) > 0
}

fn spans_overlap(a: Coordinate, b: Coordinate, c: Coordinate, d: Coordinate) -> Bool {
  min(a, b) <= max(c, d) and min(c, d) <= max(a, b)
}

fn have_same_sign(a: Int, b: Int) -> Bool { (a > 0 and b > 0) or (a < 0 and b < 0) }

// The coordinate that's `part / whole` of the way from one to another, multiplied by `whole`.
pub spec fn part_way(from: Int, to: Int, part: Int, whole: Int) -> Int {
  from * (whole - part) + to * part
}

// This ties `legs_meet` to what a crossing is. If some point lies a fraction of the way along one
// leg, and also a fraction of the way along the other, then `legs_meet` says so.
pub proof fn shared_point_is_noticed(
  a: Point,
  b: Point,
  c: Point,
  d: Point,
  first: Int,
  second: Int,
  whole: Int,
) {
  require whole > 0 and 0 <= first <= whole and 0 <= second <= whole
  require part_way(a.x, b.x, first, whole) == part_way(c.x, d.x, second, whole)
  require part_way(a.y, b.y, first, whole) == part_way(c.y, d.y, second, whole)
  claim legs_meet(a, b, c, d)

  // The shared point is within the spans of both legs, across and down.
  stays_in_span(a.x, b.x, first, whole)
  stays_in_span(c.x, d.x, second, whole)
  stays_in_span(a.y, b.y, first, whole)
  stays_in_span(c.y, d.y, second, whole)
  leg_reaches_line(a, b, c, d, first, second, whole)
  leg_reaches_line(c, d, a, b, second, first, whole)
}

// The shared point is in line with a and b, so c and d can't both be on one side of them.
proof fn leg_reaches_line(
  a: Point,
  b: Point,
  c: Point,
  d: Point,
  first: Int,
  second: Int,
  whole: Int,
) {
  require whole > 0 and 0 <= second <= whole
  require part_way(a.x, b.x, first, whole) == part_way(c.x, d.x, second, whole)
  require part_way(a.y, b.y, first, whole) == part_way(c.y, d.y, second, whole)
  claim not have_same_sign(turn(a, b, c), turn(a, b, d))

  multiply_both_sides(
    part_way(a.x, b.x, first, whole),
    part_way(c.x, d.x, second, whole),
    b.y - a.y,
  )
  multiply_both_sides(
    part_way(a.y, b.y, first, whole),
    part_way(c.y, d.y, second, whole),
    b.x - a.x,
  )
}

proof fn stays_in_span(from: Int, to: Int, part: Int, whole: Int) {
  require whole > 0 and 0 <= part <= whole
  claim min(from, to) * whole <= part_way(from, to, part, whole) <= max(from, to) * whole
}
