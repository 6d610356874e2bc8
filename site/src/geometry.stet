// Exact geometry. Coordinates are whole numbers, so no rounding can hide a crossing.

part proofs/geometry

// A browser holds an SVG coordinate in 24 bits, so it reads each of these exactly.
pub type Coordinate = Int where 0 <= it <= 16_777_216
pub data Point { x: Coordinate, y: Coordinate }

// An upright rectangle, on the sheet or on paper.
pub data Area { left: Int, top: Int, right: Int, bottom: Int }

pub fn Area.width(self) -> Int { @right - @left }

pub fn Area.height(self) -> Int { @bottom - @top }

// This is positive if a walk from a through b to c bends one way, and negative if it bends the
// other. It's zero if the three are in line.
pub fn turn(a: Point, b: Point, c: Point) -> Int {
  (b.x - a.x) * (c.y - a.y) - (b.y - a.y) * (c.x - a.x)
}

// Whether the leg from a to b has any point in common with the leg from c to d. A touch counts.
pub fn legs_meet(a: Point, b: Point, c: Point, d: Point) -> Bool {
  spans_overlap(a.x, b.x, c.x, d.x)
    and spans_overlap(a.y, b.y, c.y, d.y)
    and not have_same_sign(turn(a, b, c), turn(a, b, d))
    and not have_same_sign(turn(c, d, a), turn(c, d, b))
}

// Whether the leg from b to c runs back over the leg from a to b.
pub fn doubles_back(a: Point, b: Point, c: Point) -> Bool {
  turn(a, b, c) == 0 and (a.x - b.x) * (c.x - b.x) + (a.y - b.y) * (c.y - b.y) > 0
}

fn spans_overlap(a: Coordinate, b: Coordinate, c: Coordinate, d: Coordinate) -> Bool {
  min(a, b) <= max(c, d) and min(c, d) <= max(a, b)
}

fn have_same_sign(a: Int, b: Int) -> Bool { (a > 0 and b > 0) or (a < 0 and b < 0) }

// The coordinate that's `part / whole` of the way from one to another, multiplied by `whole`.
pub spec fn part_way(from: Int, to: Int, part: Int, whole: Int) -> Int {
  from * (whole - part) + to * part
}

// Whether the point that's `first / whole` of the way from a to b is also `second / whole` of the
// way from c to d.
pub spec fn is_shared(
  a: Point,
  b: Point,
  c: Point,
  d: Point,
  first: Int,
  second: Int,
  whole: Int,
) -> Bool {
  whole > 0
    and 0 <= first <= whole
    and 0 <= second <= whole
    and part_way(a.x, b.x, first, whole) == part_way(c.x, d.x, second, whole)
    and part_way(a.y, b.y, first, whole) == part_way(c.y, d.y, second, whole)
}

// This ties `legs_meet` to what a crossing is. If some point lies a fraction of the way along one
// leg, and also a fraction of the way along the other, then `legs_meet` says so.
pub proof fn shared_point_is_noticed(
  a: Point,
  b: Point,
  c: Point,
  d: Point,
  first: Int,
  second: Int,
  whole: Int,
) {
  require is_shared(a, b, c, d, first, second, whole)
  claim legs_meet(a, b, c, d)

  // The shared point is within the spans of both legs, across and down.
  stays_in_span(a.x, b.x, first, whole)
  stays_in_span(c.x, d.x, second, whole)
  stays_in_span(a.y, b.y, first, whole)
  stays_in_span(c.y, d.y, second, whole)
  leg_reaches_line(a, b, c, d, first, second, whole)
  leg_reaches_line(c, d, a, b, second, first, whole)
}

// Two legs that follow one another share only their corner, unless `doubles_back` says so.
pub proof fn doubling_back_is_noticed(
  a: Point,
  b: Point,
  c: Point,
  first: Int,
  second: Int,
  whole: Int,
) {
  require a != b and b != c and is_shared(a, b, b, c, first, second, whole)
  claim doubles_back(a, b, c) or (first == whole and second == 0)

  if first < whole and second > 0 {
    same_step_is_same_way(a.x - b.x, a.y - b.y, c.x - b.x, c.y - b.y, whole - first, second)
  }
}

// And where it says so, they do share another point.
pub proof fn doubling_back_is_real(a: Point, b: Point, c: Point) {
  require doubles_back(a, b, c)

  spec back = (c.x - b.x) * (c.x - b.x) + (c.y - b.y) * (c.y - b.y)
  spec on = (a.x - b.x) * (c.x - b.x) + (a.y - b.y) * (c.y - b.y)
  claim on > 0 and is_shared(a, b, b, c, on, on, back + on)
}

pub proof fn leg_never_comes_back(a: Point, b: Point, first: Int, second: Int, whole: Int) {
  require a != b and is_shared(a, b, a, b, first, second, whole)
  claim first == second
}
