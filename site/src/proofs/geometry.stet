// Steps in the proofs that the tests for meeting and doubling back mean what they say.
part of geometry

// The shared point is in line with a and b, so c and d can't both be on one side of them.
proof fn leg_reaches_line(
  a: Point,
  b: Point,
  c: Point,
  d: Point,
  first: Int,
  second: Int,
  whole: Int,
) {
  require whole > 0 and 0 <= second <= whole
  require part_way(a.x, b.x, first, whole) == part_way(c.x, d.x, second, whole)
  require part_way(a.y, b.y, first, whole) == part_way(c.y, d.y, second, whole)
  claim not have_same_sign(turn(a, b, c), turn(a, b, d))

  multiply_both_sides(
    part_way(a.x, b.x, first, whole),
    part_way(c.x, d.x, second, whole),
    b.y - a.y,
  )
  multiply_both_sides(
    part_way(a.y, b.y, first, whole),
    part_way(c.y, d.y, second, whole),
    b.x - a.x,
  )
}

proof fn stays_in_span(from: Int, to: Int, part: Int, whole: Int) {
  require whole > 0 and 0 <= part <= whole
  claim min(from, to) * whole <= part_way(from, to, part, whole) <= max(from, to) * whole
}

// Two steps from a corner that end in the same place go the same way, unless one has no length.
proof fn same_step_is_same_way(
  x: Int,
  y: Int,
  other_x: Int,
  other_y: Int,
  times: Int,
  other_times: Int,
) {
  require times > 0 and other_times > 0 and (x != 0 or y != 0)
  require x * times == other_x * other_times and y * times == other_y * other_times
  claim x * other_y == y * other_x and x * other_x + y * other_y > 0
}
