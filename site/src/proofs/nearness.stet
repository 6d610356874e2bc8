// Lemmas about how near a straight way comes to a place. The eraser's sweeps and the ends' walls
// both rely on them.
import ../geometry { part_way }

pub spec fn squared(x: Int, y: Int) -> Int { x * x + y * y }

// A ring slides from the origin to (across, down). This says whether (x, y) is inside it when it's
// `part / whole` of the way along.
pub spec fn is_near(
  x: Int,
  y: Int,
  across: Int,
  down: Int,
  radius: Int,
  part: Int,
  whole: Int,
) -> Bool {
  squared(x * whole - across * part, y * whole - down * part) <= radius * radius * (whole * whole)
}

// A ring that sets off away from a spot only gets farther from it.
pub proof fn start_is_nearest(
  x: Int,
  y: Int,
  across: Int,
  down: Int,
  radius: Int,
  part: Int,
  whole: Int,
) {
  require whole > 0 and part >= 0 and is_near(x, y, across, down, radius, part, whole)
  require x * across + y * down <= 0
  claim squared(x, y) <= radius * radius
}

// No place on a line is nearer to a spot than the one that's beside it.
pub proof fn line_is_nearer(
  x: Int,
  y: Int,
  across: Int,
  down: Int,
  radius: Int,
  part: Int,
  whole: Int,
) {
  require whole > 0 and is_near(x, y, across, down, radius, part, whole)

  spec (aside, length) = (x * down - y * across, squared(across, down))
  claim aside * aside <= radius * radius * length

  (left, up) = (x * whole - across * part, y * whole - down * part)
  ahead = left * across + up * down

  // By Pythagoras, the distance has a part that's aside from the line, and a part that's along it.
  prove squared(left, up) * length == aside * aside * (whole * whole) + ahead * ahead
  is_not_negative(ahead, 0)
  mul_monotonic(squared(left, up), radius * radius * (whole * whole), length)
}

proof fn is_not_negative(x: Int, y: Int) { claim squared(x, y) >= 0 }

pub spec fn is_in_span(position: Int, from: Int, to: Int, radius: Int) -> Bool {
  min(from, to) - radius <= position <= max(from, to) + radius
}

pub proof fn stays_within(position: Int, from: Int, to: Int, radius: Size, part: Int, whole: Int) {
  spec gap = position * whole - part_way(from, to, part, whole)

  require whole > 0 and 0 <= part <= whole and gap * gap <= radius * radius * (whole * whole)

  claim is_in_span(position, from, to, radius)

  roots_keep_order(gap, radius * whole)
}

proof fn roots_keep_order(small: Int, large: Int) {
  require large >= 0 and small * small <= large * large
  claim small.abs() <= large
}
