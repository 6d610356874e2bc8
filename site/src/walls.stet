// The room that an end needs. The tube has width, so an end that's too near another stretch opens
// into its side, even though their center lines never meet. So each end has a circle round it, as
// far out as the tube is wide, which only its own stretch may be in.
import ./geometry { Coordinate, Point, part_way }
import ./proofs/nearness { line_is_nearer, start_is_nearest, stays_within }

part proofs/walls

pub const widest = 1 << 20

// Distances are in the line's own units.
pub type Width = Int where 0 < it <= widest

// This is within two widths of the tube. Two ends that are beside each other may join.
pub fn is_beside(point: Point, end: Point, width: Width) -> Bool {
  is_within(point, end, 2 * width)
}

fn is_within(point: Point, end: Point, reach: Coordinate) -> Bool {
  (across, down) = (point.x - end.x, point.y - end.y)
  across * across + down * down <= reach * reach
}

// Once such a line has left the mouth's circle it never comes back, and once it's in the exit's it
// never leaves.
pub spec fn is_walled(line: [Point], width: Width) -> Bool {
  every leg in 0..line.size - 1 { breached_end(line, leg, width) is none }
}

// This ties `is_walled` to what it means. Take a place that's `part / whole` of the way along a
// leg. If it's in the mouth's circle, so is all of the line before that leg, and if it's in the
// exit's, so is all of the line after it. If the ends are beside each other, either will do.
pub proof fn only_own_stretch_is_near(
  line: [Point],
  width: Width,
  leg: Size,
  part: Int,
  whole: Int,
) {
  require is_walled(line, width) and leg < line.size - 1

  spec (a, b, mouth, exit) = (line[leg], line[leg + 1], line[0], line[line.size - 1])
  spec is_leaving = every i in 0..=leg { is_within(line[i], mouth, width) }
  spec is_arriving = every i in leg + 1..line.size { is_within(line[i], exit, width) }
  spec may_join = is_beside(mouth, exit, width)
  claim if is_in_circle(a, b, part, whole, mouth, width) {
    is_leaving or (may_join and is_arriving)
  }

  claim if is_in_circle(a, b, part, whole, exit, width) { is_arriving or (may_join and is_leaving) }

  if is_in_circle(a, b, part, whole, mouth, width) {
    nothing_is_missed(a, b, part, whole, mouth, width)
  }

  if is_in_circle(a, b, part, whole, exit, width) {
    nothing_is_missed(a, b, part, whole, exit, width)
  }
}

pub fn find_breaches(line: [Point], width: Width) -> List<Size> {
  claim result.is_empty() == is_walled(line, width)
  claim every leg in result {
    leg < line.size - 1 and breached_end(line, leg, width) is not none
  }

  claim terminates

  var legs = List<Size>()
  for leg in 0..line.size - 1 {
    if breached_end(line, leg, width) is not none { legs.push(leg) }
  }

  legs
}

// The end whose circle this leg goes into, without being that end's own stretch.
pub fn breached_end(line: [Point], leg: Size, width: Width) -> Point? {
  require leg < line.size - 1

  (mouth, exit) = (line[0], line[line.size - 1])
  is_near_mouth = passes_near(line[leg], line[leg + 1], mouth, width)
  is_near_exit = passes_near(line[leg], line[leg + 1], exit, width)
  if not is_near_mouth and not is_near_exit { return none }

  is_leaving = line[..leg + 1].all(point => is_within(point, mouth, width))
  is_arriving = line[leg + 1..].all(point => is_within(point, exit, width))
  if (is_leaving or is_arriving) and is_beside(mouth, exit, width) { return none }
  if is_near_mouth and not is_leaving { return mouth }
  if is_near_exit and not is_arriving { exit } else { none }
}

// Whether the place that's `part / whole` of the way from a to b is in an end's circle.
spec fn is_in_circle(a: Point, b: Point, part: Int, whole: Int, end: Point, width: Width) -> Bool {
  across = end.x * whole - part_way(a.x, b.x, part, whole)
  down = end.y * whole - part_way(a.y, b.y, part, whole)
  whole > 0
    and 0 <= part <= whole
    and across * across + down * down <= width * width * (whole * whole)
}

// A leg comes nearest to an end at its start, at its finish, or as it passes by.
pub fn passes_near(a: Point, b: Point, end: Point, width: Width) -> Bool {
  if not min(a.x, b.x) - width <= end.x <= max(a.x, b.x) + width { return false }
  if not min(a.y, b.y) - width <= end.y <= max(a.y, b.y) + width { return false }
  (x, y, across, down) = (end.x - a.x, end.y - a.y, b.x - a.x, b.y - a.y)
  (along, squared_length) = (x * across + y * down, across * across + down * down)
  if along <= 0 { return is_within(a, end, width) }
  if along >= squared_length { return is_within(b, end, width) }
  aside = i128(x * down - y * across)
  aside * aside <= i128(width * width) * squared_length
}
