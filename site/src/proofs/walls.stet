// Why `passes_near` misses no place along a leg.
part of walls

proof fn nothing_is_missed(a: Point, b: Point, part: Int, whole: Int, end: Point, width: Width) {
  require is_in_circle(a, b, part, whole, end, width)
  claim passes_near(a, b, end, width)

  (x, y, across, down) = (end.x - a.x, end.y - a.y, b.x - a.x, b.y - a.y)
  stays_within(end.x, a.x, b.x, width, part, whole)
  stays_within(end.y, a.y, b.y, width, part, whole)
  along = x * across + y * down
  if along <= 0 {
    start_is_nearest(x, y, across, down, width, part, whole)
  } else if along >= across * across + down * down {
    start_is_nearest(x - across, y - down, -across, -down, width, whole - part, whole)
  } else {
    line_is_nearer(x, y, across, down, width, part, whole)
  }
}
