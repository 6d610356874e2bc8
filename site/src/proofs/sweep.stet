// Why `is_swept` finds just the spots that the ring passes over.
part of sweep

proof fn is_swept_is_exact(sweep: Sweep, spot: Spot) {
  spec (x, y) = (spot.x - sweep.from.x, spot.y - sweep.from.y)
  spec (across, down) = (sweep.to.x - sweep.from.x, sweep.to.y - sweep.from.y)
  claim is_swept(x, y, across, down, sweep.radius) == sweep.passes_over(spot)

  prove every whole: Int {
    every part: Int {
      if sweep.is_over(spot, part, whole) { is_swept(x, y, across, down, sweep.radius) }
    }
  } by {
    nothing_is_missed(x, y, across, down, sweep.radius, part, whole)
  }

  if is_swept(x, y, across, down, sweep.radius) {
    (along, length) = (x * across + y * down, squared(across, down))
    if along <= 0 {
      is_witness(sweep, spot, 0, 1)
    } else if along >= length {
      is_witness(sweep, spot, 1, 1)
    } else {
      passing_by_is_near(x, y, across, down, sweep.radius)
      is_witness(sweep, spot, along, length)
    }
  }
}

proof fn measured_from_start(sweep: Sweep, spot: Spot, part: Int, whole: Int) {
  require whole > 0 and 0 <= part <= whole

  spec (x, y) = (spot.x - sweep.from.x, spot.y - sweep.from.y)
  spec (across, down) = (sweep.to.x - sweep.from.x, sweep.to.y - sweep.from.y)
  claim sweep.is_over(spot, part, whole) == is_near(x, y, across, down, sweep.radius, part, whole)
}

proof fn is_witness(sweep: Sweep, spot: Spot, part: Int, whole: Int) {
  require 0 < whole <= Int.max_value() and 0 <= part <= whole

  spec (x, y) = (spot.x - sweep.from.x, spot.y - sweep.from.y)
  spec (across, down) = (sweep.to.x - sweep.from.x, sweep.to.y - sweep.from.y)

  require is_near(x, y, across, down, sweep.radius, part, whole)

  claim sweep.passes_over(spot)

  measured_from_start(sweep, spot, part, whole)
}

proof fn passing_by_is_near(x: Int, y: Int, across: Int, down: Int, radius: Int) {
  spec (aside, length) = (x * down - y * across, squared(across, down))

  require aside * aside <= radius * radius * length

  claim is_near(x, y, across, down, radius, x * across + y * down, length)

  along = x * across + y * down
  prove squared(x * length - across * along, y * length - down * along) == aside * aside * length
}

proof fn nothing_is_missed(
  x: Offset,
  y: Offset,
  across: Offset,
  down: Offset,
  radius: Radius,
  part: Int,
  whole: Int,
) {
  require whole > 0 and 0 <= part <= whole and is_near(x, y, across, down, radius, part, whole)
  claim is_swept(x, y, across, down, radius)

  along = x * across + y * down
  if along <= 0 {
    start_is_nearest(x, y, across, down, radius, part, whole)
  } else if along >= squared(across, down) {
    // This is the same, for a ring that slides the other way.
    start_is_nearest(x - across, y - down, -across, -down, radius, whole - part, whole)
  } else {
    line_is_nearer(x, y, across, down, radius, part, whole)
  }
}

spec fn is_in_box(sweep: Sweep, spot: Spot) -> Bool {
  is_in_span(spot.x, sweep.from.x, sweep.to.x, sweep.radius)
    and is_in_span(spot.y, sweep.from.y, sweep.to.y, sweep.radius)
}

proof fn stays_in_box(sweep: Sweep, spot: Spot) {
  require sweep.passes_over(spot)
  claim is_in_box(sweep, spot)

  prove every whole: Int {
    every part: Int {
      if sweep.is_over(spot, part, whole) { is_in_box(sweep, spot) }
    }
  } by {
    stays_within(spot.x, sweep.from.x, sweep.to.x, sweep.radius, part, whole)
    stays_within(spot.y, sweep.from.y, sweep.to.y, sweep.radius, part, whole)
  }
}
