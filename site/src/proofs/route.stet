// Why untangling always ends: each uncrossing makes the route shorter.
//
// A true length has square roots in it, and a proof needs a whole number that can't fall forever.
// So a leg is measured by the shadows that it casts in a great many directions, all added up. No
// shadow of the route grows when two legs are uncrossed, and at least one of them shrinks.
part of route

// A direction is two numbers, each of which is at most this far from zero.
const steepest = 16_777_216

spec fn height(point: Point, across: Int, down: Int) -> Int { across * point.x + down * point.y }

spec fn shadow(a: Point, b: Point, across: Int, down: Int) -> Int {
  (height(a, across, down) - height(b, across, down)).abs()
}

// The shadows for one `across`, with each `down` that's less than `end`.
spec fn row_of_shadows(a: Point, b: Point, across: Int, end: Int) -> Int {
  claim result >= 0
  decreases end + steepest

  if end <= -steepest { return 0 }
  row_of_shadows(a, b, across, end - 1) + shadow(a, b, across, end - 1)
}

// The rows of shadows, with each `across` that's less than `end`.
spec fn all_shadows(a: Point, b: Point, end: Int) -> Int {
  claim result >= 0
  decreases end + steepest

  if end <= -steepest { return 0 }
  all_shadows(a, b, end - 1) + row_of_shadows(a, b, end - 1, steepest + 1)
}

spec fn leg_length(a: Point, b: Point) -> Int {
  opaque

  claim result >= 0

  all_shadows(a, b, steepest + 1)
}

// The length of the legs between two positions of a line.
spec fn length_between(line: [Point], first: Int, last: Int) -> Int {
  require 0 <= first <= last < line.size
  claim result >= 0
  decreases last - first

  if first == last { return 0 }
  length_between(line, first, last - 1) + leg_length(line[last - 1], line[last])
}

spec fn length(line: [Point]) -> Int {
  require line.size > 0

  length_between(line, 0, line.size - 1)
}

proof fn uncrossing_shortens(before: [Point], after: [Point], earlier: Size, later: Size) {
  require are_pinned_apart(before) and legs_clash(before, earlier, later)
  require after.size == before.size
  require every i in 0..after.size {
    after[i] == before[if earlier < i <= later { earlier + 1 + later - i } else { i }]
  }

  claim length(after) < length(before)

  (a, b, c, d) = (before[earlier], before[earlier + 1], before[later], before[later + 1])
  never_in_line(a, b, d)
  never_in_line(a, b, c)
  never_in_line(c, d, a)
  never_in_line(c, d, b)
  exchange_shortens(a, b, c, d)

  end = before.size - 1

  // Apart from the two that were exchanged, the legs are the same, though some are walked backward.
  same_legs(before, after, 0, earlier)
  reversed_legs(before, after, earlier + 1, later, later)
  same_legs(before, after, later + 1, end)
  splits_at_leg(before, 0, earlier, end)
  splits_at_leg(before, earlier + 1, later, end)
  splits_at_leg(after, 0, earlier, end)
  splits_at_leg(after, earlier + 1, later, end)
}

proof fn splits_at_leg(line: [Point], first: Int, leg: Int, last: Int) {
  require 0 <= first <= leg < last < line.size
  claim length_between(line, first, last)
    == length_between(line, first, leg)
      + leg_length(line[leg], line[leg + 1])
      + length_between(line, leg + 1, last)
  decreases last

  if leg + 1 < last { splits_at_leg(line, first, leg, last - 1) }
}

proof fn same_legs(before: [Point], after: [Point], first: Int, last: Int) {
  require 0 <= first <= last < before.size == after.size
  require every i in first..=last { after[i] == before[i] }
  claim length_between(after, first, last) == length_between(before, first, last)
  decreases last

  if first < last { same_legs(before, after, first, last - 1) }
}

proof fn reversed_legs(before: [Point], after: [Point], first: Int, last: Int, upto: Int) {
  require 0 <= first <= upto <= last < before.size == after.size
  require every i in first..=last { after[i] == before[first + last - i] }
  claim length_between(after, first, upto) == length_between(before, first + last - upto, last)
  decreases upto

  if first < upto {
    mirror = first + last - upto
    reversed_legs(before, after, first, last, upto - 1)
    splits_at_leg(before, mirror, mirror, last)
    all_shadows_both_ways(before[mirror], before[mirror + 1], steepest + 1)
  }
}

// Each leg has its two ends on opposite sides of the other.
spec fn cross_cleanly(a: Point, b: Point, c: Point, d: Point) -> Bool {
  are_opposite(turn(a, b, c), turn(a, b, d)) and are_opposite(turn(c, d, a), turn(c, d, b))
}

spec fn are_opposite(a: Int, b: Int) -> Bool { (a < 0 and b > 0) or (a > 0 and b < 0) }

proof fn exchange_shortens(a: Point, b: Point, c: Point, d: Point) {
  require cross_cleanly(a, b, c, d)
  claim leg_length(a, c) + leg_length(b, d) < leg_length(a, b) + leg_length(c, d)

  all_shadows_shrink(a, b, c, d, steepest + 1)
}

proof fn all_shadows_both_ways(a: Point, b: Point, end: Int) {
  claim all_shadows(a, b, end) == all_shadows(b, a, end)
  decreases end + steepest

  if end > -steepest { all_shadows_both_ways(a, b, end - 1) }
}

proof fn all_shadows_shrink(a: Point, b: Point, c: Point, d: Point, end: Int) {
  require cross_cleanly(a, b, c, d)

  spec saving = all_shadows(a, b, end)
    + all_shadows(c, d, end)
    - all_shadows(a, c, end)
    - all_shadows(b, d, end)
  claim saving >= if a.y - c.y < end { 1 } else { 0 }

  decreases end + steepest

  if end > -steepest {
    all_shadows_shrink(a, b, c, d, end - 1)
    row_shrinks(a, b, c, d, end - 1, steepest + 1)
  }
}

// The shadow that shrinks is the one in which the new leg from a to c is seen end on.
proof fn row_shrinks(a: Point, b: Point, c: Point, d: Point, across: Int, end: Int) {
  require cross_cleanly(a, b, c, d)

  spec before = row_of_shadows(a, b, across, end) + row_of_shadows(c, d, across, end)
  spec after = row_of_shadows(a, c, across, end) + row_of_shadows(b, d, across, end)
  claim before - after >= if across == a.y - c.y and c.x - a.x < end { 1 } else { 0 }

  decreases end + steepest

  if end > -steepest {
    row_shrinks(a, b, c, d, across, end - 1)
    no_shadow_grows(a, b, c, d, across, end - 1)
  }
}

// The place where the legs cross is in both of their shadows, so those overlap.
proof fn no_shadow_grows(a: Point, b: Point, c: Point, d: Point, across: Int, down: Int) {
  require cross_cleanly(a, b, c, d)
  claim shadow(a, c, across, down) + shadow(b, d, across, down)
    <= shadow(a, b, across, down) + shadow(c, d, across, down)

  (at_a, at_b) = (height(a, across, down), height(b, across, down))
  (at_c, at_d) = (height(c, across, down), height(d, across, down))

  // Each side of this is the height of that place, as a weighted average of one leg's ends.
  prove turn(c, d, a) * at_b - turn(c, d, b) * at_a == turn(a, b, d) * at_c - turn(a, b, c) * at_d
  if turn(c, d, a) > 0 {
    averages_overlap(
      at_a,
      at_b,
      at_c,
      at_d,
      -turn(c, d, b),
      turn(c, d, a),
      turn(a, b, d),
      -turn(a, b, c),
    )
  } else {
    averages_overlap(
      at_a,
      at_b,
      at_c,
      at_d,
      turn(c, d, b),
      -turn(c, d, a),
      -turn(a, b, d),
      turn(a, b, c),
    )
  }
}

// If some average of a and b is also an average of c and d, the two spans overlap.
proof fn averages_overlap(
  a: Int,
  b: Int,
  c: Int,
  d: Int,
  of_a: Int,
  of_b: Int,
  of_c: Int,
  of_d: Int,
) {
  require of_a > 0 and of_b > 0 and of_c > 0 and of_d > 0 and of_a + of_b == of_c + of_d
  require of_a * a + of_b * b == of_c * c + of_d * d
  claim min(a, b) <= max(c, d) and min(c, d) <= max(a, b)
}

proof fn stays_pinned_apart(line: [Point], other: [Point]) {
  require is_permutation(line, other) and are_pinned_apart(other)
  claim are_pinned_apart(line)
}
