// Steps in the proof that a leg's cuts come in order.
part of cutting

// However they've been rounded, a place that's between two others one way is so the other way too.
proof fn is_passed_on_the_way(cut: Point, from: Point, to: Point, a: Point, b: Point) {
  require is_on_leg(cut, a, b) and is_on_leg(from, a, b) and is_on_leg(to, a, b)
  require is_between(cut.x, from.x, to.x) or is_between(cut.y, from.y, to.y)
  claim is_boxed(cut, from, to)

  are_in_order(from, cut, a, b)
  are_in_order(cut, from, a, b)
  are_in_order(to, cut, a, b)
  are_in_order(cut, to, a, b)
}

// Of two places on a leg, the one that has gone farther across has gone at least as far down.
proof fn are_in_order(first: Point, second: Point, a: Point, b: Point) {
  require is_on_leg(first, a, b) and is_on_leg(second, a, b)
  claim if (first.x - a.x).abs() < (second.x - a.x).abs() {
    (first.y - a.y).abs() <= (second.y - a.y).abs()
  }
}
