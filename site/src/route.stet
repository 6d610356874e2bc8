// The route: the order in which the tube visits the points.
import ./crossings { Clash, find_clashes, is_simple, legs_clash }
import ./geometry { Point, turn }
import ./sheet { is_pinned, never_in_line, tag_of }

part proofs/route

pub type Route { pub readonly stops: List<Point> }
  claim @stops.size >= 2
  claim is_simple(@stops) and are_pinned_apart(@stops)

// Whether a line starts at the mouth, ends at the exit, and on the way visits each of the points
// exactly once, and nothing else.
pub spec fn joins(line: [Point], mouth: Point, points: [Point], exit: Point) -> Bool {
  line.size >= 2
    and line[0] == mouth
    and line[line.size - 1] == exit
    and is_permutation(line, [mouth] + points + [exit])
}

// No three such points are in line, so legs through them can only meet by crossing cleanly.
pub spec fn are_pinned_apart(points: [Point]) -> Bool {
  points.all(is_pinned) and points.all_distinct(tag_of)
}

// `suggested_place` says how early each point should come. It's only advice: a poor suggestion
// makes for an ugly route, but can't break a rule.
pub fn Route.through(
  mouth: Point,
  points: [Point],
  exit: Point,
  suggested_place: fn(Point) -> Int,
) -> Route {
  proved require are_pinned_apart([mouth] + points + [exit])
  claim joins(result.stops, mouth, points, exit)

  var stops: List<Point> = [mouth]
  stops.extend(points.sorted_by(point => suggested_place(point)))
  stops.push(exit)
  proof stays_pinned_apart(stops, [mouth] + points + [exit])
  untangle(edit stops)
  Route { stops }
}

// The route that has just these stops in just this order, if that keeps the rules.
pub fn Route.of(take stops: List<Point>, mouth: Point, points: [Point], exit: Point) -> Route? {
  proved require are_pinned_apart([mouth] + points + [exit])
  claim (result is not none) == (joins(old stops, mouth, points, exit) and is_simple(old stops))
  claim if result is some(route) { route.stops == old stops }

  if stops.size < 2 or stops[0] != mouth or stops[stops.size - 1] != exit { return none }
  if not has_same_points(stops, [mouth] + points + [exit]) { return none }
  proof stays_pinned_apart(stops, [mouth] + points + [exit])
  if find_clashes(stops, is_one_enough: true).is_empty() { Route { stops } } else { none }
}

fn has_same_points(line: [Point], other: [Point]) -> Bool {
  proved require other.all_distinct(tag_of)
  claim result == is_permutation(line, other)

  line.sorted_by(point => tag_of(point)) == other.sorted_by(point => tag_of(point))
}

// Leads a leg through one more stop, and untangles whatever that crosses.
pub fn Route.add_stop(edit self, leg: Size, point: Point) {
  require leg < @stops.size - 1
  proved require is_pinned(point) and every stop in @stops { tag_of(stop) != tag_of(point) }
  claim @stops.first() == old @stops.first() and @stops.last() == old @stops.last()
  claim is_permutation(@stops, old @stops + [point])

  @stops.insert(leg + 1, point)
  untangle(edit @stops)
}

fn untangle(edit stops: List<Point>) {
  require stops.size >= 2
  proved require are_pinned_apart(stops)
  claim is_simple(stops) and is_reordering(stops, old stops)
  claim terminates

  loop {
    // Each round makes the route shorter, which can't go on forever.
    decreases length(stops)

    clashes = find_clashes(stops)
    if clashes.is_empty() { return }
    spec tangled = stops
    for done, clash in clashes {
      invariant if done == 0 { stops == tangled } else { length(stops) < length(tangled) }

      // An earlier uncrossing may have moved these legs.
      if legs_clash(stops, clash.earlier, clash.later) { uncross(edit stops, clash) }
    }
  }
}

// Where two legs cross, walking the loop between them the other way round removes the crossing.
fn uncross(edit stops: List<Point>, clash: Clash) {
  require clash.earlier < clash.later < stops.size - 1
  proved require are_pinned_apart(stops) and legs_clash(stops, clash.earlier, clash.later)
  claim is_reordering(stops, old stops) and are_pinned_apart(stops)
  claim length(stops) < length(old stops)

  stops[clash.earlier + 1..clash.later + 1].reverse()
  proof stays_pinned_apart(stops, old stops)
  proof uncrossing_shortens(old stops, stops, clash.earlier, clash.later)
}

// Whether two lines have the same points and the same two ends.
spec fn is_reordering(line: [Point], other: [Point]) -> Bool {
  line.size == other.size >= 2
    and line[0] == other[0]
    and line[line.size - 1] == other[other.size - 1]
    and is_permutation(line, other)
}
