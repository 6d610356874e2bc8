// The tube is the line that's drawn and saved. It follows the route in curves. A curve could swing
// across its neighbor or up against an end, so any that does is pulled straight. One that would
// swing off the paper runs along the edge instead.
import ./crossings { find_clashes, is_simple }
import ./geometry { Point }
import ./route { Route }
import ./sheet { is_clear_of_edge, moved_clear_of_edge }
import ./walls { Width, find_breaches, is_walled }

const most_rounds = 8

// `stop_positions` says where in the line each of the route's stops is.
pub type Tube { pub readonly line: List<Point>, stop_positions: List<Size> }
  claim @line.size >= 2
  claim is_simple(@line)

// Whether the tube runs from the first of the stops to the last, through all of them in order.
pub spec fn Tube.follows(self, stops: [Point]) -> Bool {
  is_threaded(@line, @stop_positions, stops)
}

spec fn is_threaded(line: [Point], positions: [Size], stops: [Point]) -> Bool {
  positions.size == stops.size >= 1
    and positions[0] == 0
    and positions[stops.size - 1] == line.size - 1
    and (every i in 0..stops.size { line.get(positions[i]) == stops[i] })
    and (every i in 1..stops.size { positions[i - 1] < positions[i] })
}

// `bends` has some points to pass through on each leg. They're only advice.
pub fn Tube.along(route: Route, take bends: List<List<Point>>, width: Width) -> Tube {
  claim result.follows(route.stops)
  claim every point in result.line { route.stops.has(point) or is_clear_of_edge(point) }
  claim if is_walled(route.stops, width) { is_walled(result.line, width) }
  claim terminates

  for _ in 0..most_rounds {
    (line, stop_positions) = thread(route.stops, bends)
    (clashes, breaches) = (find_clashes(line), find_breaches(line, width))
    if clashes.is_empty() and breaches.is_empty() { return Tube { line, stop_positions } }
    for piece in breaches { straighten(edit bends, stop_positions, piece) }
    for clash in clashes {
      straighten(edit bends, stop_positions, clash.earlier)
      straighten(edit bends, stop_positions, clash.later)
    }
  }

  // With no bends at all it's the route itself, which is known not to cross.
  Tube { line: route.stops, stop_positions: List.filled_by(route.stops.size, i => Size(i)) }
}

fn thread(stops: [Point], bends: [List<Point>]) -> (List<Point>, List<Size>) {
  require stops.size >= 2
  claim result.0.size >= 2 and is_threaded(result.0, result.1, stops)
  claim every point in result.0 { stops.has(point) or is_clear_of_edge(point) }

  var line: List<Point> = [stops[0]], positions: List<Size> = [0]
  for i in 1..stops.size {
    if bends.get(i - 1) is some(bend) { line.extend(bend.map(moved_clear_of_edge)) }
    positions.push(line.size)
    line.push(stops[i])
  }

  (line, positions)
}

// Takes the bend out of the leg that this piece of the line belongs to.
fn straighten(edit bends: List<List<Point>>, stop_positions: [Size], piece: Size) {
  leg = stop_positions.partition_point(position => position <= piece) - 1
  if edit bends.get(leg) is some(bend) { bend.clear() }
}
