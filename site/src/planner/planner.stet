// Suggests a short order for the points, which keeps as much of the last order as it can. Nothing
// here is proved, since route.stet keeps the rules whatever is suggested.
import ../geometry { Point }
import ../sheet { Tag, tag_of }
import ../tags
import ./shortening { shorten }
import ./stops { Stop, StopIndex, distance }
import ./weaving { weave_in }

// A leg that's longer than this, in pixels, may pass close to points that are far from its ends.
const long_leg = 24.0

pub type Plan { places: List<Int> }

pub fn Plan.place_of(self, point: Point) -> Int { @places[tag_of(point)] }

// `earlier` is the route as it was. Any points will do there, even none.
pub fn Plan.new(earlier: [Point], mouth: Point, points: [Point], exit: Point) -> Plan {
  (kept, newcomers) = sort_out(earlier, points)
  remains = [Stop.of(mouth)] + kept + [Stop.of(exit)]
  var index = StopIndex.of(remains)
  woven = weave_in(remains, newcomers, edit index)

  var places = List.filled(tags.count, 0)
  for place, stop in shorten(woven, disturbed(woven, earlier, newcomers), index) {
    places[stop.tag] = place
  }

  Plan { places }
}

// Splits the points into those of the earlier route, in its order, and those that are new.
fn sort_out(earlier: [Point], points: [Point]) -> (List<Stop>, List<Stop>) {
  var waiting: List<Point?> = List.filled(tags.count, none)
  for point in points { waiting[tag_of(point)] = point }
  var kept = List<Stop>()
  for stop in earlier {
    if waiting[tag_of(stop)].take() is some(point) { kept.push(Stop.of(point)) }
  }

  (kept, points.filter(point => waiting[tag_of(point)] is not none).map(Stop.of))
}

// The stops at which the route may now be worth changing: those that start a new leg, or a long one
// that has new points near it. Leaving the rest alone keeps the picture still away from the brush.
fn disturbed(route: [Stop], earlier: [Point], newcomers: [Stop]) -> List<Stop> {
  var earlier_legs: List<(Stop, Stop)?> = List.filled(tags.count, none)
  for i in 1..earlier.size {
    earlier_legs[tag_of(earlier[i - 1])] = (Stop.of(earlier[i - 1]), Stop.of(earlier[i]))
  }

  var found = List<Stop>()
  for i in 1..route.size {
    (from, to) = (route[i - 1], route[i])
    if earlier_legs[from.tag] != (from, to) or could_take_in(from, to, newcomers) {
      found.push(from)
    }
  }

  found
}

// Whether a leg is long, and could take in one of the new stops with only a short detour.
fn could_take_in(from: Stop, to: Stop, newcomers: [Stop]) -> Bool {
  distance(from, to) > long_leg and newcomers.any(stop => stops.detour(from, stop, to) < long_leg)
}
