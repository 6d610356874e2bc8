// A doodle together with its route and its tube. The page holds one Drawing, and only this file can
// make or change one, so its claims are true of whatever is on the sheet.
import ./bends { suggest_bends }
import ./brush { Darkness }
import ./doodle { Doodle, Edit, obeys }
import ./geometry { Point }
import ./planner/planner { Plan }
import ./route { Route, joins }
import ./scatter { Rank, darker_has_more, points_for, rank_of, scatter, site_point }
import ./sheet { is_clear_of_edge, pin, spot_of }
import ./sites { Sites }
import ./steering { is_course_for, is_out_of_posts, steered }
import ./tags
import ./thickness { Thickness }
import ./tube { Tube }
import ./walls { is_beside, is_walled }

// The course is the route, steered round its ends.
pub type Drawing {
  places: Frozen<Sites>,
  pub readonly doodle: Doodle,
  pub readonly route: Route,
  course: Route,
  pub readonly tube: Tube,
}
  claim @places.value == Sites() and is_route_for(@route, @doodle, @places.value)
  // The tube comes from the route and the thickness alone, so those are enough to make it again.
  claim @course == steered(@route, @doodle.thickness.width_in_units())
    and @tube == curve(@course, @doodle.thickness)
  // The tube goes through the route's stops, and so its ends are at the mouth and the exit.
  claim is_course_for(@course.stops, @route.stops) and @tube.follows(@course.stops)
  claim spot_of(@tube.line[0]) == @doodle.mouth
  claim spot_of(@tube.line[@tube.line.size - 1]) == @doodle.exit
  // No other stretch comes within the tube's width of an end, unless steering has given up.
  claim is_walled(@tube.line, @doodle.thickness.width_in_units())
    or is_out_of_posts(@course.stops, @route.stops)
  // It stays on the paper. The ends are left out, since a gesture keeps those from the edge.
  claim every point in @tube.line {
    is_clear_of_edge(point) or point == @tube.line[0] or point == @tube.line[@tube.line.size - 1]
  }
  // There's no point on blank paper.
  claim every point in between_ends(@route.stops) { @doodle.picture.at(spot_of(point)) > 0 }

// The route goes from the mouth to the exit, and visits each of the shading's points once, apart
// from those that are beside an end.
spec fn is_route_for(route: Route, sketch: Doodle, places: Sites) -> Bool {
  joins(route.stops, sketch.point_of(:mouth), points_of(sketch, places), sketch.point_of(:exit))
}

// A drawing as it once was, with just enough to make it again.
pub type Snapshot { pub readonly doodle: Doodle, order: List<Rank> }

// `order` is the order that the points were visited in before, if that's known.
pub fn Drawing.new(take sketch: Doodle, order: [Rank] = []) -> Drawing {
  claim result.doodle == sketch and result.places.value == Sites()
  claim every earlier: Drawing {
    if earlier.doodle == sketch and earlier.order() == order { result.tube == earlier.tube }
  }

  wind_again(sketch, Frozen.of(Sites()), order)
}

pub fn Drawing.apply(edit self, change: Edit) {
  claim obeys(change, old @doodle, @doodle) and @places == old @places

  // The eraser leaves no point anywhere that its ring has been.
  claim if change is :erase(sweeps) {
    every point in @points() {
      every sweep in sweeps { not sweep.passes_over(spot_of(point)) }
    }
  }

  // At one thickness, a point only goes where the paper gets lighter, and only comes where it gets
  // darker, unless an end arrives beside it or leaves. So shading takes none away.
  claim if change is not :set_thickness(_) {
    keeps_points(old self, self) and keeps_points(self, old self)
  }

  var sketch = @doodle
  sketch.apply(change)

  // A new picture is better off without the old one's route.
  self = wind(sketch, @places, if change is :replace_picture(_) { [] } else { @route.stops[..] })

  // The same fact says which points stay and, read backward, which can come.
  proof darker_keeps_points(old self, self)
  proof darker_keeps_points(self, old self)
}

// Whether the second has each of the first's points, wherever it's at least as dark and has no end.
spec fn keeps_points(first: Drawing, second: Drawing) -> Bool {
  opaque

  every point in first.points() {
    second.points().has(point)
      or is_beside_an_end(point, second.doodle)
      or second.doodle.picture.at(spot_of(point)) < first.doodle.picture.at(spot_of(point))
  }
}

proof fn darker_keeps_points(first: Drawing, second: Drawing) {
  claim if first.doodle.thickness == second.doodle.thickness and first.places == second.places {
    keeps_points(first, second)
  }

  (light, dark, thickness) = (first.doodle.picture, second.doodle.picture, first.doodle.thickness)
  if thickness == second.doodle.thickness and first.places == second.places {
    prove every point in first.points() {
      if dark.at(spot_of(point)) >= light.at(spot_of(point)) {
        second.points().has(point) or is_beside_an_end(point, second.doodle)
      }
    } by {
      darker_has_more(light, dark, thickness, first.places.value, point)
    }
  }
}

pub fn Drawing.snapshot(self) -> Snapshot {
  claim result.doodle == @doodle and result.order == @order()

  Snapshot { doodle: @doodle, order: @order() }
}

pub fn Drawing.restore(edit self, earlier: Snapshot) {
  claim @doodle == earlier.doodle and @places == old @places
  claim every then: Drawing {
    if then.doodle == earlier.doodle and then.order() == earlier.order { @tube == then.tube }
  }

  self = wind_again(earlier.doodle, @places, earlier.order)
}

// These are the points that the page shows and counts, in the route's order.
pub fn Drawing.points(self) -> [Point] {
  claim is_permutation(result, points_of(@doodle, @places.value))

  between_ends(@route.stops)
}

pub fn Drawing.order(self) -> List<Rank> {
  claim @route.stops == stops_for(@doodle, @places.value, result)

  order = @points().map(rank_of)
  prove every point in @points() { point == site_point(@places.value, rank_of(point)) }
  prove every i in 0..order.size { @route.stops[i + 1] == site_point(@places.value, order[i]) }
  order
}

fn stops_for(sketch: Doodle, places: Sites, order: [Rank]) -> List<Point> {
  [sketch.point_of(:mouth)] + order.map(rank => site_point(places, rank)) + [sketch.point_of(:exit)]
}

pub fn Drawing.point_count(self) -> Size {
  spec scattered = scatter(@doodle.picture, @doodle.thickness, @places.value)
  spec left_out = scattered.count(point => is_beside_an_end(point, @doodle))
  claim every gray: Darkness {
    if @doodle.picture.is_all(gray) { result == points_for(gray, @doodle.thickness) - left_out }
  }

  @points().size
}

// A doodle that's undone to, or kept and read back, has the points that it had. Every drawing has
// the same sites, since it starts with `Sites()` and nothing changes them.
pub proof fn same_doodle_has_same_points(first: Drawing, second: Drawing) {
  require first.doodle == second.doodle and first.places == second.places
  claim is_permutation(first.points(), second.points())
}

// This is how the tube shows the shading, whatever the picture is. Wherever the paper is some gray,
// the tube goes through each of the sites that a whole sheet of that gray would have there,
// unless it's beside an end.
pub proof fn shows_the_shading(shown: Drawing, rank: Size) {
  require rank < sites.count

  spec site = shown.places.ranked[rank]

  require rank < points_for(shown.doodle.picture.at(site), shown.doodle.thickness)

  spec point = pin(site, sheet.Tag(rank + tags.first_site))

  require not is_beside_an_end(point, shown.doodle)

  claim any passed in shown.tube.line { spot_of(passed) == site }

  prove points_of(shown.doodle, shown.places.value).has(point)
  prove shown.route.stops.has(point)
}

// The points beside an end are left out while it's there, so that it has room for a wall.
fn points_of(sketch: Doodle, places: Sites) -> List<Point> {
  scatter(sketch.picture, sketch.thickness, places)
    .filter(point => not is_beside_an_end(point, sketch))
}

fn is_beside_an_end(point: Point, sketch: Doodle) -> Bool {
  width = sketch.thickness.width_in_units()
  is_beside(point, sketch.point_of(:mouth), width)
    or is_beside(point, sketch.point_of(:exit), width)
}

fn between_ends(stops: [Point]) -> [Point] {
  require stops.size >= 2

  stops[1..stops.size - 1]
}

fn wind(take sketch: Doodle, places: Frozen<Sites>, earlier: [Point]) -> Drawing {
  proved require places.value == Sites()
  claim result.doodle == sketch and result.places == places

  (mouth, exit) = (sketch.point_of(:mouth), sketch.point_of(:exit))
  points = points_of(sketch, places.value)
  plan = Plan(earlier, mouth, points, exit)
  along(Route.through(mouth, points, exit, point => plan.place_of(point)), sketch, places)
}

// Visits the points in this order, or winds a new line if the order would break a rule.
fn wind_again(take sketch: Doodle, places: Frozen<Sites>, order: [Rank]) -> Drawing {
  proved require places.value == Sites()
  claim result.doodle == sketch and result.places == places
  claim every earlier: Drawing {
    if earlier.doodle == sketch and earlier.order() == order { result.tube == earlier.tube }
  }

  (mouth, exit) = (sketch.point_of(:mouth), sketch.point_of(:exit))
  stops = stops_for(sketch, places.value, order)
  route = Route.of(stops, mouth, points_of(sketch, places.value), exit)
    else return wind(sketch, places, [])
  along(route, sketch, places)
}

fn along(take route: Route, take sketch: Doodle, places: Frozen<Sites>) -> Drawing {
  proved require places.value == Sites() and is_route_for(route, sketch, places.value)
  claim result.doodle == sketch and result.places == places and result.route == route

  spec (mouth, exit) = (sketch.point_of(:mouth), sketch.point_of(:exit))
  course = steered(route, sketch.thickness.width_in_units())
  curved = curve(course, sketch.thickness)
  prove every stop in route.stops { is_clear_of_edge(stop) or stop == mouth or stop == exit }
  prove every stop in course.stops { is_clear_of_edge(stop) or stop == mouth or stop == exit }
  Drawing { places, doodle: sketch, route: route, course, tube: curved }
}

fn curve(course: Route, thickness: Thickness) -> Tube {
  Tube.along(course, suggest_bends(course.stops, thickness.tube_width), thickness.width_in_units())
}
