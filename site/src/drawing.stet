// A doodle together with its route and its tube. The page holds one Drawing, and only this module
// can make or change one, so its claims are true of whatever is on the sheet.
import ./bends { suggest_bends }
import ./brush { Darkness }
import ./doodle { Doodle, Edit, obeys }
import ./geometry { Point }
import ./route { Route }
import ./scatter { Rank, darker_has_more, points_for, rank_of, scatter, site_point }
import ./sheet { is_clear_of_edge, pin, spot_of, tag_of }
import ./sites { Sites }
import ./steering { is_course_for, is_out_of_posts, steered }
import ./tags
import ./thickness { Thickness }
import ./tube { Tube }
import ./walls { is_walled }
import ./winding { is_beside_an_end, is_route_for, points_of, stops_for, wind, wind_again }

part snapshots, proofs/drawing

// The course is the route, steered round its ends.
pub type Drawing {
  places: Frozen<Sites>,
  pub readonly doodle: Doodle,
  pub readonly route: Route,
  course: Route,
  pub readonly tube: Tube,
}
  claim @places.value == Sites() and is_route_for(@route, @doodle, @places.value)
  // The last of the tags are left free for steering.
  claim every stop in @route.stops { tag_of(stop) < tags.first_post }
  // The tube comes from the route and the thickness alone, so those are enough to make it again.
  claim @course == steered(@route, @doodle.thickness.width_in_units())
    and @tube == curve(@course, @doodle.thickness)
  // The tube goes through the route's stops, and so its ends are at the mouth and the exit.
  claim is_course_for(@course.stops, @route.stops) and @tube.follows(@course.stops)
  claim spot_of(@tube.line[0]) == @doodle.mouth
  claim spot_of(@tube.line[@tube.line.size - 1]) == @doodle.exit
  // No other stretch comes within the tube's width of an end, unless steering has given up.
  claim is_walled(@tube.line, @doodle.thickness.width_in_units())
    or is_out_of_posts(@course.stops, @route.stops)
  // It stays on the paper. The ends are left out, since a gesture keeps those from the edge.
  claim every point in @tube.line {
    is_clear_of_edge(point) or point == @tube.line[0] or point == @tube.line[@tube.line.size - 1]
  }
  // There's no point on blank paper.
  claim every point in between_ends(@route.stops) { @doodle.picture.at(spot_of(point)) > 0 }

// `order` is the order that the points were visited in before, if that's known.
pub fn Drawing.new(take sketch: Doodle, order: [Rank] = []) -> Drawing {
  claim result.doodle == sketch and result.places.value == Sites()
  claim every earlier: Drawing {
    if earlier.doodle == sketch and earlier.order() == order { result.tube == earlier.tube }
  }

  in_order(sketch, Frozen.of(Sites()), order)
}

pub fn Drawing.apply(edit self, change: Edit) {
  claim obeys(change, old @doodle, @doodle) and @places == old @places

  // The eraser leaves no point anywhere that its ring has been.
  claim if change is :erase(sweeps) {
    every point in @points() {
      every sweep in sweeps { not sweep.passes_over(spot_of(point)) }
    }
  }

  // At one thickness, a point only goes where the paper gets lighter, and only comes where it gets
  // darker, unless an end arrives beside it or leaves. So shading takes none away.
  claim if change is not :set_thickness(_) {
    keeps_points(old self, self) and keeps_points(self, old self)
  }

  var sketch = @doodle
  sketch.apply(change)

  // A new picture is better off without the old one's route.
  earlier = if change is :replace_picture(_) { [] } else { @route.stops[..] }
  route = wind(sketch, @places.value, earlier)
  self = along(route, sketch, @places)

  // The same fact says which points stay and, read backward, which can come.
  proof darker_keeps_points(old self, self)
  proof darker_keeps_points(self, old self)
}

// Whether the second has each of the first's points, wherever it's at least as dark and has no end.
spec fn keeps_points(first: Drawing, second: Drawing) -> Bool {
  opaque

  every point in first.points() {
    second.points().has(point)
      or is_beside_an_end(point, second.doodle)
      or second.doodle.picture.at(spot_of(point)) < first.doodle.picture.at(spot_of(point))
  }
}

// These are the points that the page shows and counts, in the route's order.
pub fn Drawing.points(self) -> [Point] {
  claim is_permutation(result, points_of(@doodle, @places.value))

  between_ends(@route.stops)
}

pub fn Drawing.point_count(self) -> Size {
  spec scattered = scatter(@doodle.picture, @doodle.thickness, @places.value)
  spec left_out = scattered.count(point => is_beside_an_end(point, @doodle))
  claim every gray: Darkness {
    if @doodle.picture.is_all(gray) { result == points_for(gray, @doodle.thickness) - left_out }
  }

  @points().size
}

fn between_ends(stops: [Point]) -> [Point] {
  require stops.size >= 2

  stops[1..stops.size - 1]
}

fn along(take route: Route, take sketch: Doodle, places: Frozen<Sites>) -> Drawing {
  proved require places.value == Sites() and is_route_for(route, sketch, places.value)
  claim result.doodle == sketch and result.places == places and result.route == route

  spec (mouth, exit) = (sketch.point_of(:mouth), sketch.point_of(:exit))
  proof stops_are_sites_or_ends(route, sketch, places.value)
  course = steered(route, sketch.thickness.width_in_units())
  curved = curve(course, sketch.thickness)
  prove every stop in course.stops { is_clear_of_edge(stop) or stop == mouth or stop == exit }
  Drawing { places, doodle: sketch, route, course, tube: curved }
}

fn curve(course: Route, thickness: Thickness) -> Tube {
  Tube.along(course, suggest_bends(course.stops, thickness.tube_width), thickness.width_in_units())
}
