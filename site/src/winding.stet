// Which points a doodle has, and the route that's wound through them.
import ./doodle { Doodle }
import ./geometry { Point }
import ./planner/planner { Plan }
import ./route { Route, joins }
import ./scatter { Rank, scatter, site_point }
import ./sites { Sites }
import ./walls { is_beside }

// The route goes from the mouth to the exit, and visits each of the shading's points once, apart
// from those that are beside an end.
pub spec fn is_route_for(route: Route, sketch: Doodle, places: Sites) -> Bool {
  joins(route.stops, sketch.point_of(:mouth), points_of(sketch, places), sketch.point_of(:exit))
}

// The points beside an end are left out while it's there, so that it has room for a wall.
pub fn points_of(sketch: Doodle, places: Sites) -> List<Point> {
  scatter(sketch.picture, sketch.thickness, places)
    .filter(point => not is_beside_an_end(point, sketch))
}

pub fn is_beside_an_end(point: Point, sketch: Doodle) -> Bool {
  width = sketch.thickness.width_in_units()
  is_beside(point, sketch.point_of(:mouth), width)
    or is_beside(point, sketch.point_of(:exit), width)
}

pub fn stops_for(sketch: Doodle, places: Sites, order: [Rank]) -> List<Point> {
  [sketch.point_of(:mouth)] + order.map(rank => site_point(places, rank)) + [sketch.point_of(:exit)]
}

// `earlier` is the route as it was, which is kept as far as it can be.
pub fn wind(sketch: Doodle, places: Sites, earlier: [Point]) -> Route {
  claim is_route_for(result, sketch, places)

  (mouth, exit) = (sketch.point_of(:mouth), sketch.point_of(:exit))
  points = points_of(sketch, places)
  plan = Plan(earlier, mouth, points, exit)
  Route.through(mouth, points, exit, point => plan.place_of(point))
}

// Visits the points in this order, or winds a new route if the order would break a rule.
pub fn wind_again(sketch: Doodle, places: Sites, order: [Rank]) -> Route {
  claim is_route_for(result, sketch, places)
  claim every earlier: Route {
    if is_route_for(earlier, sketch, places) and earlier.stops == stops_for(sketch, places, order) {
      result == earlier
    }
  }

  (mouth, exit) = (sketch.point_of(:mouth), sketch.point_of(:exit))
  Route.of(stops_for(sketch, places, order), mouth, points_of(sketch, places), exit)
    else wind(sketch, places, [])
}
