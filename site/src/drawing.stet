// A doodle together with its route and its tube. The page holds one Drawing, and only this file can
// make or change one, so its claims are true of whatever is on the sheet.
import ./bends { suggest_bends }
import ./doodle { Doodle, Edit, ends_obey }
import ./geometry { Point }
import ./planner/planner { Plan }
import ./route { Route, joins }
import ./scatter { scatter }
import ./sheet { pin, spot_of }
import ./sites { Sites }
import ./tube { Tube }

const mouth_tag = 0
const exit_tag = 1

pub type Drawing {
  places: Frozen<Sites>,
  pub readonly doodle: Doodle,
  pub readonly route: Route,
  pub readonly tube: Tube,
}
  // The route goes from the mouth to the exit, and visits each of the shading's points once.
  claim joins(
    @route.stops,
    pin(@doodle.mouth, mouth_tag),
    scatter(@doodle.picture, @doodle.detail, @places.value),
    pin(@doodle.exit, exit_tag),
  )
  // The tube goes through the route's stops, and so its ends are at the mouth and the exit.
  claim @tube.follows(@route.stops)
  claim spot_of(@tube.line[0]) == @doodle.mouth
  claim spot_of(@tube.line[@tube.line.size - 1]) == @doodle.exit

// A drawing as it once was, with just enough to make it again.
pub type Snapshot { pub readonly doodle: Doodle, stops: List<Point> }

pub fn Drawing.new(take sketch: Doodle) -> Drawing {
  claim result.doodle == sketch

  wind(sketch, Frozen.of(Sites()), [])
}

pub fn Drawing.apply(edit self, change: Edit) {
  claim ends_obey(change, old @doodle, @doodle)

  var sketch = @doodle
  sketch.apply(change)

  // A new picture is better off without the old one's route.
  self = wind(sketch, @places, if change is :replace_picture(_) { [] } else { @route.stops[..] })
}

pub fn Drawing.snapshot(self) -> Snapshot { Snapshot { doodle: @doodle, stops: @route.stops } }

pub fn Drawing.restore(edit self, earlier: Snapshot) {
  claim @doodle == earlier.doodle

  self = wind(earlier.doodle, @places, earlier.stops)
}

// The ends aren't counted.
pub fn Drawing.point_count(self) -> Size { @route.stops.size - 2 }

fn wind(take sketch: Doodle, places: Frozen<Sites>, earlier: [Point]) -> Drawing {
  claim result.doodle == sketch

  (mouth, exit) = (pin(sketch.mouth, mouth_tag), pin(sketch.exit, exit_tag))
  points = scatter(sketch.picture, sketch.detail, places.value)
  plan = Plan(earlier, mouth, points, exit)
  way = Route.through(mouth, points, exit, point => plan.place_of(point))
  curved = Tube.along(way, suggest_bends(way.stops, sketch.detail.tube_width))
  Drawing { places, doodle: sketch, route: way, tube: curved }
}
