import ../helpers/measuring { length_of }
import ../scatter { scatter }
import ../shading { Shading }
import ../sheet { Spot, pin, spot_of }
import ../sites { Sites }
import ../vector { Vector }

const mouth = pin(Spot { x: 40, y: 40 }, 0)
const exit = pin(Spot { x: 900, y: 680 }, 1)

fn planned(earlier: [Point], points: [Point]) -> List<Point> {
  plan = Plan(earlier, mouth, points, exit)
  [mouth] + points.sorted_by(point => plan.place_of(point)) + [exit]
}

test "a black sheet's route is hardly longer than a square grid's of as many points" {
  points = scatter(Shading.painted_by(_ => 255), :fine, Sites())
  grid_spacing = (940.0 * 700.0 / 16_000.0).sqrt()
  expect length_of(planned([], points).map(Vector.of)) < 16_000.0 * grid_spacing
}

test "planning again with the same points changes nothing" {
  points = scatter(Shading.painted_by(_ => 120), :medium, Sites())
  route = planned([], points)
  expect planned(route, points) == route
}

test "darkening the left edge leaves the legs on the right half as they were" {
  places = Sites()
  before = planned([], scatter(Shading.painted_by(_ => 150), :medium, places))
  darker = Shading.painted_by(spot => if spot.x < 100 { 255 } else { 150 })
  after = planned(before, scatter(darker, :medium, places))
  expect legs_on_right(after) == legs_on_right(before)
}

fn legs_on_right(line: [Point]) -> List<(Tag, Tag)> {
  var legs = List<(Tag, Tag)>()
  for i in 1..line.size {
    (from, to) = (tag_of(line[i - 1]), tag_of(line[i]))
    if min(spot_of(line[i - 1]).x, spot_of(line[i]).x) > 480 {
      legs.push((min(from, to), max(from, to)))
    }
  }

  legs.sorted()
}

test "an earlier route with repeats and strangers in it does no harm" (earlier: List<Point>) {
  points = [pin(Spot { x: 600, y: 500 }, 2), pin(Spot { x: 200, y: 150 }, 3)]
  expect planned(earlier + [points[0], points[0]], points) == [mouth, points[1], points[0], exit]
}
