import ./bends { suggest_bends }
import ./crossings { legs_clash }
import ./helpers/routes { route_through }
import ./sheet { Spot, pin, spot_of }

const width = 4 * sheet.units_per_pixel
const mouth = Spot { x: 100, y: 100 }
const exit = Spot { x: 100, y: 200 }
const horseshoe = [Spot { x: 200, y: 100 }, Spot { x: 200, y: 200 }]

test "the far side of a horseshoe bows outward" {
  route = route_through(mouth, horseshoe, exit)
  tube = Tube.along(route, suggest_bends(route.stops, 4.0), width)
  expect tube.line.map(point => spot_of(point).x).max() == 219
}

test "only the bends that would cross are pulled straight" {
  route = route_through(mouth, horseshoe, exit)
  (across_the_last_leg, harmless) =
    (pin(Spot { x: 150, y: 250 }, 9), pin(Spot { x: 250, y: 150 }, 9))
  tube = Tube.along(route, [[across_the_last_leg], [harmless], []], width)
  expect tube.line == route.stops[..2] + [harmless] + route.stops[2..]
}

test "a bend that would open into an end is pulled straight" {
  route = route_through(mouth, horseshoe, exit)
  by_an_end = pin(Spot { x: 103, y: each(102, 198) }, 9)
  expect Tube.along(route, [[], [by_an_end], []], width).line == route.stops
  expect Tube.along(route, [[], [by_an_end], []], width / 2).line.has(by_an_end)
}

test "whatever bends are suggested, the tube passes each stop once and doesn't cross itself" (
  spots: List<Spot>,
  wild_bends: List<List<Point>>,
  is_wild: Bool,
) {
  route = route_through(mouth, spots.first_items(12), exit)
  line = Tube.along(
    route,
    if is_wild { wild_bends } else { suggest_bends(route.stops, 4.0) },
    width,
  ).line
  expect line.filter(point => route.stops.has(point)) == route.stops
  for later in 0..line.size - 1 {
    for earlier in 0..=later { expect not legs_clash(line, earlier, later) }
  }
}
