import ./helpers/routes { pinned, route_through }
import ./sheet { Spot, pin, tag_of }

fn expect_sound_route(mouth: Spot, spots: [Spot], exit: Spot) {
  stops = route_through(mouth, spots, exit).stops
  expect stops.first() == pin(mouth, 0) and stops.last() == pin(exit, 1)
  expect stops[1..stops.size - 1].sorted_by(point => tag_of(point)) == pinned(spots)
  for later in 0..stops.size - 1 {
    for earlier in 0..=later { expect not legs_clash(stops, earlier, later) }
  }
}

test "a bow tie is untied" {
  spots = [Spot { x: 90, y: 90 }, Spot { x: 90, y: 10 }]
  route = route_through(Spot { x: 10, y: 10 }, spots, Spot { x: 10, y: 90 })
  expect route.stops.map(point => tag_of(point)) == [0, 3, 2, 1]
}

test "any points in any order are untangled" (mouth: Spot, spots: List<Spot>, exit: Spot) {
  expect_sound_route(mouth, spots, exit)
}

test "points all in one row, with the ends in the middle of it, are untangled" {
  row = List.filled_by(60, i => Spot { x: i * 37 % 60 * 10, y: 300 })
  expect_sound_route(Spot { x: 300, y: 300 }, row, Spot { x: 310, y: 300 })
}

test "points and ends all in one pixel are untangled" {
  spot = Spot { x: 5, y: 5 }
  expect_sound_route(spot, List.filled(200, spot), spot)
}

test "an order is only taken if it has each point once, between the ends, and doesn't cross" {
  [a, b] = pinned([Spot { x: 90, y: 10 }, Spot { x: 90, y: 90 }]) else panic("there are two")
  (mouth, exit) = (pin(Spot { x: 10, y: 10 }, 0), pin(Spot { x: 10, y: 90 }, 1))
  expect Route.of([mouth, a, b, exit], mouth, [b, a], exit)?.stops == [mouth, a, b, exit]

  wrong: List<List<Point>> = [[mouth, b, a, exit], [mouth, a, exit], [exit, b, a, mouth], []]
  for stops in wrong { expect Route.of(stops, mouth, [b, a], exit) is none }
}
