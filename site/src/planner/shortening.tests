import ../helpers/measuring { length_of }
import ../vector { Vector }

fn shortened(places: [(u8, u8)]) -> (List<Stop>, List<Stop>) {
  route = List.filled_by(places.size, i => {
    Stop { tag: Tag(i), x: F64(places[i].0), y: F64(places[i].1) }
  })

  (route, shorten(route, route, StopIndex.of(route)))
}

fn place_of(stop: Stop) -> Vector { Vector { x: stop.x, y: stop.y } }

test "shuffled stops along a row are put in order" {
  (_, short) = shortened([(0, 0), (40, 0), (10, 0), (50, 0), (30, 0), (20, 0), (60, 0)])
  expect short.map(stop => stop.x) == [0.0, 10.0, 20.0, 30.0, 40.0, 50.0, 60.0]
}

test "a stop that a long leg only just misses is moved into that leg" {
  (_, short) = shortened([(0, 0), (200, 0), (200, 60), (110, 60), (100, 2), (90, 60), (0, 60)])
  expect short.map(stop => stop.tag) == [0, 4, 1, 2, 3, 5, 6]
}

test "no stop is lost, the ends stay, and the route never gets longer" (places: List<(u8, u8)>) {
  (route, short) = shortened(places)
  expect short.sorted_by(stop => stop.tag) == route
  expect short.first() == route.first() and short.last() == route.last()
  expect length_of(short.map(place_of)) <= length_of(route.map(place_of))
}
