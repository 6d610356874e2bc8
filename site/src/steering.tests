import ./helpers/measuring { squared_distance }
import ./helpers/routes { route_through }

const width = 4 * sheet.units_per_pixel

fn in_row(x: sheet.Across) -> Spot { Spot { x, y: 300 } }

test "a route that's clear of its ends gets no post" {
  route = route_through(in_row(300), [Spot { x: 100, y: 100 }], in_row(500))
  expect steered(route, width) == route
}

test "a leg that runs back over an end is led round one post, close by" {
  (near, far) = (in_row(300), in_row(500))
  route = if each(true, false) {
    route_through(near, [in_row(100)], far)
  } else {
    route_through(far, [in_row(100)], near)
  }

  course = steered(route, width).stops
  posts = course.filter(stop => not route.stops.has(stop))
  expect posts.size == 1 and squared_distance(spot_of(posts[0]), near) <= 64
  expect find_breaches(course, width).is_empty()
}

test "a leg that slips between two close ends is led round both" {
  (mouth, exit) = (Spot { x: 300, y: 299 }, Spot { x: 300, y: 302 })
  route = route_through(mouth, [in_row(100), in_row(500)], exit)
  expect find_breaches(route.stops, width) == [1]
  expect find_breaches(steered(route, width).stops, width).is_empty()
}
