// Steers a route round its ends. A leg can pass over an end although its stops are far away, and if
// they're all in a row, no other order will help. So such a leg is led round a post, which is a
// stop that the tube passes through, but isn't one of the picture's points.
import ./geometry { Point }
import ./planner/stops { Stop, detour, distance }
import ./route { Route }
import ./sheet { Spot, Tag, border, in_pixels, is_clear_of_edge, is_pinned, pin, spot_of, tag_of }
import ./tags { most_posts }
import ./walls { Width, breached_end, find_breaches, is_walled, passes_near }

// This many widths of the tube is all the room that a post could want.
const ample_room = 1.25

// Whether a course has all of a route's stops and its two ends, and any others are on the paper.
pub spec fn is_course_for(course: [Point], route: [Point]) -> Bool {
  course.first() == route.first()
    and course.last() == route.last()
    and (every stop in route { course.has(stop) })
    and (every stop in course { route.has(stop) or is_clear_of_edge(stop) })
}

pub spec fn is_out_of_posts(course: [Point], route: [Point]) -> Bool {
  course.size == route.size + most_posts
}

pub fn steered(route: Route, width: Width) -> Route {
  proved require every stop in route.stops { tag_of(stop) < tags.first_post }
  claim is_course_for(result.stops, route.stops)
  claim is_walled(result.stops, width) or is_out_of_posts(result.stops, route.stops)

  var course = route
  for posts in 0..most_posts {
    invariant course.stops.size == route.stops.size + posts
    invariant every stop in course.stops { tag_of(stop) < tags.first_post + posts }

    leg = find_breaches(course.stops, width).first() else break
    course.add_stop(leg, best_post(course.stops, leg, Tag(tags.first_post + posts), width))
  }

  course
}

// Tries each pixel round the end that a leg breaches. The best leads the leg clear of both ends,
// then leaves room for the other stops, and then makes the smallest detour.
fn best_post(line: [Point], leg: Size, tag: Tag, width: Width) -> Point {
  claim is_post(result, tag)

  end = breached_end(line, leg, width) else panic("only a leg that breaches an end is steered")
  (from, to, pixels) = (line[leg], line[leg + 1], in_pixels(width))
  ends = [line[0], line[line.size - 1]]
  neighbors = line.map(Stop.of).filter(stop => distance(stop, Stop.of(end)) < 4.0 * pixels)
  best = posts_round(spot_of(end), 2 * width / sheet.units_per_pixel, tag).min_by(post => {
    breaches = ends.count(other => passes_near(from, post, other, width))
      + ends.count(other => passes_near(post, to, other, width))

    var room = ample_room * pixels
    for stop in neighbors { room = min(room, distance(stop, Stop.of(post))) }
    (breaches, -room, detour(Stop.of(from), Stop.of(post), Stop.of(to)))
  })

  best else panic("there are pixels round every spot")
}

spec fn is_post(point: Point, tag: Tag) -> Bool {
  is_pinned(point) and tag_of(point) == tag and is_clear_of_edge(point)
}

fn posts_round(middle: Spot, reach: Size, tag: Tag) -> List<Point> {
  claim every post in result { is_post(post, tag) }

  var posts = List<Point>()
  for y in max(middle.y - reach, border)..min(middle.y + reach + 1, sheet.height - border) {
    for x in max(middle.x - reach, border)..min(middle.x + reach + 1, sheet.width - border) {
      posts.push(pin(Spot { x, y }, tag))
    }
  }

  posts
}
