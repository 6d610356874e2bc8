// Suggests how each leg of a route might bend, so that the tube sweeps through the stops.
import ./geometry { Point }
import ./planner/stops { Stop, StopIndex, distance }
import ./sheet { Tag, tag_of }
import ./vector { Vector }

// A curve's handle is how far it keeps to its heading. These values turn a square into a circle,
// and keep a long leg from swinging wide.
const handle_share = 0.39
const longest_handle = 36.0

const piece_length = 3.0
const most_pieces = 24

// A leg that's this many times as long as the tube is wide can swing into a neighbor.
const long_leg = 1.5

// The shapes that a long leg may take, with the best first. Each keeps a share of its handles, and
// sways to one side by so many of the tube's widths.
const shapes = [
  (1.0, 0.0), (0.5, 0.0), (0.2, 0.0), (0.0, 0.0), (0.5, 0.7), (0.5, -0.7), (0.5, 1.5), (0.5, -1.5),
]

// This is a cubic Bézier curve. `tag` is that of the stop that it starts from, and `sway` is
// added to both of its control points.
data Curve {
  tag: Tag,
  from: Vector,
  leaving: Vector,
  to: Vector,
  arriving: Vector,
  handle: F64,
  sway: Vector = Vector { x: 0.0, y: 0.0 },
}

// For each leg, this gives some points of a curve, between its two stops.
pub fn suggest_bends(route: [Point], tube_width: F64) -> List<List<Point>> {
  var curves = curves_through(route)
  keep_apart(edit curves, route, tube_width)
  curves.map(curve => {
    pieces = (curve.span() / piece_length).ceil().to_int_clamped(2, most_pieces)
    List.filled_by(pieces - 1, i => curve.at(F64(i + 1) / F64(pieces)).to_point())
  })
}

fn curves_through(route: [Point]) -> List<Curve> {
  places = route.map(Vector.of)
  headings = List.filled_by(places.size, i => heading_at(places, i))
  List.filled_by(max(places.size - 1, 0), leg => {
    (from, to) = (places[leg], places[leg + 1])
    handle = min((to - from).length() * handle_share, longest_handle)
    Curve {
      tag: tag_of(route[leg]),
      from,
      leaving: headings[leg],
      to,
      arriving: headings[leg + 1],
      handle,
    }
  })
}

// The tube passes through a stop halfway between the way it came and the way it's going.
fn heading_at(places: [Vector], i: Int) -> Vector {
  (before, after) = (places[max(i - 1, 0)], places[min(i + 1, places.size - 1)])
  ((places[i] - before).unit() + (after - places[i]).unit()).unit()
}

// Two curves that come closer than the tube's width would look like a junction, even if they don't
// cross. So a long leg only bends as far as it has room to, and sways aside if it has none.
fn keep_apart(edit curves: List<Curve>, route: [Point], tube_width: F64) {
  long_legs = List
    .filled_by(curves.size, leg => leg)
    .filter(leg => curves[leg].span() > long_leg * tube_width)
  var taken = StopIndex.of(route.map(Stop.of))

  // Each keeps its straight line free, in case it needs it.
  for leg in long_legs {
    for sample in curves[leg].tightened(0.0).samples(tube_width) { taken.add(sample) }
  }

  for leg in long_legs {
    adjoining = route[max(leg - 1, 0)..leg + 2].map(point => tag_of(point))
    curves[leg] = roomiest(curves[leg], taken, adjoining, tube_width)
    for sample in curves[leg].samples(tube_width) { taken.add(sample) }
  }
}

// The fullest curve that has room, or else the one that comes nearest to having it.
fn roomiest(curve: Curve, taken: StopIndex, adjoining: [Tag], tube_width: F64) -> Curve {
  var best = curve, most_room = -1.0
  for (share, aside) in shapes {
    tried = curve.tightened(share).swayed(aside * tube_width)
    room = tried.room(taken, adjoining, tube_width)
    if room > most_room { (best, most_room) = (tried, room) }
    if room >= tube_width { break }
  }

  best
}

// How close the curve comes to another part of the tube, if that's less than the tube's width.
fn Curve.room(self, taken: StopIndex, adjoining: [Tag], tube_width: F64) -> F64 {
  var room = tube_width
  for sample in @samples(tube_width) {
    for other in taken.within(tube_width, sample) {
      if not adjoining.has(other.tag) { room = min(room, distance(sample, other)) }
    }
  }

  room
}

fn Curve.span(self) -> F64 { (@to - @from).length() }

fn Curve.tightened(self, share: F64) -> Curve { Curve { ..self, handle: @handle * share } }

fn Curve.swayed(self, pixels: F64) -> Curve {
  along = (@to - @from).unit()
  Curve { ..self, sway: Vector { x: -along.y, y: along.x } * pixels }
}

// Places along the curve, closer together than the tube is wide.
fn Curve.samples(self, tube_width: F64) -> List<Stop> {
  count = (1.5 * @span() / tube_width).to_int_clamped(1, 1000)
  List.filled_by(count, i => {
    place = @at((F64(i) + 0.5) / F64(count))
    Stop { tag: @tag, x: place.x, y: place.y }
  })
}

fn Curve.at(self, t: F64) -> Vector {
  (first, second) = (@from + @leaving * @handle + @sway, @to - @arriving * @handle + @sway)
  u = 1.0 - t
  @from * (u * u * u) + first * (3.0 * u * u * t) + second * (3.0 * u * t * t) + @to * (t * t * t)
}
