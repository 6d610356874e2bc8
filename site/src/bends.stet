// Suggests how each leg of a route might bend, so that the tube sweeps through the stops.
import ./geometry { Point }
import ./vector { Vector }

// A curve's handle is how far it keeps to its heading. These values turn a square into a circle,
// and keep a long leg from swinging wide.
const handle_share = 0.39
const longest_handle = 36.0

const piece_length = 3.0
const most_pieces = 24

// For each leg, this gives some points of a curve, between its two stops.
pub fn suggest_bends(stops: [Point]) -> List<List<Point>> {
  places = stops.map(Vector.of)
  headings = List.filled_by(places.size, i => heading_at(places, i))
  List.filled_by(max(places.size - 1, 0), leg => {
    curve(places[leg], headings[leg], places[leg + 1], headings[leg + 1])
  })
}

// The tube passes through a stop halfway between the way it came and the way it's going.
fn heading_at(places: [Vector], i: Int) -> Vector {
  (before, after) = (places[max(i - 1, 0)], places[min(i + 1, places.size - 1)])
  ((places[i] - before).unit() + (after - places[i]).unit()).unit()
}

// This is a cubic Bézier curve.
fn curve(from: Vector, leaving: Vector, to: Vector, arriving: Vector) -> List<Point> {
  length = (to - from).length()
  handle = min(length * handle_share, longest_handle)
  (first, second) = (from + leaving * handle, to - arriving * handle)
  pieces = (length / piece_length).ceil().to_int_clamped(2, most_pieces)
  List.filled_by(pieces - 1, i => {
    t = F64(i + 1) / F64(pieces)
    u = 1.0 - t
    (
      from * (u * u * u) + first * (3.0 * u * u * t) + second * (3.0 * u * t * t) + to * (t * t * t)
    ).to_point()
  })
}
