// The tests' own ways to measure the sheet and a line on it.
import ../geometry { Point }
import ../sheet { Spot }
import ../track { Track }
import ../vector { Vector }

pub fn squared_distance(a: Spot, b: Spot) -> Int {
  (a.x - b.x) * (a.x - b.x) + (a.y - b.y) * (a.y - b.y)
}

// The place that's a share of the way from one to another.
pub fn place_between(from: Vector, to: Vector, share: F64) -> Vector { from + (to - from) * share }

pub fn length_of(line: [Vector]) -> F64 {
  var total = 0.0
  for i in 1..line.size { total += (line[i] - line[i - 1]).length() }
  total
}

// How near any other stretch comes to the start of a line, in widths of the tube. Its own stretch
// is the first two widths of it. The colorist's insides run together at 0.58, and have a whole wall
// between them from 0.79.
fn room_at_start(line: [Point], width: F64) -> F64 {
  (track, start, end) = (Track(line), Vector.of(line[0]), Vector.of(line[line.size - 1]))
  (step, units_per_width) = (sheet.units_per_pixel / 4, width * F64(sheet.units_per_pixel))

  // Ends that are close may join, so the other end's way out past this one doesn't count.
  spared = if (end - start).length() <= 2.0 * width { 3.0 * units_per_width } else { 0.0 }
  var room = 1000.0
  for i in 1..line.size {
    (from, to) = (track.distances[i - 1], track.distances[i])
    if (Vector.of(line[i]) - start).length() > sheet.in_pixels(to - from) + 3.0 * width { continue }
    for distance in from..=to by step {
      if 2.0 * units_per_width < F64(distance) <= F64(track.length()) - spared {
        room = min(room, (Vector.of(track.place_at(distance)) - start).length() / width)
      }
    }
  }

  room
}

// This allows for rounding, so that tubes which just touch pass.
pub fn has_walled_ends(line: [Point], width: F64) -> Bool {
  min(room_at_start(line, width), room_at_start(line.reversed(), width)) > 0.999
}
