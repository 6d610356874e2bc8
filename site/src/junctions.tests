// The center line is proved never to cross itself. But where two stretches come so close that their
// insides run together, the tube looks as if it does. These tests look for such junctions.
import ./doodle { Doodle }
import ./drawing { Drawing }
import ./examples { Example }
import ./sheet { Spot, units_per_pixel }
import ./track { Track }
import ./vector { Vector }

// The widest inside is the colorist's, which is this share of the tube's width.
const inside_share = 0.58

// Places that are nearer than this many widths along the tube are in one turn of it.
const tightest_loop = 4.0

// Walks the line a pixel at a time, and looks in the squares round each place for an earlier one.
fn junctions(shown: Drawing) -> List<Spot> {
  (way, width) = (Track(shown.tube.line), shown.doodle.detail.tube_width)
  var walked = Map<(Int, Int), List<(Int, Vector)>>(), found = List<Spot>()
  for step in 0..way.length() / units_per_pixel {
    place = Vector.of(way.place_at(step * units_per_pixel))
    spot = Spot.nearest(place.x, place.y)
    for square in 0..9 {
      others = walked.get((spot.x / 6 + square % 3 - 1, spot.y / 6 + square / 3 - 1)) else continue
      for (earlier, other) in others {
        is_apart = F64(step - earlier) > tightest_loop * width
        if is_apart and (place - other).length() < inside_share * width { found.push(spot) }
      }
    }

    walked.get_or_insert((spot.x / 6, spot.y / 6), []).push((step, place))
  }

  found
}

test "the cat that the page opens with has no crossroads in its forehead" {
  expect junctions(Drawing(Doodle { picture: Example.cat.picture() })) == []
}
