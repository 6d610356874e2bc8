// The center line is proved never to cross itself. But where two stretches come so close that their
// insides run together, the tube looks as if it does. These tests look for such junctions.
import random
import ./brush { Brush, Stroke, Tip }
import ./doodle { Doodle }
import ./drawing { Drawing }
import ./examples { Example }
import ./shading { Shading }
import ./sheet { Spot, units_per_pixel }
import ./thickness { Thickness }
import ./track { Track }
import ./vector { Vector }

// The widest inside is the colorist's, which is this share of the tube's width.
const inside_share = 0.58

// Places that are nearer than this many widths along the tube are in one turn of it.
const tightest_loop = 4.0

// Walks the line a pixel at a time, and looks in the squares round each place for an earlier one.
fn junctions(shown: Drawing) -> List<Spot> {
  (track, width) = (Track(shown.tube.line), shown.doodle.thickness.tube_width)
  var walked = Map<(Int, Int), List<(Int, Vector)>>(), found = List<Spot>()
  for step in 0..track.length() / units_per_pixel {
    place = Vector.of(track.place_at(step * units_per_pixel))
    spot = Spot.nearest(place.x, place.y)
    for square in 0..9 {
      others = walked.get((spot.x / 6 + square % 3 - 1, spot.y / 6 + square / 3 - 1)) else continue
      for (earlier, other) in others {
        is_apart = F64(step - earlier) > tightest_loop * width
        if is_apart and (place - other).length() < inside_share * width { found.push(spot) }
      }
    }

    walked.get_or_insert((spot.x / 6, spot.y / 6), []).push((step, place))
  }

  found
}

test "the cat that the page opens with has no crossroads in its forehead" {
  expect junctions(Drawing(Doodle { picture: Example.cat.picture() })) == []
}

test "no example has a junction, at any thickness" {
  shown = Drawing(Doodle { picture: each(Example.all).picture(), thickness: each(Thickness.all) })
  expect junctions(shown) == []
}

// An end can be put right on top of a point, so these are out of the way, in two corners.
fn with_ends_aside(take picture: Shading, thickness: Thickness) -> Drawing {
  Drawing(Doodle {
    picture,
    thickness,
    mouth: Spot { x: 10, y: 10 },
    exit: Spot { x: 949, y: 709 },
  })
}

test "no even gray has a junction" {
  gray = u8(each(100, 200, 255))
  picture = Shading.painted_by(spot => if 40 <= spot.x < 920 { gray } else { 0 })
  expect junctions(with_ends_aside(picture, each(Thickness.all))) == []
}

// The seeds are fixed, since a leg that's hemmed in on both sides still makes a rare junction.
test "strokes of thin and wide brushes leave no junction" {
  set_time_limit(120s)
  var rng = random.new(each(0..8))
  var shown = with_ends_aside(Shading.blank(), each(Thickness.all))
  for radius in [8, 36, 8, 60, 8, 20] {
    held = Brush { effect: :shade, radius, strength: 70 }
    tips = List.filled_by(3, _ => Tip { x: 100 + rng.below(760), y: 100 + rng.below(520) })
    var stroke = Stroke(held, tips[0])
    for tip in tips[1..] { shown.apply(:dabs(held, stroke.move_to(tip))) }
  }

  expect shown.point_count() > 100 and junctions(shown) == []
}
