// Puts the ends in the worst places, which are on the tube itself and beside each other, and
// measures the room that's left round them.
import random
import ./doodle { Doodle, End }
import ./drawing { Drawing }
import ./examples { Example }
import ./helpers/measuring { has_walled_ends, squared_distance }
import ./shading { Shading }
import ./sheet { Spot }
import ./thickness { Thickness }
import ./track { Track }
import ./vector { Vector }

// A row's points are nearly in line, so no order of them keeps the legs off an end that's among
// them. Islands are joined by long legs, and a rim leaves no room on the outer side.
type Pattern = example | gray | islands | row | rim

fn picture_of(pattern: Pattern, edit rng: random.Rng) -> Shading {
  gray = u8(10 + rng.below(246))
  middles = List.filled_by(1 + rng.below(4), _ => Spot { x: rng.below(960), y: rng.below(720) })
  size = 4 + rng.below(40)
  match pattern {
    :example => Example.all[rng.below(3)].picture()
    :gray => Shading.painted_by(spot => if spot.x < 300 and spot.y < 300 { gray } else { 0 })
    :islands => Shading.painted_by(spot => {
      if middles.any(middle => squared_distance(spot, middle) < size * size) { gray } else { 0 }
    })
    :row => Shading.painted_by(spot => if spot.y / 4 == middles[0].y / 4 { gray } else { 0 })
    :rim =>
      Shading.painted_by(spot => if 12 <= spot.x < 948 and 12 <= spot.y < 708 { 0 } else { gray })
  }
}

fn awkward_spot(shown: Drawing, end: End, edit rng: random.Rng) -> Spot {
  track = Track(shown.tube.line)
  place = if rng.below(3) == 0 {
    Vector.of(track.place_at(if end == :mouth { track.length() } else { 0 }))
  } else {
    Vector.of(track.place_at(rng.below(track.length() + 1)))
  }

  reach = [0.0, 1.0, 3.0][rng.below(3)] * shown.doodle.thickness.tube_width
  (across, down) = (reach * (2.0 * rng.float() - 1.0), reach * (2.0 * rng.float() - 1.0))
  spot = Spot.nearest(place.x + across, place.y + down)

  // An end can't be put within 10 pixels of the edge.
  Spot { x: spot.x.clamp(10, 949), y: spot.y.clamp(10, 709) }
}

test "wherever the ends are put, each has a wall between it and every other stretch" (
  seed: u32,
  thickness: Thickness,
) {
  set_time_limit(120s)
  var rng = random.new(seed)
  var shown = Drawing(Doodle { picture: Shading.blank(), thickness })
  for pattern in Pattern.all {
    shown.apply(:replace_picture(picture_of(pattern, edit rng)))
    for _ in 0..if pattern == :example { 1 } else { 6 } {
      end = End.all[rng.below(2)]
      shown.apply(:move_end(end, awkward_spot(shown, end, edit rng)))
      expect has_walled_ends(shown.tube.line, thickness.tube_width)
    }
  }
}
