// From a distance, the tube reproduces the shading. These tests compare the two, in squares of the
// sheet that are 20 mm wide.
import ./brush { Brush, Darkness, Stroke, Tip }
import ./doodle { Doodle }
import ./drawing { Drawing }
import ./examples { Example }
import ./helpers/measuring { place_between }
import ./shading { Shading }
import ./sheet { Spot }
import ./thickness { Thickness }
import ./vector { Vector }

const side = 80
const columns = sheet.width / side
const rows = sheet.height / side

// The tube covers this much of black paper, at any thickness.
const cover_of_black = 0.63

fn square_of(spot: Spot) -> Int { spot.y / side * columns + spot.x / side }

// How much darker the tube is than the shading in each square, where black is 1. Sites keep away
// from the edge of the sheet, so the squares along it are left out.
fn tone_errors(shown: Drawing) -> List<F64> {
  var errors = List.filled(columns * rows, 0.0)
  for y in 0..sheet.height {
    for x in 0..sheet.width {
      spot = Spot { x, y }
      errors[square_of(spot)] -= F64(shown.doodle.picture.at(spot)) / 255.0
    }
  }

  line = shown.tube.line.map(Vector.of)
  for i in 1..line.size {
    length = (line[i] - line[i - 1]).length()
    steps = length.ceil().to_int_clamped(1, 2000)
    ink = length / F64(steps) * shown.doodle.thickness.tube_width
    for step in 0..steps {
      place = place_between(line[i - 1], line[i], F64(step) / F64(steps))
      errors[square_of(Spot.nearest(place.x, place.y))] += ink / cover_of_black
    }
  }

  List
    .filled_by(errors.size, square => square)
    .filter(square => 0 < square % columns < columns - 1 and 0 < square / columns < rows - 1)
    .map(square => errors[square] / F64(side * side))
}

// A plump tube that only passes once through a square makes it 0.16 darker.
fn expect_same_tones(shown: Drawing) {
  errors = tone_errors(shown)
  expect errors.all(error => error.abs() < 0.2)
  expect errors.map(error => error.abs()).sum() / F64(errors.size) < 0.04
}

test "the tube's ink follows a ramp from blank to black" {
  picture = Shading.painted_by(spot => Darkness(((spot.x - 120) * 255 / 680).clamp(0, 255)))
  expect_same_tones(Drawing(Doodle { picture, thickness: each(Thickness.all) }))
}

test "the tube's ink follows each example" {
  expect_same_tones(Drawing(Doodle {
    picture: each(Example.all).picture(),
    thickness: each(Thickness.all),
  }))
}

test "the tube's ink follows shading that's built up a stroke at a time" {
  set_time_limit(120s)
  var shown = Drawing(Doodle { picture: Shading.blank(), thickness: :medium })
  wide = Brush { effect: :shade, radius: 100, strength: 30 }
  var stroke = Stroke(wide, Tip { x: 150, y: 200 })
  for (x, y) in [
    (450, 200), (800, 200), (450, 350), (150, 500), (500, 500), (450, 200), (800, 500),
  ] {
    shown.apply(:dabs(wide, stroke.move_to(Tip { x, y })))
  }

  expect shown.point_count() > 1000
  expect_same_tones(shown)
}
