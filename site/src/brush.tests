import math { pi }

// A pointer that goes this many pixels between one report and the next.
type Speed = Int where 1 <= it <= 300
type Degrees = Int where 0 <= it < 360
type Travel = Int where 6 <= it <= 300

const start = Tip { x: 480, y: 360 }

fn spacing_for(radius: Radius) -> F64 { max(F64(radius) * 0.35, 2.0) }

fn dabs_along(radius: Radius, path: [Tip]) -> List<Tip> {
  var stroke = Stroke(Brush { effect: :shade, radius, strength: 50 }, path[0]), dabs = List<Tip>()
  for tip in path[1..] { dabs.extend(stroke.move_to(tip)) }
  dabs
}

fn toward(angle: F64, pixels: Int) -> Tip {
  Tip.nearest(F64(start.x) + F64(pixels) * angle.cos(), F64(start.y) + F64(pixels) * angle.sin())
}

// Goes out from the start, or back to it, and is reported every so many pixels and at the end.
fn swing(heading: Degrees, travel: Travel, speed: Speed, is_back: Bool) -> List<Tip> {
  List.filled_by(travel.ceil_div(speed), i => {
    gone = min((i + 1) * speed, travel)
    toward(F64(heading) * pi / 180.0, if is_back { travel - gone } else { gone })
  })
}

// A slanting path is a staircase of pixels, so its length is only known to a few percent.
fn expect_dabs_for(pixels: F64, radius: Radius, path: [Tip]) {
  due = pixels / spacing_for(radius)
  expect F64(dabs_along(radius, path).size)
    .is_near(due, 0.05 * due + 5.0 / spacing_for(radius) + 1.0)
}

test "a rub leaves dabs for all the way that it has gone" (
  radius: Radius,
  heading: Degrees,
  travel: Travel,
  speed: Speed,
) {
  far = toward(F64(heading) * pi / 180.0, travel)
  (across, down) = (far.x - start.x, far.y - start.y)

  // Rounded to pixels, the very shortest slanting rub could have been a tremble.
  if max(across.abs(), down.abs()) <= 4 { return }
  var path = [start].list()
  for turn in 0..20 { path.extend(swing(heading, travel, speed, turn % 2 == 1)) }
  expect_dabs_for(20.0 * F64(across).hypot(F64(down)), radius, path)
}

test "going round in small circles leaves dabs for all the way" (radius: Radius) {
  (size, reports) = (each(8, 15, 40), each(12, 50, 300))
  path = List.filled_by(10 * reports + 1, i => toward(2.0 * pi * F64(i) / F64(reports), size))
  expect_dabs_for(10.0 * 2.0 * pi * F64(size), radius, path)
}

test "a hand that stays within 2 pixels of one place leaves no dab, where it presses or stops" (
  radius: Radius,
  travel: Travel,
  place: (u8, u8),
  shakes: List<(Degrees, u8)>,
) {
  (x, y) = (300.0 + F64(place.0) / 16.0, 200.0 + F64(place.1) / 16.0)
  path = ([(0, 255)] + shakes).map(((heading, share)) => {
    (angle, reach) = (F64(heading) * pi / 180.0, 2.0 * F64(share) / 255.0)
    Tip.nearest(x + reach * angle.cos(), y + reach * angle.sin())
  })

  expect dabs_along(radius, path) == []
  far_off = Tip { x: path[0].x - travel, y: path[0].y }
  expect dabs_along(radius, [far_off] + path) == dabs_along(radius, [far_off, path[0]])
}

test "a straight stroke's dabs are 0.35 of the radius apart, whether it's quick or slow" (
  radius: Radius,
  travel: Travel,
  heading: Degrees,
) {
  hundredths = max(35 * radius, 200)
  level = List.filled_by(100 * travel / hundredths, i => {
    Tip { x: start.x + ((i + 1) * hundredths + 50) / 100, y: start.y }
  })

  for speed in [1, 2, 4, Speed(travel)] {
    expect dabs_along(radius, [start] + swing(0, travel, speed, false)) == level
    expect_dabs_for(F64(travel), radius, [start] + swing(heading, travel, speed, false))
  }
}
