import ./brush { Effect }
import ./helpers/measuring { squared_distance }
import ./scatter { scatter }
import ./shading { Shading }
import ./sites { Sites }

type Path = List<Spot> where it.size <= 6

fn tip_at(spot: Spot) -> Tip { Tip { x: spot.x, y: spot.y } }

// The pointer's moves are heard so many at a time.
fn drag(edit sketch: Doodle, press: Press, path: [Spot], at_once: Int = 1) {
  (started, first) = begin(press, sketch)
  var going = copy started
  if first is some(change) { sketch.apply(change) }
  for spots in path.chunks(at_once) {
    if going.follow(spots.map(tip_at)) is some(change) { sketch.apply(change) }
  }
}

// How far a spot is from the nearest part of a path, in pixels.
fn distance_from(path: [Spot], spot: Spot) -> F64 {
  var least = F64(squared_distance(spot, path[0])).sqrt()
  for i in 1..path.size {
    (x, y) = (F64(spot.x - path[i - 1].x), F64(spot.y - path[i - 1].y))
    (across, down) = (F64(path[i].x - path[i - 1].x), F64(path[i].y - path[i - 1].y))
    share = ((x * across + y * down) / max(across * across + down * down, 1.0)).clamp(0.0, 1.0)
    least = min(least, (x - across * share).hypot(y - down * share))
  }

  least
}

// With no effect, the tool is the eraser.
//
// Where a soft brush leaves its dabs isn't proved. They trail the pointer by up to 0.35 of the
// radius, or 2 pixels, and by a last move that's only a tremble. A cell is under 5 pixels across.
test "a stroke changes the paper along its path, and none that's away from it" (
  start: Spot,
  rest: Path,
  effect: Effect?,
  radius: Radius,
) {
  set_time_limit(120s)
  var sketch = Doodle { picture: Shading.painted_by(_ => 128) }
  in_hand = effect.map(it => InHand.brushes(Brush { effect: it, radius, strength: 100 }))
    else InHand.erases(radius)
  drag(edit sketch, Press { tip: tip_at(start), marker: none, in_hand }, rest)

  path = [start] + rest
  lag = if effect is none { 0.0 } else { max(F64(radius) * 0.35, 2.0) + 1.0 }
  may_tremble = path.any(spot => path.any(other => 0 < squared_distance(spot, other) <= 32))
  tremble = if may_tremble { F64(32).sqrt() } else { 0.0 }
  middle = if effect is none { F64(radius) } else { F64(radius) * 0.9 - lag - tremble }
  for y in 0..sheet.height by 7 {
    for x in 0..sheet.width by 7 {
      (darkness, distance) = (sketch.picture.at(Spot { x, y }), distance_from(path, Spot { x, y }))
      if distance > F64(radius) + lag + 5.0 { expect darkness == 128 }
      if distance < middle {
        expect if effect == :shade { darkness > 128 } else { darkness < 128 }
      }
    }
  }
}

test "a gesture leaves the same doodle, however many of its moves are heard at once" (
  start: Spot,
  rest: Path,
  in_hand: InHand,
) {
  set_time_limit(120s)
  gray = Doodle { picture: Shading.painted_by(_ => 128) }
  press = Press { tip: tip_at(start), marker: none, in_hand }
  var slow = copy gray
  drag(edit slow, press, rest)
  for at_once in [2, 3, 6] {
    var quick = copy gray
    drag(edit quick, press, rest, at_once: at_once)
    expect quick == slow
  }
}

test "a straight stroke gets as many points in one move as in moves of a pixel" {
  var sketch = Doodle { picture: Shading.blank() }
  in_hand = InHand.brushes(Brush { effect: :shade, radius: 36, strength: 70 })
  moves = each(1, 560)
  path = List.filled_by(moves, i => Spot { x: 200 + (i + 1) * 560 / moves, y: 360 })
  drag(edit sketch, Press { tip: Tip { x: 200, y: 360 }, marker: none, in_hand }, path)
  expect 500 <= scatter(sketch.picture, :fine, Sites()).size <= 560
}

test "an end's tool moves its own end, even when it's pressed on the other" {
  var sketch = Doodle { picture: Shading.blank() }
  press = Press { tip: Tip { x: 884, y: 656 }, marker: :exit, in_hand: :marks(:mouth) }
  drag(edit sketch, press, [Spot { x: 959, y: 300 }])
  expect sketch == Doodle { picture: Shading.blank(), mouth: Spot { x: 949, y: 300 } }
}
