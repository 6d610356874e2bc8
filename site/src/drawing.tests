import ./brush { Brush, Radius, Tip }
import ./crossings { legs_clash }
import ./doodle { End }
import ./helpers/measuring { squared_distance }
import ./shading { Shading }
import ./sheet { Spot, tag_of }
import ./sweep { Sweep }
import ./vector { Vector }

type Step =
  | dab(Brush, Spot)
  | press_eraser(Radius, Spot)
  | erase(Sweep)
  | move(End, Spot)
  | thickness(Thickness)
  | wipe

fn edit_for(step: Step) -> Edit {
  match step {
    :dab(with_brush, spot) => :dabs(with_brush, [Tip { x: spot.x, y: spot.y }])
    :press_eraser(radius, spot) => {
      tip = Tip { x: spot.x, y: spot.y }
      :erase([Sweep { from: tip, to: tip, radius }])
    }
    :erase(sweep) => :erase([sweep])
    :move(end, spot) => :move_end(end, spot)
    :thickness(thickness) => :set_thickness(thickness)
    :wipe => :replace_picture(Shading.blank())
  }
}

fn blob() -> Drawing {
  middle = Spot { x: 400, y: 300 }
  picture = Shading.painted_by(spot => if squared_distance(spot, middle) < 4900 { 255 } else { 0 })
  Drawing(Doodle { picture })
}

fn pixels_between(point: Point, end: Spot) -> F64 {
  (Vector.of(point) - Vector { x: F64(end.x), y: F64(end.y) }).length()
}

test "a blank sheet has a tube straight from the mouth to the exit" {
  drawing = Drawing(Doodle { picture: Shading.blank() })
  expect drawing.point_count() == 0
  expect drawing.route.stops.map(spot_of) == [Spot { x: 76, y: 72 }, Spot { x: 884, y: 656 }]
}

test "with both ends in one pixel, the line has no point twice" {
  spot = Spot { x: 400, y: 400 }
  drawing = Drawing(Doodle { picture: Shading.blank(), mouth: spot, exit: spot })
  expect drawing.tube.line == [pin(spot, 0), pin(spot, 1)]
}

test "a faint sheet's wide curves don't swing off the paper" {
  thickness = each(Thickness.all)
  drawing = Drawing(Doodle { picture: Shading.painted_by(_ => 30), thickness })
  for place in drawing.tube.line.map(Vector.of) {
    expect [place.x, place.y, 960.0 - place.x, 720.0 - place.y].all(
      room => room > thickness.tube_width / 2.0
    )
  }
}

test "erasing a blob takes its points away" {
  var drawing = blob()
  expect drawing.point_count() > 150
  middle = Tip { x: 400, y: 300 }
  drawing.apply(:erase([Sweep { from: middle, to: middle, radius: 76 }]))
  expect drawing.point_count() == 0
}

test "a sweep through a blob takes the points on its way, and an end takes only those beside it" {
  var drawing = blob()
  before = drawing.points().sorted_by(point => tag_of(point))
  sweep = Sweep { from: Tip { x: 0, y: 300 }, to: Tip { x: 900, y: 300 }, radius: 20 }
  drawing.apply(:erase([sweep]))
  drawing.apply(:move_end(:mouth, Spot { x: 400, y: 250 }))

  // The eraser reaches row 320, and so takes the three below it, which share its cells.
  left = before.filter(point => not 280 <= spot_of(point).y <= 323)
  clear = left.filter(point => pixels_between(point, Spot { x: 400, y: 250 }) > 8.0)
  expect drawing.points().sorted_by(point => tag_of(point)) == clear and clear.size < left.size
  drawing.apply(:move_end(:mouth, Spot { x: 76, y: 72 }))
  expect drawing.points().sorted_by(point => tag_of(point)) == left and 0 < left.size < before.size
}

test "a snapshot brings back the very same tube" {
  var drawing = blob()
  (before, earlier) = (drawing.tube.line.list(), drawing.snapshot())
  drawing.apply(:move_end(:exit, Spot { x: 400, y: 300 }))
  drawing.apply(:set_thickness(:plump))
  drawing.restore(earlier)
  expect drawing.tube.line == before
}

const session_length = 6

test "the rules hold through any edits" (steps: [Step; session_length]) {
  set_time_limit(120s)
  var drawing = blob(), mouth = Spot { x: 76, y: 72 }, exit = Spot { x: 884, y: 656 }
  for step in steps {
    drawing.apply(edit_for(step))
    if step is :move(:mouth, spot) { mouth = spot }
    if step is :move(:exit, spot) { exit = spot }
  }

  (line, stops) = (drawing.tube.line, drawing.route.stops)
  expect line.first().map(spot_of) == mouth and line.last().map(spot_of) == exit
  thickness = drawing.doodle.thickness
  points = scatter(drawing.doodle.picture, thickness, drawing.places.value).filter(point => {
    min(pixels_between(point, mouth), pixels_between(point, exit)) > 2.0 * thickness.tube_width
  })

  expect stops[1..stops.size - 1].sorted_by(point => tag_of(point)) == points
  for later in 0..line.size - 1 {
    for earlier in 0..=later { expect not legs_clash(line, earlier, later) }
  }
}

test "the largest doodle comes back with its line, and soon gets a new one if that's jumbled" {
  set_time_limit(60s)
  sketch = Doodle { picture: Shading.painted_by(_ => 255) }
  fresh = Drawing(sketch)
  var shown = copy fresh
  for spot in [Spot { x: 500, y: 300 }, sketch.mouth] { shown.apply(:move_end(:mouth, spot)) }
  expect shown.doodle == sketch and shown.tube != fresh.tube
  expect Drawing(sketch, order: shown.order()).tube == shown.tube
  expect Drawing(sketch, order: shown.order().sorted()).tube == fresh.tube
}
