import ./brush { Stroke }

const soft = Brush { effect: :shade, radius: 40, strength: 100 }

fn stroked(with_brush: Brush, path: [Tip]) -> Shading {
  var shading = Shading.blank(), stroke = Stroke(with_brush, path[0])
  for tip in path {
    for dab in stroke.move_to(tip) { shading.dab(with_brush, dab) }
  }

  shading
}

test "a dab is darkest in the middle, fades toward its rim and leaves the rest alone" {
  var shading = Shading.blank()
  shading.dab(soft, Tip { x: 100, y: 100 })
  expect shading.at(Spot { x: 100, y: 100 }) == 150
  expect shading.at(Spot { x: 120, y: 100 }) == 84
  expect shading.at(Spot { x: 100, y: 120 }) == 84
  expect shading.at(Spot { x: 144, y: 100 }) == 0
  expect shading.at(Spot { x: 132, y: 132 }) == 0
}

test "dabs build up to black, and lightening takes one back" {
  var shading = Shading.blank()
  for _ in 0..3 { shading.dab(soft, Tip { x: 100, y: 100 }) }
  expect shading.at(Spot { x: 100, y: 100 }) == 255
  shading.dab(Brush { ..soft, effect: :lighten }, Tip { x: 100, y: 100 })
  expect shading.at(Spot { x: 100, y: 100 }) == 105
}

test "the eraser clears its ring, and nothing more than a cell beyond it" {
  var shading = Shading.painted_by(_ => 200)
  tip = Tip { x: 100, y: 100 }
  shading.erase(Sweep { from: tip, to: tip, radius: 40 })
  expect shading.at(Spot { x: 140, y: 100 }) == 0 and shading.at(Spot { x: 100, y: 60 }) == 0
  expect shading.at(Spot { x: 144, y: 100 }) == 200 and shading.at(Spot { x: 100, y: 59 }) == 200
}

test "a dab over one edge doesn't wrap round to the other, and one far off does nothing" {
  var shading = Shading.blank()
  shading.dab(soft, Tip { x: -4000, y: 4000 })
  shading.dab(soft, Tip { x: 300, y: -4000 })
  expect shading == Shading.blank()
  shading.dab(soft, Tip { x: -5, y: 100 })
  expect shading.at(Spot { x: 0, y: 100 }) > 0 and shading.at(Spot { x: 959, y: 100 }) == 0
}

test "a quick stroke shades the same as a slow one" {
  quick = stroked(soft, [Tip { x: 100, y: 100 }, Tip { x: 500, y: 100 }])
  slow = stroked(soft, List.filled_by(401, i => Tip { x: 100 + i, y: 100 }))
  expect quick == slow and quick.at(Spot { x: 300, y: 100 }) == 255
}

test "the eraser leaves no scraps along the edges of a quick stroke" {
  var shading = Shading.painted_by(_ => 200)
  shading.erase(Sweep { from: Tip { x: 100, y: 300 }, to: Tip { x: 800, y: 300 }, radius: 120 })
  for x in 100..=800 {
    darknesses = [179, 180, 420, 424].map(y => shading.at(Spot { x, y }))
    expect darknesses == [200, 0, 0, 200]
  }

  expect shading.at(Spot { x: 920, y: 300 }) == 0 and shading.at(Spot { x: 924, y: 300 }) == 200
}

test "a slanting sweep from far off the sheet clears its own width" {
  var shading = Shading.painted_by(_ => 200)
  (from, to) = (Tip { x: -4000, y: -3000 }, Tip { x: 4000, y: 3000 })
  shading.erase(Sweep { from, to, radius: 20 })

  // The second is just 20 pixels from the line, and the first is in the cell above.
  expect shading.at(Spot { x: 412, y: 283 }) == 200 and shading.at(Spot { x: 412, y: 284 }) == 0
}

test "an eraser that stands still clears just the cells that have a pixel in its ring" (
  spot: Spot,
  radius: brush.Radius,
) {
  tip = Tip { x: spot.x, y: spot.y }
  var swept = Shading.painted_by(_ => 200)
  swept.erase(Sweep { from: tip, to: tip, radius })

  // A cell runs from two pixels before its middle to one after.
  expect swept == Shading.painted_by(middle => {
    across = tip.x - tip.x.clamp(middle.x - 2, middle.x + 1)
    down = tip.y - tip.y.clamp(middle.y - 2, middle.y + 1)
    if across * across + down * down <= radius * radius { 0 } else { 200 }
  })
}
