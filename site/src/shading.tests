import ./brush { Stroke }

const soft = Brush { effect: :shade, radius: 40, strength: 100 }

fn stroked(with_brush: Brush, path: [Tip]) -> Shading {
  var shading = Shading.blank(), stroke = Stroke(with_brush, path[0])
  for tip in path {
    for dab in stroke.move_to(tip) { shading.dab(with_brush, dab) }
  }

  shading
}

test "a dab is darkest in the middle, fades toward its rim and leaves the rest alone" {
  var shading = Shading.blank()
  shading.dab(soft, Tip { x: 100, y: 100 })
  expect shading.at(Spot { x: 100, y: 100 }) == 150
  expect shading.at(Spot { x: 120, y: 100 }) == 84
  expect shading.at(Spot { x: 100, y: 120 }) == 84
  expect shading.at(Spot { x: 144, y: 100 }) == 0
  expect shading.at(Spot { x: 132, y: 132 }) == 0
}

test "dabs build up to black, and lightening takes one back" {
  var shading = Shading.blank()
  for _ in 0..3 { shading.dab(soft, Tip { x: 100, y: 100 }) }
  expect shading.at(Spot { x: 100, y: 100 }) == 255
  shading.dab(Brush { ..soft, effect: :lighten }, Tip { x: 100, y: 100 })
  expect shading.at(Spot { x: 100, y: 100 }) == 105
}

test "the eraser clears its ring, and nothing more than a cell beyond it" {
  var shading = Shading.painted_by(_ => 200)
  shading.dab(Brush { ..soft, effect: :erase }, Tip { x: 100, y: 100 })
  expect shading.at(Spot { x: 140, y: 100 }) == 0 and shading.at(Spot { x: 100, y: 60 }) == 0
  expect shading.at(Spot { x: 144, y: 100 }) == 200 and shading.at(Spot { x: 100, y: 59 }) == 200
}

test "a dab over one edge doesn't wrap round to the other, and one far off does nothing" {
  var shading = Shading.blank()
  shading.dab(soft, Tip { x: -4000, y: 4000 })
  shading.dab(soft, Tip { x: 300, y: -4000 })
  expect shading.is_blank()
  shading.dab(soft, Tip { x: -5, y: 100 })
  expect shading.at(Spot { x: 0, y: 100 }) > 0 and shading.at(Spot { x: 959, y: 100 }) == 0
}

test "a quick stroke shades the same as a slow one" {
  quick = stroked(soft, [Tip { x: 100, y: 100 }, Tip { x: 500, y: 100 }])
  slow = stroked(soft, List.filled_by(401, i => Tip { x: 100 + i, y: 100 }))
  expect quick == slow and quick.at(Spot { x: 300, y: 100 }) == 255
}

test "the eraser reaches the pointer after even the smallest move" {
  var stroke = Stroke(Brush { ..soft, effect: :erase }, Tip { x: 100, y: 100 })
  expect stroke.move_to(Tip { x: 101, y: 100 }) == [Tip { x: 101, y: 100 }]
}
