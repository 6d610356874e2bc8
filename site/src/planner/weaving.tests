import ../sheet

fn stop(tag: sheet.Tag, x: F64, y: F64) -> Stop { Stop { tag, x, y } }

test "each new stop goes into the leg that passes nearest" {
  route = [stop(0, 0.0, 0.0), stop(2, 500.0, 0.0), stop(1, 500.0, 500.0)]
  newcomers = [stop(3, 510.0, 250.0), stop(4, 250.0, 10.0), stop(5, 100.0, 5.0)]
  var index = StopIndex.of(route)
  expect weave_in(route, newcomers, edit index).map(it => it.tag) == [0, 5, 4, 2, 3, 1]
}

test "a stop beyond an end still goes between the ends" {
  route = [stop(0, 100.0, 0.0), stop(1, 200.0, 0.0)]
  var index = StopIndex.of(route)
  expect weave_in(route, [stop(2, 900.0, 700.0)], edit index).map(it => it.tag) == [0, 2, 1]
}

test "stops along a thin shape are taken from one end to the other, whatever their tags" {
  row = List.filled_by(40, i => stop(sheet.Tag(2 + i * 17 % 40), 15.0 * F64(i), 100.0))
  order = in_creeping_order(row.sorted_by(it => it.tag))
  expect order.size == 40
  for i in 1..40 {
    expect order[..i].any(earlier => stops.distance(earlier, order[i]) <= 60.0)
  }
}
