import ./grid { PagesAcross }
import ./helpers/measuring { length_of }
import ./sheet { Spot, spot_of, units_per_pixel }
import ./vector { Vector }

fn at(x: Int, y: Int) -> Point {
  Point { x: Coordinate(x * units_per_pixel), y: Coordinate(y * units_per_pixel) }
}

// Each piece's page, and the pixels that it goes through.
fn cut(across: PagesAcross, path: [(Int, Int)]) -> List<(Int, List<(Int, Int)>)> {
  plot = Plot(path.map(((x, y)) => at(x, y)), Grid { across })
  plot.pieces.map(piece => {
    spots = piece.points_in(plot.points).map(spot_of)
    (piece.label, spots.map(spot => (Int(spot.x), Int(spot.y))))
  })
}

test "one leg is cut at each join that it crosses, whichever way it goes" {
  expect cut(3, [(900, 100), (100, 500)]) == [
    (3, [(900, 100), (640, 230)]),
    (2, [(640, 230), (620, 240)]),
    (5, [(620, 240), (320, 390)]),
    (4, [(320, 390), (140, 480)]),
    (7, [(140, 480), (100, 500)]),
  ]
}

test "a leg through a corner leaves nothing on the other two pages" {
  expect cut(2, [(580, 260), (380, 460)])
    == [(2, [(580, 260), (480, 360)]), (3, [(480, 360), (380, 460)])]
}

test "what lies along a join goes to the page below it or to its right" {
  expect cut(2, [(100, 100), (100, 360), (480, 360), (480, 100), (400, 100)]) == [
    (1, [(100, 100), (100, 360)]),
    (3, [(100, 360), (480, 360)]),
    (2, [(480, 360), (480, 100)]),
    (1, [(480, 100), (400, 100)]),
  ]
}

test "the pen stays down where the line only touches a join, or starts on one" {
  path = [(480, 360), (400, 300), (480, 200), (300, 100)]
  expect cut(2, path) == [(1, path)]
}

// These are on the joins, a unit or two from them, and well away.
type Place { column: u8, row: u8, across: u8, down: u8 }

fn Place.point(self) -> Point {
  offsets = [0, 1, -1, 2, -2, 77_777, -500_001]
  (x, y) = (80 * (Int(@column) % 11 + 1), 60 * (Int(@row) % 11 + 1))
  Point {
    x: Coordinate(x * units_per_pixel + offsets[@across % 7]),
    y: Coordinate(y * units_per_pixel + offsets[@down % 7]),
  }
}

test "the pieces are as long as the line, and each is inside its part" (
  across: PagesAcross,
  first: Place,
  second: Place,
  others: List<Place>,
) {
  line = ([first, second] + others).map(place => place.point())
  plot = Plot(line, Grid { across })
  var length = 0.0
  for piece in plot.pieces {
    (part, points) = (plot.grid.part(piece.label), piece.points_in(plot.points))
    expect points.all(point => part.left <= point.x <= part.right)
    expect points.all(point => part.top <= point.y <= part.bottom)
    length += length_of(points.map(Vector.of))
  }

  expect length.is_near(length_of(line.map(Vector.of)), 0.001 * F64(line.size))
}
