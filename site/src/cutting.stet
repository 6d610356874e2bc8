// Cuts the line at the joins, into pieces for a plotter. A cut is exactly on its join, and within a
// unit of the line. The pages on both sides have that same point.
import ./geometry { Coordinate, Point }
import ./grid { Grid }
import ./runs { Run, are_end_to_end, runs_of }
import ./sheet { is_on_sheet }

// `points` is the line with the cuts added, and each piece is labeled with its page.
pub type Plot {
  pub readonly grid: Grid,
  pub readonly points: List<Point>,
  pub readonly pieces: List<Run<Int>>,
}
  // Every bit of it is in just one piece, and the pieces are in the line's order.
  claim are_end_to_end(@pieces, @points.size - 1)
  // None of a piece is outside its page's part.
  claim every piece in @pieces {
    every i in piece.start..piece.end { @grid.owns(piece.label, @points[i], @points[i + 1]) }
  }
  // The pen only lifts where the line goes on to another page.
  claim every i in 1..@pieces.size { @pieces[i].label != @pieces[i - 1].label }

pub fn Plot.new(line: [Point], parts: Grid) -> Plot {
  require line.size >= 2 and line.all(is_on_sheet)
  claim result.grid == parts and retraces(result.points, line)

  points = with_cuts(line, parts)
  pages = List.filled_by(points.size - 1, i => parts.page_of_leg(points[i], points[i + 1]))
  Plot { grid: parts, points, pieces: runs_of(pages) }
}

pub fn Plot.pieces_on(self, page: Int) -> List<List<Point>> {
  @pieces.filter(piece => piece.label == page).map(piece => piece.points_in(@points))
}

// Whether the points go along each of the line's legs in turn, from its start to its end.
pub spec fn retraces(points: [Point], line: [Point]) -> Bool {
  any reached: List<Size> {
    are_steps_on(points, reached, line) and reached[reached.size - 1] == line.size - 1
  }
}

// For each of the points, `reached` says which of the line's it has got to.
spec fn are_steps_on(points: [Point], reached: [Size], line: [Point]) -> Bool {
  points.size == reached.size >= 1
    and points[0] == line[0]
    and reached[0] == 0
    and every i in 1..points.size {
      leg = reached[i - 1]
      leg < line.size - 1
        and is_on_leg(points[i], line[leg], line[leg + 1])
        and is_boxed(points[i], points[i - 1], line[leg + 1])
        and reached[i] == if points[i] == line[leg + 1] { leg + 1 } else { leg }
    }
}

// Whether a point is in the upright box that has a and b at its corners.
spec fn is_boxed(point: Point, a: Point, b: Point) -> Bool {
  min(a.x, b.x) <= point.x <= max(a.x, b.x) and min(a.y, b.y) <= point.y <= max(a.y, b.y)
}

// Whether a point is a place on the leg from a to b, rounded toward a by less than a unit each way.
spec fn is_on_leg(point: Point, a: Point, b: Point) -> Bool {
  (wide, high) = ((b.x - a.x).abs(), (b.y - a.y).abs())
  (across, down) = ((point.x - a.x).abs(), (point.y - a.y).abs())
  is_boxed(point, a, b)
    and if wide > 0 and high > 0 {
      across * high < (down + 1) * wide and down * wide < (across + 1) * high
    }
}

fn with_cuts(line: [Point], parts: Grid) -> List<Point> {
  var points: List<Point> = [line[0]], leg: Size = 0
  while leg < line.size - 1 {
    next = next_stop(line[leg], line[leg + 1], points[points.size - 1], parts)
    points.push(next)
    if next == line[leg + 1] { leg += 1 }
  }

  points
}

// Where the leg from a to b next crosses a join, after `from`. If it doesn't, this is b.
fn next_stop(a: Point, b: Point, from: Point, parts: Grid) -> Point {
  var next = b
  for join in 1..parts.across {
    (x, y) = (Coordinate(join * parts.part_width()), Coordinate(join * parts.part_height()))
    if is_between(x, from.x, next.x) { next = Point { x, y: level_with(x, a.x, b.x, a.y, b.y) } }
    if is_between(y, from.y, next.y) { next = Point { x: level_with(y, a.y, b.y, a.x, b.x), y } }
  }

  next
}

fn is_between(join: Int, a: Int, b: Int) -> Bool { min(a, b) < join < max(a, b) }

// One of a leg's coordinates has got to `join`. This is how far the other has got.
fn level_with(
  join: Coordinate,
  from: Coordinate,
  to: Coordinate,
  other_from: Coordinate,
  other_to: Coordinate,
) -> Coordinate {
  gone = (join - from).abs() * (other_to - other_from).abs() / (to - from).abs()
  if other_to >= other_from { other_from + gone } else { other_from - gone }
}
