// Cuts the line at the joins, into pieces for a plotter. A cut is exactly on its join, and within a
// unit of the line. The pages on both sides have that same point.
import ./geometry { Coordinate, Point }
import ./grid { Grid, is_between }
import ./runs { Run, are_end_to_end, runs_of }
import ./sheet { is_on_sheet }

part proofs/cutting

// `points` is the line with the cuts added, and each piece is labeled with its page.
pub type Plot {
  pub readonly grid: Grid,
  pub readonly points: List<Point>,
  pub readonly pieces: List<Run<Int>>,
}
  // Every bit of it is in just one piece, and the pieces are in the line's order.
  claim are_end_to_end(@pieces, @points.size - 1)
  claim every i in 0..@points.size - 1 { @pieces.count(piece => piece.start <= i < piece.end) == 1 }
  // None of a piece is outside its page's part.
  claim every piece in @pieces {
    every i in piece.start..piece.end { @grid.owns(piece.label, @points[i], @points[i + 1]) }
  }
  // The pen only lifts where the line goes on to another page.
  claim every i in 1..@pieces.size { @pieces[i].label != @pieces[i - 1].label }

pub fn Plot.new(line: [Point], parts: Grid) -> Plot {
  require line.size >= 2 and line.all(is_on_sheet)
  claim result.grid == parts and retraces(result.points, line)

  points = with_cuts(line, parts)
  pages = List.filled_by(points.size - 1, i => parts.page_of_leg(points[i], points[i + 1]))
  Plot { grid: parts, points, pieces: runs_of(pages) }
}

pub fn Plot.pieces_on(self, page: Int) -> List<List<Point>> {
  spec own = @pieces.filter(piece => piece.label == page)
  claim result.size == own.size
  claim every i, piece in own { result[i] == @points[piece.start..piece.end + 1] }

  @pieces.filter(piece => piece.label == page).map(piece => piece.points_in(@points))
}

// Whether the points go along each of the line's legs in turn, from its start to its end.
pub spec fn retraces(points: [Point], line: [Point]) -> Bool {
  any reached: List<Size> {
    are_steps_on(points, reached, line) and reached[reached.size - 1] == line.size - 1
  }
}

// For each of the points, `reached` says which of the line's it has got to.
spec fn are_steps_on(points: [Point], reached: [Size], line: [Point]) -> Bool {
  points.size == reached.size >= 1
    and points[0] == line[0]
    and reached[0] == 0
    and every i in 1..points.size {
      leg = reached[i - 1]
      leg < line.size - 1
        and is_on_leg(points[i], line[leg], line[leg + 1])
        and is_boxed(points[i], points[i - 1], line[leg + 1])
        and reached[i] == if points[i] == line[leg + 1] { leg + 1 } else { leg }
    }
}

// Whether a point is in the upright box that has a and b at its corners.
spec fn is_boxed(point: Point, a: Point, b: Point) -> Bool {
  min(a.x, b.x) <= point.x <= max(a.x, b.x) and min(a.y, b.y) <= point.y <= max(a.y, b.y)
}

// Whether a point is a place on the leg from a to b, rounded toward a by less than a unit each way.
spec fn is_on_leg(point: Point, a: Point, b: Point) -> Bool {
  is_boxed(point, a, b)
    and is_in_step(
      (point.x - a.x).abs(),
      (b.x - a.x).abs(),
      (point.y - a.y).abs(),
      (b.y - a.y).abs(),
    )
}

// Whether `across` out of `wide` and `down` out of `high` are one share, with each rounded down.
spec fn is_in_step(across: Int, wide: Int, down: Int, high: Int) -> Bool {
  wide == 0
    or high == 0
    or (across * high < (down + 1) * wide and down * wide < (across + 1) * high)
}

fn with_cuts(line: [Point], parts: Grid) -> List<Point> {
  proved require line.size >= 2 and line.all(is_on_sheet)
  claim result.size >= 2 and retraces(result, line) and result.all(is_on_sheet)
  claim every i in 1..result.size { parts.crosses_no_join(result[i - 1], result[i]) }

  var points: List<Point> = [line[0]], leg: Size = 0
  spec var reached: List<Size> = [0]
  while leg < line.size - 1 {
    invariant are_steps_on(points, reached, line) and reached[reached.size - 1] == leg < line.size

    next = next_stop(line[leg], line[leg + 1], points[points.size - 1], parts)
    points.push(next)
    if next == line[leg + 1] { leg += 1 }
    spec reached.push(leg)
  }

  points
}

// Where the leg from a to b next crosses a join, after `from`. If it doesn't, this is b.
fn next_stop(a: Point, b: Point, from: Point, parts: Grid) -> Point {
  proved require is_on_leg(from, a, b)
  claim is_on_leg(result, a, b) and is_boxed(result, from, b)
  claim parts.crosses_no_join(from, result)
  claim result == b or result != from

  var next = b
  for join in 1..parts.across {
    invariant is_on_leg(next, a, b) and is_boxed(next, from, b) and (next == b or next != from)
    invariant parts.crosses_none_before(join, from, next)

    (x, y) = (Coordinate(join * parts.part_width()), Coordinate(join * parts.part_height()))
    if is_between(x, from.x, next.x) {
      cut = Point { x, y: level_with(x, a.x, b.x, a.y, b.y) }
      proof is_passed_on_the_way(cut, from, next, a, b)
      next = cut
    }

    if is_between(y, from.y, next.y) {
      cut = Point { x: level_with(y, a.y, b.y, a.x, b.x), y }
      proof is_passed_on_the_way(cut, from, next, a, b)
      next = cut
    }
  }

  next
}

// One of a leg's coordinates has got to `join`. This is how far the other has got.
fn level_with(
  join: Coordinate,
  from: Coordinate,
  to: Coordinate,
  other_from: Coordinate,
  other_to: Coordinate,
) -> Coordinate {
  proved require is_between(join, from, to)
  claim min(other_from, other_to) <= result <= max(other_from, other_to)
  claim is_in_step(
    (join - from).abs(),
    (to - from).abs(),
    (result - other_from).abs(),
    (other_to - other_from).abs(),
  )

  gone = (join - from).abs() * (other_to - other_from).abs() / (to - from).abs()
  if other_to >= other_from { other_from + gone } else { other_from - gone }
}
