// Writes lines as the `d` attribute of an SVG path. The numbers are the line's own whole units, so
// what's drawn and saved is exactly the line that's known not to cross itself.
import ./geometry { Point }
import ./shading { Shading, columns, rows }
import ./sheet { units_per_pixel }

// A path has to be scaled by this to be drawn in pixels.
pub const scale = 1.0 / F64(units_per_pixel)

pub fn in_units(pixels: F64) -> F64 { (pixels * F64(units_per_pixel)).round() }

// After the first point, each is given by its step from the one before, which takes fewer digits.
pub fn of_line(line: [Point]) -> Text {
  first = line.first() else return ""
  var data = "M{first.x} {first.y}l"
  for i in 1..line.size {
    data.add(" {line[i].x - line[i - 1].x} {line[i].y - line[i - 1].y}")
  }

  data
}

expect of_line([Point { x: 5, y: 9 }, Point { x: 8, y: 2 }, Point { x: 8, y: 3 }])
  == "M5 9l 3 -7 0 1"

expect of_line([]) == ""

// A stroke with no length for each point, which a round cap turns into a dot.
pub fn of_dots(points: [Point]) -> Text { points.map(point => "M{point.x} {point.y}h0").join("") }

expect of_dots([Point { x: 5, y: 9 }, Point { x: 8, y: 2 }]) == "M5 9h0M8 2h0"

// A stroke along each run of cells that are at least this dark. Its units are cells.
pub fn of_cells(picture: Shading, least_darkness: Int) -> Text {
  var data = ""
  for row in 0..rows {
    cells = picture.cells.chunk(row, columns)
    var start = 0
    for column in 0..=columns {
      if column < columns and cells[column] >= least_darkness { continue }
      if column > start { data.add("M{start} {row}.5H{column}") }
      start = column + 1
    }
  }

  data
}

test "runs of dark cells end at the edge of the sheet" {
  picture = Shading.painted_by(spot => if spot.y < 8 and not 4 <= spot.x < 952 { 90 } else { 89 })
  expect of_cells(picture, 90) == "M0 0.5H1M238 0.5H240M0 1.5H1M238 1.5H240"
}
