// Writes lines as the `d` attribute of an SVG path. The numbers are the line's own whole units, so
// what's drawn and saved is exactly the line that's known not to cross itself.
import ./geometry { Point }
import ./path_reading {
  are_pairs, are_steps, is_decimal, is_pair, moves_to, runs_through, steps_along,
}
import ./shading { Shading, columns, rows }
import ./sheet { units_per_pixel }

// A path has to be scaled by this to be drawn in pixels.
pub const scale = 1.0 / F64(units_per_pixel)

pub fn in_units(pixels: F64) -> F64 { (pixels * F64(units_per_pixel)).round() }

// After the first point, each is given by its step from the one before, which takes fewer digits.
pub fn of_line(line: [Point]) -> Text {
  claim if line.size >= 2 { steps_along(result, line) } else { result == "" }

  if line.size < 2 { return "" }
  var steps = ""
  for i in 1..line.size {
    invariant are_steps(steps.parts(' '), line[..i])

    add_number(edit steps, line[i].x - line[i - 1].x)
    add_number(edit steps, line[i].y - line[i - 1].y)
  }

  "{move_to(line[0])}l{steps}"
}

fn add_number(edit text: Text, number: Int) {
  claim text.parts(' ') == (old text).parts(' ') + [signed_decimal(number)]

  text.add(" {number}")
}

fn move_to(point: Point) -> Text {
  claim moves_to(result, point) and not result.bytes.has('l')

  "M{point.x} {point.y}"
}

expect of_line([Point { x: 5, y: 9 }, Point { x: 8, y: 2 }, Point { x: 8, y: 3 }])
  == "M5 9l 3 -7 0 1"

expect of_line([]) == "" and of_line([Point { x: 5, y: 9 }]) == ""

// A saved file gives each point in full, so that a plotter's rounding can't add up.
pub fn of_line_in_decimals(line: [Point]) -> Text {
  require line.size >= 2
  claim runs_through(result, line)

  var pairs = pair(line[0])
  for i in 1..line.size {
    invariant are_pairs(pairs.parts('L'), line[..i])

    pairs.add("L{pair(line[i])}")
  }

  "M{pairs}"
}

expect of_line_in_decimals([Point { x: 5, y: 9 }, Point { x: 12_000, y: 2 }])
  == "M0.0005 0.0009L1.2000 0.0002"

fn pair(point: Point) -> Text {
  claim is_pair(result, point) and not result.bytes.has('L')

  "{decimal(point.x)} {decimal(point.y)}"
}

// Drawing programs dislike numbers in the millions. Moving the decimal point makes them small
// without rounding, which could make the line touch itself.
pub fn decimal(units: Size) -> Text {
  claim is_decimal(result, units)
  claim every byte in result.bytes { byte.is_digit() or byte == '.' }

  (whole, fraction) = (units / 10_000, units % 10_000)
  proof number_reads_back(fraction, 4)
  "{whole}.{fraction.zero_pad(4)}"
}

expect decimal(1_230_045) == "123.0045"
expect decimal(0) == "0.0000"

// A stroke with no length for each point, which a round cap turns into a dot.
pub fn of_dots(points: [Point]) -> Text { points.map(point => "M{point.x} {point.y}h0").join("") }

expect of_dots([Point { x: 5, y: 9 }, Point { x: 8, y: 2 }]) == "M5 9h0M8 2h0"

// A stroke along each run of cells that are at least this dark. Its units are cells.
pub fn of_cells(picture: Shading, least_darkness: Int) -> Text {
  var data = ""
  for row in 0..rows {
    cells = picture.cells.chunk(row, columns)
    var start = 0
    for column in 0..=columns {
      if column < columns and cells[column] >= least_darkness { continue }
      if column > start { data.add("M{start} {row}.5H{column}") }
      start = column + 1
    }
  }

  data
}

test "runs of dark cells end at the edge of the sheet" {
  picture = Shading.painted_by(spot => if spot.y < 8 and not 4 <= spot.x < 952 { 90 } else { 89 })
  expect of_cells(picture, 90) == "M0 0.5H1M238 0.5H240M0 1.5H1M238 1.5H240"
}
