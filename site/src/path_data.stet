// Writes lines as the `d` attribute of an SVG path. The numbers are the line's own whole units, so
// what's drawn and saved is exactly the line that's known not to cross itself.
import ./geometry { Point }
import ./sheet { units_per_pixel }

// A path has to be scaled by this to be drawn in pixels.
pub const scale = 1.0 / F64(units_per_pixel)

pub fn in_units(pixels: F64) -> F64 { (pixels * F64(units_per_pixel)).round() }

// After the first point, each is given by its step from the one before, which takes fewer digits.
pub fn of_line(line: [Point]) -> Text {
  first = line.first() else return ""
  var data = "M{first.x} {first.y}l"
  for i in 1..line.size {
    data.add(" {line[i].x - line[i - 1].x} {line[i].y - line[i - 1].y}")
  }

  data
}

expect of_line([Point { x: 5, y: 9 }, Point { x: 8, y: 2 }, Point { x: 8, y: 3 }])
  == "M5 9l 3 -7 0 1"

expect of_line([]) == ""
