// The tube as an SVG file, at its size on paper.
import ./drawing { Drawing }
import ./path_data { in_units }
import ./sheet { pixels_per_mm, units_per_pixel }

// This is in pixels, and suits a 0.4 mm pen.
const pen_width = 1.6

pub table Print | label: Str               | detail: Str                           | file_name: Str {
  plotter       | "For a pen plotter"      | "One line, with the pen never lifted" | "long-way-down-plotter.svg"
  coloring      | "For a patient colorist" | "The tube in outline"                 | "long-way-down-coloring.svg"
  poster        | "As a poster"            | "The tube in full color"              | "long-way-down-poster.svg"
}

pub fn Print.svg(self, shown: Drawing) -> Text {
  (across, down) = (sheet.width * units_per_pixel, sheet.height * units_per_pixel)
  """
    <svg xmlns="http://www.w3.org/2000/svg" width="{sheet.width / pixels_per_mm}mm" height="{sheet.height / pixels_per_mm}mm" viewBox="0 0 {decimal(across)} {decimal(down)}" fill="none" stroke-linecap="round" stroke-linejoin="round">
    <title>The Sandwich's Long Way Down</title>
    {@shapes(shown).join("\n")}
    </svg>

    """
}

// A tube is a wide stroke for its wall, with a narrower one over it.
fn Print.shapes(self, shown: Drawing) -> List<Text> {
  line = "M" + shown.tube.line.map(point => "{decimal(point.x)} {decimal(point.y)}").join("L")
  width = shown.doodle.detail.tube_width
  match self {
    :plotter => [stroke(line, "black", pen_width)]
    :coloring => [stroke(line, "black", width), stroke(line, "white", width * 0.58)]
    :poster => [
      `<rect width="100%" height="100%" fill="#fffdf7"/>`,
      stroke(line, "#5c1130", width),
      stroke(line, "#f0708a", width * 0.45),
    ]
  }
}

fn stroke(line: Str, color: Str, pixels: F64) -> Text {
  width = decimal(in_units(pixels).to_int_clamped())
  "<path stroke=\"{color}\" stroke-width=\"{width}\" d=\"{line}\"/>"
}

// Drawing programs dislike numbers in the millions. Moving the decimal point makes them small
// without rounding, which could make the line touch itself.
fn decimal(units: Int) -> Text { "{units / 10_000}.{(units % 10_000).zero_pad(4)}" }

expect decimal(1_230_045) == "123.0045"
expect decimal(0) == "0.0000"
