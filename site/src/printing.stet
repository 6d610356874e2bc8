// The three kinds of print, and the whole tube as one SVG file.
import ./drawing { Drawing }
import ./geometry { Point }
import ./path_data { decimal, in_units }
import ./path_reading { runs_through }
import ./sheet { pixels_per_mm, units_per_pixel }
import ./thickness { Thickness }

// This is in pixels, and suits a 0.4 mm pen as "Picture only".
pub const pen_width = 1.6

// The colorist's inside is this share of the tube's width.
pub const coloring_inside = 0.58

pub const poster_color: Literal = "#fffdf7"
pub const poster_paper = "<rect width=\"100%\" height=\"100%\" fill=\"{poster_color}\"/>"

pub table Print | label: Str               | caption: Str                          | file_name: Str {
  plotter       | "For a pen plotter"      | "One line, with the pen never lifted" | "long-way-down-plotter.svg"
  coloring      | "For a patient colorist" | "The tube in outline"                 | "long-way-down-coloring.svg"
  poster        | "As a poster"            | "The tube in full color"              | "long-way-down-poster.svg"
}

pub fn Print.svg(self, shown: Drawing) -> Text {
  // After its title, the file has only the tube's line, and for a poster the paper.
  claim any shapes: List<Text> {
    @are_shapes_for(shapes, shown.tube.line)
      and result.ends_with("</title>\n" + shapes.join("\n") + "\n</svg>\n")
  }

  shapes = @shapes(shown)
  (across, down) = (sheet.width * units_per_pixel, sheet.height * units_per_pixel)
  """
    <svg xmlns="http://www.w3.org/2000/svg" width="{sheet.width / pixels_per_mm}mm" height="{sheet.height / pixels_per_mm}mm" viewBox="0 0 {decimal(across)} {decimal(down)}" fill="none" stroke-linecap="round" stroke-linejoin="round">
    <title>The Sandwich's Long Way Down</title>
    {shapes.join("\n")}
    </svg>

    """
}

// A plotter draws the line once.
spec fn Print.are_shapes_for(self, shapes: [Text], line: [Point]) -> Bool {
  match self {
    :plotter => shapes.size == 1 and draws(shapes[0], line)
    :coloring => shapes.size == 2 and draws(shapes[0], line) and draws(shapes[1], line)
    :poster => shapes.size == 3
      and shapes[0] == poster_paper
      and draws(shapes[1], line)
      and draws(shapes[2], line)
  }
}

spec fn draws(shape: Str, line: [Point]) -> Bool {
  any data: Text {
    runs_through(data, line) and shape.starts_with("<path ") and shape.ends_with(" d=\"{data}\"/>")
  }
}

fn Print.shapes(self, shown: Drawing) -> List<Text> {
  claim @are_shapes_for(result, shown.tube.line)

  strokes = @strokes([shown.tube.line], shown.doodle.thickness)
  if self == :poster { [poster_paper] + strokes } else { strokes }
}

// A plotter draws each of the lines once, in order, and the others go over them all twice.
pub spec fn Print.are_strokes_for(self, strokes: [Text], lines: [List<Point>]) -> Bool {
  strokes.size == (if self == :plotter { lines.size } else { 2 * lines.size })
    and every i in 0..lines.size {
      draws(strokes[i], lines[i]) and (self == :plotter or draws(strokes[lines.size + i], lines[i]))
    }
}

pub fn Print.strokes(self, lines: [List<Point>], thickness: Thickness) -> List<Text> {
  claim @are_strokes_for(result, lines)

  paths = lines.map(path_data.of_line_in_decimals)
  @pens(thickness).flat_map(pen => paths.map(path => stroke(path, pen)))
}

pub data Pen { color: Literal, pixels: F64 }

pub fn Pen.width(self) -> Text { decimal(in_units(@pixels).to_int_clamped()) }

// A tube is a wide stroke for its wall, with a narrower one over it.
pub fn Print.pens(self, thickness: Thickness) -> List<Pen> {
  width = thickness.tube_width
  match self {
    :plotter => [Pen { color: "black", pixels: pen_width }]
    :coloring => [
      Pen { color: "black", pixels: width },
      Pen { color: "white", pixels: width * coloring_inside },
    ]
    :poster => [
      Pen { color: "#5c1130", pixels: width },
      Pen { color: "#f0708a", pixels: width * 0.45 },
    ]
  }
}

fn stroke(line: Str, pen: Pen) -> Text {
  claim result.starts_with("<path ") and result.ends_with(" d=\"{line}\"/>")

  "<path stroke=\"{pen.color}\" stroke-width=\"{pen.width()}\" d=\"{line}\"/>"
}
