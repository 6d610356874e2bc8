// The three kinds of file that can be saved, and the pens that each is drawn with.
import ./geometry { Point }
import ./path_data { decimal, in_units }
import ./path_reading { runs_through }
import ./thickness { Thickness }

// This is in pixels, and suits a 0.4 mm pen as "Picture only".
pub const pen_width = 1.6

// The colorist's inside is this share of the tube's width.
pub const colorist_inside = 0.58

pub const poster_color: Literal = "#fffdf7"

pub table Kind | label: Str               | caption: Str                          | file_name: Str {
  plotter      | "For a pen plotter"      | "One line, with the pen never lifted" | "long-way-down-plotter.svg"
  colorist     | "For a patient colorist" | "The tube in outline"                 | "long-way-down-coloring.svg"
  poster       | "As a poster"            | "The tube in full color"              | "long-way-down-poster.svg"
}

pub fn Kind.background(self) -> Literal? {
  if self == :poster { poster_color } else { none }
}

pub fn backdrop(color: Literal) -> Text {
  "<rect width=\"100%\" height=\"100%\" fill=\"{color}\"/>"
}

pub data Pen { color: Literal, pixels: F64 }

pub fn Pen.width(self) -> Text { decimal(in_units(@pixels).to_int_clamped()) }

// A tube is a wide stroke for its wall, with a narrower one over it.
fn Kind.pens(self, thickness: Thickness) -> List<Pen> {
  width = thickness.tube_width
  match self {
    :plotter => [Pen { color: "black", pixels: pen_width }]
    :colorist => [
      Pen { color: "black", pixels: width },
      Pen { color: "white", pixels: width * colorist_inside },
    ]
    :poster => [
      Pen { color: "#5c1130", pixels: width },
      Pen { color: "#f0708a", pixels: thickness.inside_width() },
    ]
  }
}

// One pass of a pen along a path, which is given as SVG's `d` attribute.
pub data Pass { pen: Pen, path: Text }

// Each pen in turn goes over all of the lines, so that no wall covers an inside.
pub fn Kind.passes(self, lines: [List<Point>], thickness: Thickness) -> List<Pass> {
  claim @are_passes_for(result, lines)

  paths = lines.map(path_data.of_line_in_decimals)
  @pens(thickness).flat_map(pen => paths.map(path => Pass { pen, path }))
}

// A plotter draws each of the lines once, in order, and the others go over them all twice.
pub spec fn Kind.are_passes_for(self, passes: [Pass], lines: [List<Point>]) -> Bool {
  passes.size == (if self == :plotter { lines.size } else { 2 * lines.size })
    and every i in 0..lines.size {
      runs_through(passes[i].path, lines[i])
        and (self == :plotter or runs_through(passes[lines.size + i].path, lines[i]))
    }
}

// This says the same of a file's text.
pub spec fn Kind.are_strokes_for(self, strokes: [Text], lines: [List<Point>]) -> Bool {
  strokes.size == (if self == :plotter { lines.size } else { 2 * lines.size })
    and every i in 0..lines.size {
      draws(strokes[i], lines[i]) and (self == :plotter or draws(strokes[lines.size + i], lines[i]))
    }
}

pub spec fn draws(shape: Str, line: [Point]) -> Bool {
  any data: Text {
    runs_through(data, line) and shape.starts_with("<path ") and shape.ends_with(" d=\"{data}\"/>")
  }
}

// The passes as they're written in a file.
pub fn strokes_of(passes: [Pass]) -> List<Text> {
  claim result.size == passes.size
  claim every i, pass in passes {
    result[i].starts_with("<path ") and result[i].ends_with(" d=\"{pass.path}\"/>")
  }

  passes.map(pass => stroke(pass.path, pass.pen))
}

fn stroke(line: Str, pen: Pen) -> Text {
  claim result.starts_with("<path ") and result.ends_with(" d=\"{line}\"/>")

  "<path stroke=\"{pen.color}\" stroke-width=\"{pen.width()}\" d=\"{line}\"/>"
}
