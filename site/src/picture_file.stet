// The whole picture as one SVG file, which is what's saved as "Picture only".
import ./drawing { Drawing }
import ./geometry { Point }
import ./kinds { Kind, backdrop, draws, poster_color, strokes_of }
import ./path_data { decimal }
import ./sheet { pixels_per_mm, units_per_pixel }

pub fn svg(kind: Kind, shown: Drawing) -> Text {
  // After its title, the file has only the tube's line, and for a poster the background.
  claim any shapes: List<Text> {
    are_shapes_for(kind, shapes, shown.tube.line)
      and result.ends_with("</title>\n" + shapes.join("\n") + "\n</svg>\n")
  }

  shapes = shapes_of(kind, shown)
  (across, down) = (sheet.width * units_per_pixel, sheet.height * units_per_pixel)
  """
    <svg xmlns="http://www.w3.org/2000/svg" width="{sheet.width / pixels_per_mm}mm" height="{sheet.height / pixels_per_mm}mm" viewBox="0 0 {decimal(across)} {decimal(down)}" fill="none" stroke-linecap="round" stroke-linejoin="round">
    <title>The Sandwich's Long Way Down</title>
    {shapes.join("\n")}
    </svg>

    """
}

// A plotter draws the line once.
spec fn are_shapes_for(kind: Kind, shapes: [Text], line: [Point]) -> Bool {
  match kind {
    :plotter => shapes.size == 1 and draws(shapes[0], line)
    :colorist => shapes.size == 2 and draws(shapes[0], line) and draws(shapes[1], line)
    :poster => shapes.size == 3
      and shapes[0] == backdrop(poster_color)
      and draws(shapes[1], line)
      and draws(shapes[2], line)
  }
}

fn shapes_of(kind: Kind, shown: Drawing) -> List<Text> {
  claim are_shapes_for(kind, result, shown.tube.line)

  strokes = strokes_of(kind.passes([shown.tube.line], shown.doodle.thickness))
  if kind.background() is some(color) { [backdrop(color)] + strokes } else { strokes }
}
