// One page of the picture, as an SVG file of the paper's size. Its paths have the line's own
// numbers, and a transform puts the page's part in its place, so that nothing is rounded.
import ./cutting { Plot }
import ./drawing { Drawing }
import ./paper { Layout, mm }
import ./path_data { decimal }
import ./printing { Print }

pub fn file_name(print: Print, page: Int) -> Text {
  print.file_name.replace(".svg", "-page-{page}.svg")
}

expect file_name(:coloring, 12) == "long-way-down-coloring-page-12.svg"

pub fn svg(layout: Layout, page: Int, shown: Drawing) -> Text {
  require layout.grid.has_page(page)

  pieces = Plot(shown.tube.line, layout.grid).pieces_on(page)
  (width, height) = (F64(layout.paper.width) / F64(mm), F64(layout.paper.height) / F64(mm))
  """
    <svg xmlns="http://www.w3.org/2000/svg" width="{width}mm" height="{height}mm" viewBox="0 0 {width} {height}" fill="none" stroke-linecap="round" stroke-linejoin="round">
    <title>The Sandwich's Long Way Down, page {page}</title>
    {placed(layout, page, Print.plotter.strokes(pieces, shown.doodle.detail))}
    </svg>

    """
}

fn placed(layout: Layout, page: Int, strokes: [Text]) -> Text {
  (frame, part) = (layout.paper.frame(), layout.grid.part(page))
  scale = F64(frame.height()) / F64(part.height())
  to_frame = "translate({decimal(frame.left)} {decimal(frame.top)}) scale({scale.to_fixed(9)})"
  from_part = "translate(-{decimal(part.left)} -{decimal(part.top)})"
  "<g transform=\"{to_frame} {from_part}\">\n{strokes.join("\n")}\n</g>"
}
