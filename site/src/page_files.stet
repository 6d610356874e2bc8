// One page of the picture, as an SVG file of the paper's size. Its paths have the line's own
// numbers, and a transform puts the page's part in its place, so that nothing is rounded.
import ./cutting { Plot }
import ./drawing { Drawing }
import ./geometry { Area, Point }
import ./margin { Mark }
import ./paper { Layout, mm }
import ./path_data { decimal }
import ./printing { Print, poster_paper }
import ./runs { runs_of }
import ./sheet { units_per_pixel }

// No wall is this far from the middle of its tube.
const reach = sheet.border * units_per_pixel

// This is in millimeters, from its middle.
const arrow = "0,1.9 -1.1,-0.1 -0.25,-0.1 -0.25,-1.9 0.25,-1.9 0.25,-0.1 1.1,-0.1"

pub fn file_name(print: Print, page: Int) -> Text {
  print.file_name.replace(".svg", "-page-{page}.svg")
}

expect file_name(:coloring, 12) == "long-way-down-coloring-page-12.svg"

pub fn svg(print: Print, layout: Layout, page: Int, shown: Drawing) -> Text {
  require layout.grid.has_page(page)

  body = if print == :plotter {
    plotted(layout, page, shown)
  } else {
    pictured(print, layout, page, shown)
  }

  (width, height) = (F64(layout.paper.width) / F64(mm), F64(layout.paper.height) / F64(mm))
  """
    <svg xmlns="http://www.w3.org/2000/svg" width="{width}mm" height="{height}mm" viewBox="0 0 {width} {height}" fill="none" stroke-linecap="round" stroke-linejoin="round">
    <title>The Sandwich's Long Way Down, page {page}</title>
    {body}
    </svg>

    """
}

fn plotted(layout: Layout, page: Int, shown: Drawing) -> Text {
  pieces = Plot(shown.tube.line, layout.grid).pieces_on(page)
  placed(layout, page, Print.plotter.strokes(pieces, shown.doodle.detail))
}

// The tube runs on past the joins and is clipped, which leaves it open there.
fn pictured(print: Print, layout: Layout, page: Int, shown: Drawing) -> Text {
  line = shown.tube.line
  stretches = stretches_near(line, layout.grid.part(page))
  marks = margin.marks(layout, page, line[0], line[line.size - 1])
  """
    <clipPath id="part">{rect(layout.paper.frame())}</clipPath>
    <g clip-path="url(#part)">{if print == :poster { poster_paper } else { "" }}
    {placed(layout, page, print.strokes(stretches, shown.doodle.detail))}
    </g>
    <g fill="black" font-family="Helvetica, Arial, sans-serif" font-size="3.2" text-anchor="middle">
    {marks.map(mark => drawn(mark)).join("\n")}
    </g>
    """
}

// The rest of the line can't be seen in this part, and would make each page as large as all of
// them.
fn stretches_near(line: [Point], part: Area) -> List<List<Point>> {
  runs_of(List.filled_by(line.size - 1, i => is_near(line[i], line[i + 1], part)))
    .filter(run => run.label)
    .map(run => run.points_in(line))
}

fn is_near(a: Point, b: Point, part: Area) -> Bool {
  max(a.x, b.x) >= part.left - reach
    and min(a.x, b.x) <= part.right + reach
    and max(a.y, b.y) >= part.top - reach
    and min(a.y, b.y) <= part.bottom + reach
}

fn placed(layout: Layout, page: Int, strokes: [Text]) -> Text {
  (frame, part) = (layout.paper.frame(), layout.grid.part(page))
  scale = F64(frame.height()) / F64(part.height())
  to_frame = "translate({decimal(frame.left)} {decimal(frame.top)}) scale({scale.to_fixed(9)})"
  from_part = "translate(-{decimal(part.left)} -{decimal(part.top)})"
  "<g transform=\"{to_frame} {from_part}\">\n{strokes.join("\n")}\n</g>"
}

fn rect(area: Area) -> Text {
  corner = "x=\"{decimal(area.left)}\" y=\"{decimal(area.top)}\""
  "<rect {corner} width=\"{decimal(area.width())}\" height=\"{decimal(area.height())}\"/>"
}

// An arrow points down until it's turned. Words are upright, or along the side that they're on.
fn drawn(mark: Mark) -> Text {
  (to_picture, to_read) = match mark.side {
    :top => (0, 0)
    :right => (90, 90)
    :bottom => (180, 0)
    :left => (-90, -90)
  }

  words = "{centered(mark.area, to_read)} y=\"1.1\""
  match mark.sign {
    :trim => rect(mark.area)
    :own_number(page) => "<text {words} font-weight=\"bold\">Page {page}</text>"
    :neighbor(page) => "<text {words}>Joins page {page}</text>"
    :arrow => "<polygon {centered(mark.area, to_picture)} points=\"{arrow}\"/>"
    :end_name(end) => "<text {words}>{end.label}</text>"
  }
}

fn centered(area: Area, degrees: Int) -> Text {
  (x, y) = ((area.left + area.right) / 2, (area.top + area.bottom) / 2)
  "transform=\"translate({decimal(x)} {decimal(y)}) rotate({degrees})\""
}
