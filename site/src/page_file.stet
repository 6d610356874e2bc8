// One page of the picture, as an SVG file of the paper's size. Its paths have the line's own
// numbers, and a transform puts the page's part in its place, so that nothing is rounded.
import ./cutting { Plot }
import ./drawing { Drawing }
import ./geometry { Area, Point }
import ./kinds { Kind, poster_paper }
import ./margin { Mark }
import ./paper { Layout, in_mm }
import ./path_data { decimal }
import ./runs { runs_of }
import ./sheet { units_per_pixel }

// No wall is this far from the middle of its tube.
const reach = sheet.border * units_per_pixel

pub fn file_name(kind: Kind, page: Int) -> Text {
  kind.file_name.replace(".svg", "-page-{page}.svg")
}

expect file_name(:colorist, 12) == "long-way-down-coloring-page-12.svg"

pub fn svg(kind: Kind, layout: Layout, page: Int, shown: Drawing) -> Text {
  require layout.grid.has_page(page)

  // After its title, a plotter's file has only its own pieces of the line, each once and in order.
  claim if kind == :plotter {
    any strokes: List<Text> {
      kind.are_strokes_for(strokes, Plot(shown.tube.line, layout.grid).pieces_on(page))
        and result.ends_with("</title>\n" + placed(layout, page, strokes) + "\n</svg>\n")
    }
  }

  // The others have the wall and the inside of every stretch that could be seen there.
  claim if kind != :plotter {
    any strokes: List<Text> {
      kind.are_strokes_for(strokes, stretches_near(shown.tube.line, layout.in_view(page)))
        and result.contains(placed(layout, page, strokes))
    }
  }

  body = if kind == :plotter {
    plotted(layout, page, shown)
  } else {
    pictured(kind, layout, page, shown)
  }

  (width, height) = (in_mm(layout.paper.width), in_mm(layout.paper.height))
  """
    <svg xmlns="http://www.w3.org/2000/svg" width="{width}mm" height="{height}mm" viewBox="0 0 {width} {height}" fill="none" stroke-linecap="round" stroke-linejoin="round">
    <title>The Sandwich's Long Way Down, page {page}</title>
    {body}
    </svg>

    """
}

fn plotted(layout: Layout, page: Int, shown: Drawing) -> Text {
  pieces = Plot(shown.tube.line, layout.grid).pieces_on(page)
  placed(layout, page, Kind.plotter.strokes(pieces, shown.doodle.thickness))
}

// The tube runs on past the strips and is clipped, which leaves it open there.
fn pictured(kind: Kind, layout: Layout, page: Int, shown: Drawing) -> Text {
  line = shown.tube.line
  stretches = stretches_near(line, layout.in_view(page))
  marks = margin.marks(layout, page, line[0], line[line.size - 1])
  """
    <clipPath id="part">{rect(layout.picture(page))}</clipPath>
    <g clip-path="url(#part)">{if kind == :poster { poster_paper } else { "" }}
    {placed(layout, page, kind.strokes(stretches, shown.doodle.thickness))}
    </g>
    <g fill="black" font-family="{margin.font}" font-size="{margin.font_size}" text-anchor="middle">
    {marks.map(mark => drawn(mark)).join("\n")}
    </g>
    """
}

// The rest of the line can't be seen in this area, and would make each page as large as all of
// them.
pub fn stretches_near(line: [Point], area: Area) -> List<List<Point>> {
  require line.size >= 2
  claim every stretch in result {
    stretch.size >= 2
      and any start in 0..line.size { line.slice(start, start + stretch.size) == stretch }
  }

  claim every leg in 0..line.size - 1 {
    is_out_of_sight(line[leg], line[leg + 1], area) or has_leg(result, line[leg], line[leg + 1])
  }

  runs_of(List.filled_by(line.size - 1, i => is_near(line[i], line[i + 1], area)))
    .filter(run => run.label)
    .map(run => run.points_in(line))
}

spec fn has_leg(stretches: [List<Point>], a: Point, b: Point) -> Bool {
  any stretch in stretches {
    any i in 0..stretch.size - 1 { stretch[i] == a and stretch[i + 1] == b }
  }
}

// Wherever two pages overlap, a leg that could be seen there is on both of them.
pub proof fn overlaps_agree(layout: Layout, page: Int, other: Int, line: [Point], overlap: Area) {
  require layout.grid.has_page(page) and layout.grid.has_page(other) and line.size >= 2
  require is_inside(overlap, layout.in_view(page)) and is_inside(overlap, layout.in_view(other))
  claim every leg in 0..line.size - 1 {
    (a, b) = (line[leg], line[leg + 1])
    if not is_out_of_sight(a, b, overlap) {
      has_leg(stretches_near(line, layout.in_view(page)), a, b)
        and has_leg(stretches_near(line, layout.in_view(other)), a, b)
    }
  }
}

spec fn is_inside(inner: Area, outer: Area) -> Bool {
  outer.left <= inner.left
    and inner.right <= outer.right
    and outer.top <= inner.top
    and inner.bottom <= outer.bottom
}

// Whether both ends of a leg are more than 5 pixels beyond the same side of an area.
spec fn is_out_of_sight(a: Point, b: Point, area: Area) -> Bool {
  far = 5 * units_per_pixel
  (area.left - a.x > far and area.left - b.x > far)
    or (a.x - area.right > far and b.x - area.right > far)
    or (area.top - a.y > far and area.top - b.y > far)
    or (a.y - area.bottom > far and b.y - area.bottom > far)
}

fn is_near(a: Point, b: Point, area: Area) -> Bool {
  max(a.x, b.x) >= area.left - reach
    and min(a.x, b.x) <= area.right + reach
    and max(a.y, b.y) >= area.top - reach
    and min(a.y, b.y) <= area.bottom + reach
}

fn placed(layout: Layout, page: Int, strokes: [Text]) -> Text {
  claim result
    == "<g transform=\"" + placing(layout, page) + "\">\n" + strokes.join("\n") + "\n</g>"

  "<g transform=\"{placing(layout, page)}\">\n{strokes.join("\n")}\n</g>"
}

// The transform that puts a page's part of the sheet in its frame.
pub fn placing(layout: Layout, page: Int) -> Text {
  (frame, part) = (layout.paper.frame(), layout.grid.part(page))
  scale = F64(frame.height()) / F64(part.height())
  to_frame = "translate({decimal(frame.left)} {decimal(frame.top)}) scale({scale.to_fixed(9)})"
  "{to_frame} translate(-{decimal(part.left)} -{decimal(part.top)})"
}

fn rect(area: Area) -> Text {
  corner = "x=\"{decimal(area.left)}\" y=\"{decimal(area.top)}\""
  "<rect {corner} width=\"{decimal(area.width())}\" height=\"{decimal(area.height())}\"/>"
}

fn drawn(mark: Mark) -> Text {
  placed_by = "transform=\"{mark.placing()}\""
  match mark.figure() {
    :bar => rect(mark.area)
    :arrow => "<polygon {placed_by} points=\"{margin.arrow_points}\"/>"
    :words(words, weight) =>
      "<text {placed_by} y=\"{margin.baseline}\" font-weight=\"{weight}\">{words}</text>"
  }
}
