// One page of the picture, as an SVG file of the paper's size. Its paths have the line's own
// numbers, and a transform puts the page's part in its place, so that nothing is rounded.
import ./cutting { Plot }
import ./drawing { Drawing }
import ./geometry { Area }
import ./kinds { Kind, backdrop, strokes_of }
import ./margin { Mark }
import ./page_picture { PagePicture, stretches_near }
import ./paper { Layout, in_mm }
import ./path_data { decimal }

pub fn file_name(kind: Kind, page: Int) -> Text {
  kind.file_name.replace(".svg", "-page-{page}.svg")
}

expect file_name(:colorist, 12) == "long-way-down-coloring-page-12.svg"

pub fn svg(kind: Kind, layout: Layout, page: Int, shown: Drawing) -> Text {
  require layout.grid.has_page(page)

  // After its title, a plotter's file has only its own pieces of the line, each once and in order.
  claim if kind == :plotter {
    any strokes: List<Text> {
      kind.are_strokes_for(strokes, Plot(shown.tube.line, layout.grid).pieces_on(page))
        and result.ends_with("</title>\n" + placed(layout.placing(page), strokes) + "\n</svg>\n")
    }
  }

  // The others have the wall and the inside of every stretch that could be seen there.
  claim if kind != :plotter {
    any strokes: List<Text> {
      kind.are_strokes_for(strokes, stretches_near(shown.tube.line, layout.in_view(page)))
        and result.contains(placed(layout.placing(page), strokes))
    }
  }

  body = if kind == :plotter {
    plotted(layout, page, shown)
  } else {
    pictured(PagePicture.of(kind, layout, page, shown))
  }

  (width, height) = (in_mm(layout.paper.width), in_mm(layout.paper.height))
  """
    <svg xmlns="http://www.w3.org/2000/svg" width="{width}mm" height="{height}mm" viewBox="0 0 {width} {height}" fill="none" stroke-linecap="round" stroke-linejoin="round">
    <title>The Sandwich's Long Way Down, page {page}</title>
    {body}
    </svg>

    """
}

fn plotted(layout: Layout, page: Int, shown: Drawing) -> Text {
  pieces = Plot(shown.tube.line, layout.grid).pieces_on(page)
  placed(layout.placing(page), strokes_of(Kind.plotter.passes(pieces, shown.doodle.thickness)))
}

fn pictured(picture: PagePicture) -> Text {
  """
    <clipPath id="part">{rect(picture.clip)}</clipPath>
    <g clip-path="url(#part)">{picture.background.map(color => backdrop(color)) else ""}
    {placed(picture.placing, strokes_of(picture.passes))}
    </g>
    <g fill="black" font-family="{margin.font}" font-size="{margin.font_size}" text-anchor="middle">
    {picture.marks.map(mark => drawn(mark)).join("\n")}
    </g>
    """
}

fn placed(placing: Str, strokes: [Text]) -> Text {
  claim result == "<g transform=\"" + placing + "\">\n" + strokes.join("\n") + "\n</g>"

  "<g transform=\"{placing}\">\n{strokes.join("\n")}\n</g>"
}

fn rect(area: Area) -> Text {
  corner = "x=\"{decimal(area.left)}\" y=\"{decimal(area.top)}\""
  "<rect {corner} width=\"{decimal(area.width())}\" height=\"{decimal(area.height())}\"/>"
}

fn drawn(mark: Mark) -> Text {
  placed_by = "transform=\"{mark.placing()}\""
  match mark.figure() {
    :bar => rect(mark.area)
    :arrow => "<polygon {placed_by} points=\"{margin.arrow_points}\"/>"
    :words(words, weight) =>
      "<text {placed_by} y=\"{margin.baseline}\" font-weight=\"{weight}\">{words}</text>"
  }
}
