// What goes on a colorist's or a poster's page. page_file.stet writes this as a file, and
// views/printout.stet draws it for Print.
import ./drawing { Drawing }
import ./geometry { Area, Point }
import ./kinds { Kind, Pass }
import ./margin { Mark }
import ./paper { Layout }
import ./runs { runs_of }
import ./sheet { units_per_pixel }

// No wall is this far from the middle of its tube.
const reach = sheet.border * units_per_pixel

// The transform `placing` puts the pens' passes on the page. They run on past the strips and are
// cut off at `clip`, which leaves the tube open there. So is the background, but not the marks.
pub data PagePicture {
  clip: Area,
  background: Literal?,
  placing: Text,
  passes: List<Pass>,
  marks: List<Mark>,
}

pub fn PagePicture.of(kind: Kind, layout: Layout, page: Int, shown: Drawing) -> PagePicture {
  require layout.grid.has_page(page)

  // It has the wall and the inside of every stretch that could be seen there.
  claim kind.are_passes_for(result.passes, stretches_near(shown.tube.line, layout.in_view(page)))

  line = shown.tube.line
  PagePicture {
    clip: layout.picture(page),
    background: kind.background(),
    placing: layout.placing(page),
    passes: kind.passes(stretches_near(line, layout.in_view(page)), shown.doodle.thickness),
    marks: margin.marks(layout, page, line[0], line[line.size - 1]),
  }
}

// The rest of the line can't be seen in this area, and would make each page as large as all of
// them.
pub fn stretches_near(line: [Point], area: Area) -> List<List<Point>> {
  require line.size >= 2
  claim every stretch in result {
    stretch.size >= 2
      and any start in 0..line.size { line.slice(start, start + stretch.size) == stretch }
  }

  claim every leg in 0..line.size - 1 {
    is_out_of_sight(line[leg], line[leg + 1], area) or has_leg(result, line[leg], line[leg + 1])
  }

  runs_of(List.filled_by(line.size - 1, i => is_near(line[i], line[i + 1], area)))
    .filter(run => run.label)
    .map(run => run.points_in(line))
}

spec fn has_leg(stretches: [List<Point>], a: Point, b: Point) -> Bool {
  any stretch in stretches {
    any i in 0..stretch.size - 1 { stretch[i] == a and stretch[i + 1] == b }
  }
}

// Wherever two pages overlap, a leg that could be seen there is on both of them.
pub proof fn overlaps_agree(layout: Layout, page: Int, other: Int, line: [Point], overlap: Area) {
  require layout.grid.has_page(page) and layout.grid.has_page(other) and line.size >= 2
  require is_inside(overlap, layout.in_view(page)) and is_inside(overlap, layout.in_view(other))
  claim every leg in 0..line.size - 1 {
    (a, b) = (line[leg], line[leg + 1])
    if not is_out_of_sight(a, b, overlap) {
      has_leg(stretches_near(line, layout.in_view(page)), a, b)
        and has_leg(stretches_near(line, layout.in_view(other)), a, b)
    }
  }
}

spec fn is_inside(inner: Area, outer: Area) -> Bool {
  outer.left <= inner.left
    and inner.right <= outer.right
    and outer.top <= inner.top
    and inner.bottom <= outer.bottom
}

// Whether both ends of a leg are more than 5 pixels beyond the same side of an area.
spec fn is_out_of_sight(a: Point, b: Point, area: Area) -> Bool {
  far = 5 * units_per_pixel
  (area.left - a.x > far and area.left - b.x > far)
    or (a.x - area.right > far and b.x - area.right > far)
    or (area.top - a.y > far and area.top - b.y > far)
    or (a.y - area.bottom > far and b.y - area.bottom > far)
}

fn is_near(a: Point, b: Point, area: Area) -> Bool {
  max(a.x, b.x) >= area.left - reach
    and min(a.x, b.x) <= area.right + reach
    and max(a.y, b.y) >= area.top - reach
    and min(a.y, b.y) <= area.bottom + reach
}
