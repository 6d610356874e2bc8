// The marks in the margin of a colorist's or a poster's page. Each side has two lanes. An arrow and
// its name have the inner one to themselves, so that they can go wherever the end is.
import ./doodle { End }
import ./geometry { Area, Point }
import ./grid { Side }
import ./paper { Layout, Paper, mm }
import ./path_data { decimal }

// A lane begins this far out from the frame. A strip for gluing leaves less than 7 mm that can be
// printed on, so the lanes beside one are narrower.
table Lane       | start: Size  | depth: Size {
  inner          | 12 * mm / 10 | 38 * mm / 10
  outer          | 6 * mm       | 38 * mm / 10
  inner_by_strip | 32 * mm / 10 | 33 * mm / 10
  outer_by_strip | 66 * mm / 10 | 33 * mm / 10
}

// These say how far each mark reaches along its lane, either way from its middle.
const trim_reach = mm / 10
const arrow_reach = 11 * mm / 10
const name_reach = 6 * mm
const number_reach = 13 * mm

// An end's name is beside its arrow, toward the middle of the side.
const name_offset = arrow_reach + mm / 10 + name_reach

pub type Sign = trim | own_number(Int) | neighbor(Int) | arrow | end_name(End)

// A mark is drawn inside its area.
pub data Mark { sign: Sign, side: Side, area: Area }

pub fn marks(layout: Layout, page: Int, mouth: Point, exit: Point) -> List<Mark> {
  require layout.grid.has_page(page)

  // No mark touches the picture, its strips or another mark, or is within 5 mm of the paper's edge.
  claim every one in result {
    are_apart(one.area, layout.picture(page)) and is_printable(one.area, layout.paper)
  }

  claim are_all_apart(result)

  // The trimming marks are in line with the edges of the page's own part, and not with its strips.
  claim every one in result {
    if one.sign == :trim { is_at_corner(one, layout.paper.frame()) }
  }

  // A side has an arrow just when its end is on this page, and the arrow is in line with that end.
  claim every side: Side {
    place = if side is :top | :left { mouth } else { exit }
    result.any(one => one.side == side and one.sign == :arrow)
      == layout.grid.owns(page, place, place)
  }

  claim every one in result {
    if one.sign == :arrow {
      is_in_line(one, layout.on_paper(page, if one.side is :top | :left { mouth } else { exit }))
    }
  }

  // It names each neighbor on its side, and no other.
  claim every side: Side {
    every other: Int {
      result.any(one => one.side == side and one.sign == :neighbor(other))
        == (layout.grid.neighbor(page, side) == other)
    }
  }

  marks_on(:top, layout, page, :mouth, mouth)
    + marks_on(:left, layout, page, :mouth, mouth)
    + marks_on(:bottom, layout, page, :exit, exit)
    + marks_on(:right, layout, page, :exit, exit)
}

spec fn are_apart(a: Area, b: Area) -> Bool {
  a.right < b.left or b.right < a.left or a.bottom < b.top or b.bottom < a.top
}

spec fn are_all_apart(found: [Mark]) -> Bool {
  every later in 0..found.size {
    every earlier in 0..later { are_apart(found[earlier].area, found[later].area) }
  }
}

spec fn is_printable(area: Area, size: Paper) -> Bool {
  5 * mm < area.left < area.right < size.width - 5 * mm
    and 5 * mm < area.top < area.bottom < size.height - 5 * mm
}

spec fn is_in_line(one: Mark, place: (Int, Int)) -> Bool {
  if one.side.is_level() {
    one.area.left + one.area.right == 2 * place.0
  } else {
    one.area.top + one.area.bottom == 2 * place.1
  }
}

spec fn is_at_corner(one: Mark, frame: Area) -> Bool {
  is_in_line(one, (frame.left, frame.top)) or is_in_line(one, (frame.right, frame.bottom))
}

fn marks_on(side: Side, layout: Layout, page: Int, end: End, place: Point) -> List<Mark> {
  claim every one in result { one.side == side }
  claim result.any(one => one.sign == :arrow) == layout.grid.owns(page, place, place)
  claim every one in result {
    if one.sign == :arrow { is_in_line(one, layout.on_paper(page, place)) }
  }

  claim every other: Int {
    result.any(one => one.sign == :neighbor(other)) == (layout.grid.neighbor(page, side) == other)
  }

  frame = layout.paper.frame()
  (first, last) = if side.is_level() {
    (frame.left, frame.right)
  } else {
    (frame.top, frame.bottom)
  }

  neighbor = layout.grid.neighbor(page, side)
  (inner, outer) = if neighbor is none {
    (Lane.inner, Lane.outer)
  } else {
    (Lane.inner_by_strip, Lane.outer_by_strip)
  }

  middle = (first + last) / 2
  var found: List<Mark> = [
    mark(:trim, frame, side, outer, first, trim_reach),
    mark(:trim, frame, side, outer, last, trim_reach),
  ]

  if side == :top {
    found.push(mark(:own_number(page), frame, side, outer, first + mm + number_reach, number_reach))
  }

  if neighbor is some(other) {
    found.push(mark(:neighbor(other), frame, side, outer, middle, number_reach))
  }

  if layout.grid.page_at(place) == page {
    (x, y) = layout.on_paper(page, place)
    at = if side.is_level() { x } else { y }
    aside = if at < middle { name_offset } else { -name_offset }
    found.push(mark(:arrow, frame, side, inner, at, arrow_reach))
    found.push(mark(:end_name(end), frame, side, inner, at + aside, name_reach))
  }

  found
}

fn mark(sign: Sign, frame: Area, side: Side, lane: Lane, middle: Int, reach: Size) -> Mark {
  (near, far, from, to) = (lane.start, lane.start + lane.depth, middle - reach, middle + reach)
  area = match side {
    :top => Area { left: from, top: frame.top - far, right: to, bottom: frame.top - near }
    :bottom => Area { left: from, top: frame.bottom + near, right: to, bottom: frame.bottom + far }
    :left => Area { left: frame.left - far, top: from, right: frame.left - near, bottom: to }
    :right => Area { left: frame.right + near, top: from, right: frame.right + far, bottom: to }
  }

  Mark { sign, side, area }
}

// How the marks are drawn. The numbers are in millimeters, from the middle of a mark's area.
pub const font = "Helvetica, Arial, sans-serif"
pub const font_size = 3.2
pub const baseline = 1.1
pub const arrow_points = "0,1.9 -1.1,-0.1 -0.25,-0.1 -0.25,-1.9 0.25,-1.9 0.25,-0.1 1.1,-0.1"

pub type Figure = bar | arrow | words(Text, weight: Int)

pub fn Mark.figure(self) -> Figure {
  match @sign {
    :trim => :bar
    :own_number(page) => :words("Page {page}", 700)
    :neighbor(page) => :words("Joins page {page}", 400)
    :arrow => :arrow
    :end_name(end) => :words(end.label, 400)
  }
}

// An arrow points down until it's turned to the picture. Words run along their side, and are never
// upside down. Both shrink to fit a narrower lane.
pub fn Mark.placing(self) -> Text {
  degrees = match @side {
    :top => 0
    :right => 90
    :bottom => if @sign == :arrow { 180 } else { 0 }
    :left => -90
  }

  (x, y) = ((@area.left + @area.right) / 2, (@area.top + @area.bottom) / 2)
  depth = if @side.is_level() { @area.height() } else { @area.width() }
  share = F64(depth) / F64(Lane.inner.depth)
  shrunk = if depth < Lane.inner.depth { " scale({share.to_fixed(3)})" } else { "" }
  "translate({decimal(x)} {decimal(y)}) rotate({degrees}){shrunk}"
}
