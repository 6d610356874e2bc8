// The paper that the picture goes on, and how large it comes out.
import json { Json }
import ./geometry { Area, Point }
import ./grid { Grid, PagesAcross, Side }
import ./path_data { decimal }
import ./sheet

// Lengths on paper are whole numbers, and this many make a millimeter.
pub const mm = 10_000

pub fn in_mm(length: Int) -> F64 { F64(length) / F64(mm) }

const least_margin = 15 * mm
const strip_width = 3 * mm

pub table Paper | label: Str | width: Size | height: Size {
  a4            | "A4"       | 2_970_000   | 2_100_000
  letter        | "Letter"   | 2_794_000   | 2_159_000
  a3            | "A3"       | 4_200_000   | 2_970_000
}

pub Paper is Json

// Where a part of the sheet goes on its page.
pub fn Paper.frame(self) -> Area {
  // It's centered, and as large as fits inside the margin.
  claim result.left == @width - result.right and result.top == @height - result.bottom
  claim min(result.left, result.top) == 15 * mm

  // It has the sheet's shape, to within a ten-thousandth of a millimeter.
  claim (result.width() * sheet.height - result.height() * sheet.width).abs() <= sheet.height

  height = min(@height - 2 * least_margin, (@width - 2 * least_margin) * sheet.height / sheet.width)
  (left, top) = ((@width - height * sheet.width / sheet.height) / 2, (@height - height) / 2)
  Area { left, top, right: @width - left, bottom: @height - top }
}

expect Paper.a4.frame() == Area { left: 285_000, top: 150_000, right: 2_685_000, bottom: 1_950_000 }
expect Paper.a3.frame() == Area { left: 320_000, top: 150_000, right: 3_880_000, bottom: 2_820_000 }

pub data Layout { paper: Paper, grid: Grid }

// Where a place in a page's part of the sheet comes on that page.
pub fn Layout.on_paper(self, page: Int, place: Point) -> (Int, Int) {
  (frame, part) = (@paper.frame(), @grid.part(page))
  (
    frame.left + (place.x - part.left) * frame.width() / part.width(),
    frame.top + (place.y - part.top) * frame.height() / part.height(),
  )
}

// The transform that puts a page's part of the sheet in its frame.
pub fn Layout.placing(self, page: Int) -> Text {
  (frame, part) = (@paper.frame(), @grid.part(page))
  scale = F64(frame.height()) / F64(part.height())
  to_frame = "translate({decimal(frame.left)} {decimal(frame.top)}) scale({scale.to_fixed(9)})"
  "{to_frame} translate(-{decimal(part.left)} -{decimal(part.top)})"
}

// How far a colorist's or a poster's picture runs on past one side of its frame, for gluing.
fn Layout.strip(self, page: Int, side: Side) -> Size {
  if @grid.neighbor(page, side) is none { 0 } else { strip_width }
}

// Where that picture goes on its page, which is the frame with its strips and their corners.
pub fn Layout.picture(self, page: Int) -> Area {
  require @grid.has_page(page)
  claim every side: Side {
    overhang(result, @paper.frame(), side)
      == (if @grid.neighbor(page, side) is none { 0 } else { 3 * mm })
  }

  frame = @paper.frame()
  Area {
    left: frame.left - @strip(page, :left),
    top: frame.top - @strip(page, :top),
    right: frame.right + @strip(page, :right),
    bottom: frame.bottom + @strip(page, :bottom),
  }
}

expect Layout { paper: :a4, grid: Grid { across: 2 } }.picture(2)
  == Area { left: 255_000, top: 150_000, right: 2_685_000, bottom: 1_980_000 }

// The area of the sheet that's in that picture. A strip's width is rounded up.
pub fn Layout.in_view(self, page: Int) -> Area {
  require @grid.has_page(page)

  // At the page's own scale it fills the picture, with less than a unit to spare on each side.
  claim every side: Side {
    drawn = overhang(result, @grid.part(page), side) * @paper.frame().height()
    wanted = overhang(@picture(page), @paper.frame(), side) * @grid.part(page).height()
    wanted <= drawn < wanted + @paper.frame().height()
  }

  // No strip runs off the sheet, where it would add to the picture.
  claim result.left >= 0 and result.right <= sheet.width * sheet.units_per_pixel
  claim result.top >= 0 and result.bottom <= sheet.height * sheet.units_per_pixel

  part = @grid.part(page)
  Area {
    left: part.left - @on_sheet(@strip(page, :left)),
    top: part.top - @on_sheet(@strip(page, :top)),
    right: part.right + @on_sheet(@strip(page, :right)),
    bottom: part.bottom + @on_sheet(@strip(page, :bottom)),
  }
}

expect Layout { paper: :a4, grid: Grid { across: 2 } }.in_view(2)
  == Area { left: 474 * 16_381, top: 0, right: 960 * 16_381, bottom: 366 * 16_381 }

fn Layout.on_sheet(self, length: Size) -> Int {
  (length * @grid.part_height()).ceil_div(@paper.frame().height())
}

// How far one area reaches past a side of another.
spec fn overhang(outer: Area, inner: Area, side: Side) -> Int {
  match side {
    :top => inner.top - outer.top
    :right => outer.right - inner.right
    :bottom => outer.bottom - inner.bottom
    :left => inner.left - outer.left
  }
}

// With no paper it's "Picture only", and `across` waits for the next paper that's chosen.
pub data Choice { paper: Paper?, across: PagesAcross }
pub Choice is Json

pub const picture_only = Choice { paper: none, across: 1 }

pub fn Choice.layout(self) -> Layout? {
  Layout { paper: try @paper, grid: Grid { across: @across } }
}

// How many millimeters a length on the sheet comes to, at the finished size.
pub fn Choice.finished_length(self, pixels: F64) -> F64 {
  paper = @paper else return pixels / F64(sheet.pixels_per_mm)
  pixels * F64(paper.frame().height() * @across) / F64(sheet.height * mm)
}
