// The sheet, cut into equal parts, with one for each page. Places are in the line's own units.
import ./geometry { Area, Point }
import ./sheet { is_on_sheet, units_per_pixel }

pub const most_across = 4

pub type PagesAcross = Int where 1 <= it <= most_across

// There are as many pages down as across. They're numbered from 1, row by row.
pub data Grid { across: PagesAcross }

pub fn Grid.page_count(self) -> Int { @across * @across }

pub fn Grid.has_page(self, page: Int) -> Bool { 1 <= page <= @page_count() }

pub fn Grid.part_width(self) -> Size {
  claim result * @across == sheet.width * units_per_pixel

  sheet.width * units_per_pixel / @across
}

pub fn Grid.part_height(self) -> Size {
  claim result * @across == sheet.height * units_per_pixel

  sheet.height * units_per_pixel / @across
}

pub fn Grid.part(self, page: Int) -> Area {
  require @has_page(page)

  (left, top) = ((page - 1) % @across * @part_width(), (page - 1) / @across * @part_height())
  Area { left, top, right: left + @part_width(), bottom: top + @part_height() }
}

expect Grid { across: 3 }.part(6)
  == Area { left: 640 * 16_381, top: 240 * 16_381, right: 960 * 16_381, bottom: 480 * 16_381 }

// Whether all of the leg from a to b is in a page's part. One that lies along the part's bottom or
// its right side belongs to the next page.
pub spec fn Grid.owns(self, page: Int, a: Point, b: Point) -> Bool {
  if not @has_page(page) { return false }
  part = @part(page)
  part.left <= min(a.x, b.x) < part.right
    and part.top <= min(a.y, b.y) < part.bottom
    and max(a.x, b.x) <= part.right
    and max(a.y, b.y) <= part.bottom
}

pub fn Grid.page_at(self, point: Point) -> Int {
  require is_on_sheet(point)
  claim @owns(result, point, point)

  point.y / @part_height() * @across + point.x / @part_width() + 1
}

// A leg that crosses no join is on the page that has its top left corner.
pub fn Grid.page_of_leg(self, a: Point, b: Point) -> Int {
  @page_at(Point { x: min(a.x, b.x), y: min(a.y, b.y) })
}

pub type Side = top | right | bottom | left

pub fn Side.is_level(self) -> Bool { self is :top | :bottom }

pub fn Grid.neighbor(self, page: Int, side: Side) -> Int? {
  require @has_page(page)

  (row, column) = ((page - 1) / @across, (page - 1) % @across)
  match side {
    :top if row > 0 => page - @across
    :right if column < @across - 1 => page + 1
    :bottom if row < @across - 1 => page + @across
    :left if column > 0 => page - 1
    else => none
  }
}
