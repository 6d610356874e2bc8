// The sheet, cut into equal parts, with one for each page. Places are in the line's own units.
import ./geometry { Area, Point }
import ./sheet { is_on_sheet, units_per_pixel }

part proofs/grid

pub const most_across = 4

pub type PagesAcross = Int where 1 <= it <= most_across

// There are as many pages down as across. They're numbered from 1, row by row.
pub data Grid { across: PagesAcross }

pub fn Grid.page_count(self) -> Int { @across * @across }

pub fn Grid.has_page(self, page: Int) -> Bool { 1 <= page <= @page_count() }

pub fn Grid.part_width(self) -> Size {
  claim result * @across == sheet.width * units_per_pixel

  sheet.width * units_per_pixel / @across
}

pub fn Grid.part_height(self) -> Size {
  claim result * @across == sheet.height * units_per_pixel

  sheet.height * units_per_pixel / @across
}

pub fn Grid.part(self, page: Int) -> Area {
  require @has_page(page)
  claim result.width() == @part_width() and result.height() == @part_height()
  claim every row in 0..@across {
    every column in 0..@across {
      if page == row * @across + column + 1 {
        result.left == column * @part_width() and result.top == row * @part_height()
      }
    }
  }

  (left, top) = ((page - 1) % @across * @part_width(), (page - 1) / @across * @part_height())
  Area { left, top, right: left + @part_width(), bottom: top + @part_height() }
}

expect Grid { across: 3 }.part(6)
  == Area { left: 640 * 16_381, top: 240 * 16_381, right: 960 * 16_381, bottom: 480 * 16_381 }

// Whether all of the leg from a to b is in a page's part. One that lies along the part's bottom or
// its right side belongs to the next page.
pub spec fn Grid.owns(self, page: Int, a: Point, b: Point) -> Bool {
  if not @has_page(page) { return false }
  part = @part(page)
  part.left <= min(a.x, b.x) < part.right
    and part.top <= min(a.y, b.y) < part.bottom
    and max(a.x, b.x) <= part.right
    and max(a.y, b.y) <= part.bottom
}

pub fn Grid.page_at(self, point: Point) -> Int {
  require is_on_sheet(point)
  claim every page: Int { (page == result) == @owns(page, point, point) }

  point.y / @part_height() * @across + point.x / @part_width() + 1
}

pub fn is_between(join: Int, a: Int, b: Int) -> Bool { min(a, b) < join < max(a, b) }

// Touching a join isn't crossing it.
pub spec fn Grid.crosses_no_join(self, a: Point, b: Point) -> Bool {
  @crosses_none_before(@across, a, b)
}

// The joins are numbered from 1, both across and down.
pub spec fn Grid.crosses_none_before(self, end: Int, a: Point, b: Point) -> Bool {
  every join in 1..end {
    not is_between(join * @part_width(), a.x, b.x)
      and not is_between(join * @part_height(), a.y, b.y)
  }
}

// A leg that crosses no join is on the page that has its top left corner.
pub fn Grid.page_of_leg(self, a: Point, b: Point) -> Int {
  proved require is_on_sheet(a) and is_on_sheet(b) and @crosses_no_join(a, b)
  claim @owns(result, a, b)

  corner = Point { x: min(a.x, b.x), y: min(a.y, b.y) }
  spec (column, row) = (corner.x / @part_width(), corner.y / @part_height())
  proof stops_at_join(self, a, b, column + 1)
  proof stops_at_join(self, a, b, row + 1)
  @page_at(corner)
}

// No bit of the sheet is on two pages.
pub proof fn has_one_owner(parts: Grid, a: Point, b: Point, page: Int, other: Int) {
  require parts.owns(page, a, b) and parts.owns(other, a, b)
  claim page == other
}

pub type Side = top | right | bottom | left

pub fn Side.is_level(self) -> Bool { self is :top | :bottom }

pub fn Grid.neighbor(self, page: Int, side: Side) -> Int? {
  require @has_page(page)
  claim every other: Int {
    (result == other) == (@has_page(other) and adjoins(@part(page), side, @part(other)))
  }

  (row, column) = ((page - 1) / @across, (page - 1) % @across)
  match side {
    :top if row > 0 => page - @across
    :right if column < @across - 1 => page + 1
    :bottom if row < @across - 1 => page + @across
    :left if column > 0 => page - 1
    else => none
  }
}

// Whether two parts of one size meet all along this side of the first.
spec fn adjoins(first: Area, side: Side, second: Area) -> Bool {
  match side {
    :top => second.left == first.left and second.bottom == first.top
    :right => second.top == first.top and second.left == first.right
    :bottom => second.left == first.left and second.top == first.bottom
    :left => second.top == first.top and second.right == first.left
  }
}
