// The sheet of paper, and how a point is pinned to it.
//
// If three points were in line, a route could be left touching itself with no way to untangle it.
// So each point has a tag of its own, which picks its place inside its pixel: the point with tag t
// is t units across and t² units down, wrapping round at the pixel's edge. A pixel is a prime
// number of units wide, and then, as Paul Erdős noticed, no three such points are ever in line.
// tags.stet says who gets which.
import json { Json }
import ./geometry { Point, turn }

part proofs/sheet

// These are in pixels.
pub const width = 960
pub const height = 720

// As "Picture only" the sheet is 240 by 180 mm, which fits both A4 and Letter.
pub const pixels_per_mm = 4
pub const units_per_pixel = 16_381

// The tube's center line keeps this many pixels from the edge, so that its walls aren't cut off.
pub const border = 5

pub type Across = Int where 0 <= it < width
pub type Down = Int where 0 <= it < height
pub type Tag = Int where 0 <= it < units_per_pixel

// One pixel of the sheet.
pub data Spot { x: Across, y: Down }
pub Spot is Json

// The pixel that's nearest to a position, which may be off the sheet.
pub fn Spot.nearest(x: F64, y: F64) -> Spot {
  Spot { x: x.round().to_int_clamped(0, width - 1), y: y.round().to_int_clamped(0, height - 1) }
}

pub fn pin(spot: Spot, tag: Tag) -> Point {
  claim is_pinned(result) and tag_of(result) == tag
  claim spot_of(result) == spot

  Point {
    x: spot.x * units_per_pixel + tag,
    y: spot.y * units_per_pixel + tag * tag % units_per_pixel,
  }
}

pub fn spot_of(point: Point) -> Spot {
  Spot {
    x: min(point.x / units_per_pixel, width - 1),
    y: min(point.y / units_per_pixel, height - 1),
  }
}

pub fn in_pixels(units: Int) -> F64 { F64(units) / F64(units_per_pixel) }

pub fn is_on_sheet(point: Point) -> Bool {
  point.x < width * units_per_pixel and point.y < height * units_per_pixel
}

pub spec fn is_clear_of_edge(point: Point) -> Bool {
  least = border * units_per_pixel
  min(point.x, width * units_per_pixel - point.x) >= least
    and min(point.y, height * units_per_pixel - point.y) >= least
}

pub fn moved_clear_of_edge(point: Point) -> Point {
  claim is_clear_of_edge(result) and if is_clear_of_edge(point) { result == point }

  Point {
    x: point.x.clamp(border * units_per_pixel, (width - border) * units_per_pixel),
    y: point.y.clamp(border * units_per_pixel, (height - border) * units_per_pixel),
  }
}

pub fn tag_of(point: Point) -> Tag { point.x % units_per_pixel }

pub spec fn is_pinned(point: Point) -> Bool {
  point.y % units_per_pixel == tag_of(point) * tag_of(point) % units_per_pixel
}

pub proof fn never_in_line(a: Point, b: Point, c: Point) {
  require is_pinned(a) and is_pinned(b) and is_pinned(c)
  require tag_of(a) != tag_of(b) and tag_of(a) != tag_of(c) and tag_of(b) != tag_of(c)
  claim turn(a, b, c) != 0

  (first, second, third) = (tag_of(b) - tag_of(a), tag_of(c) - tag_of(a), tag_of(c) - tag_of(b))
  turn_has_remainder_of_tags(a, b, c)
  product_has_remainder(first, second)
  product_has_remainder(third, first * second)
}
