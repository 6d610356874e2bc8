// Positions and directions on the sheet, in pixels, for work that needn't be exact.
import ./geometry { Point }
import ./sheet { in_pixels, units_per_pixel }

pub data Vector { x: F64, y: F64 }
pub Vector is vector

pub fn Vector.of(point: Point) -> Vector { Vector { x: in_pixels(point.x), y: in_pixels(point.y) } }

// The nearest point that's on the sheet.
pub fn Vector.to_point(self) -> Point {
  Point {
    x: (@x * F64(units_per_pixel)).to_int_clamped(0, sheet.width * units_per_pixel),
    y: (@y * F64(units_per_pixel)).to_int_clamped(0, sheet.height * units_per_pixel),
  }
}

pub fn Vector.dot(self, other: Vector) -> F64 { @x * other.x + @y * other.y }

pub fn Vector.length(self) -> F64 { @dot(self).sqrt() }

// The same direction with a length of 1. A vector with no length stays as it is.
pub fn Vector.unit(self) -> Vector {
  if @length() > 0.0 { self / @length() } else { self }
}
