// The room that an end needs. The tube has width, so an end that's too near another stretch opens
// into its side, even though their center lines never meet.
import ./geometry { Point }

// Distances are in the line's own units.
pub const widest = 1 << 20

pub type Width = Int where 0 < it <= widest

// A point that's within two widths of the tube from an end is beside it.
pub fn is_beside(point: Point, end: Point, width: Width) -> Bool { is_within(point, end, 2 * width) }

fn is_within(point: Point, end: Point, reach: geometry.Coordinate) -> Bool {
  (across, down) = (point.x - end.x, point.y - end.y)
  across * across + down * down <= reach * reach
}
