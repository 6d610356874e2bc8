// Small routes, made by hand. The mouth has the tag 0, the exit has 1, and the points go on from 2.
import ../geometry { Point }
import ../route { Route }
import ../sheet { Spot, pin, tag_of }

pub fn pinned(spots: [Spot]) -> List<Point> {
  List.filled_by(spots.size, i => pin(spots[i], sheet.Tag(i + 2)))
}

// The spots are visited in the order that they're given, unless that has to be untangled.
pub fn route_through(mouth: Spot, spots: [Spot], exit: Spot) -> Route {
  Route.through(pin(mouth, 0), pinned(spots), pin(exit, 1), point => tag_of(point))
}
