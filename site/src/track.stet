// The tube as something to travel along. Distances are in pixels from the mouth.
import ./geometry { Point }
import ./vector { Vector }

// `distances` has the distance of each of the places.
pub type Track { places: List<Vector>, distances: List<F64> }

pub fn Track.new(line: [Point]) -> Track {
  require line.size >= 2

  places = line.map(Vector.of)
  var distances: List<F64> = [0.0]
  for i in 1..places.size {
    distances.push(distances[i - 1] + (places[i] - places[i - 1]).length())
  }

  Track { places, distances }
}

pub fn Track.length(self) -> F64 { @distances[@distances.size - 1] }

// How many of the line's points are at this distance or before it.
pub fn Track.points_passed(self, distance: F64) -> Int {
  @distances.partition_point(other => other <= distance)
}

// A distance beyond either end gives that end.
pub fn Track.place_at(self, distance: F64) -> Vector {
  next = @points_passed(distance)
  if next == 0 { return @places[0] }
  if next == @places.size { return @places[next - 1] }
  share = (distance - @distances[next - 1]) / (@distances[next] - @distances[next - 1])
  @places[next - 1].toward(@places[next], share)
}

// The distance of the line's nearest point to a place.
pub fn Track.distance_near(self, place: Vector) -> F64 {
  nearest = @places.find_min_by(other => (other - place).length()) else panic("a track has places")
  @distances[nearest]
}
