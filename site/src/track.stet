// The tube as something to travel along. Distances are from the mouth, in the line's own units.
import ./geometry { Coordinate, Point, part_way }

// No two points are farther apart than this.
const longest_leg = 1 << 25

// `distances` has the distance of each of the line's points.
pub type Track { pub readonly line: List<Point>, pub readonly distances: List<Size> }
  claim @line.size == @distances.size >= 2 and @distances[0] == 0
  claim every i in 1..@line.size {
    is_length(@distances[i] - @distances[i - 1], @line[i - 1], @line[i])
  }
  claim every later in 0..@line.size {
    every earlier in 0..later { @distances[earlier] <= @distances[later] }
  }

// Whether this is how far it is from a to b, rounded down to a unit.
spec fn is_length(length: Int, a: Point, b: Point) -> Bool {
  squared = (b.x - a.x) * (b.x - a.x) + (b.y - a.y) * (b.y - a.y)
  0 <= length <= longest_leg and length * length <= squared < (length + 1) * (length + 1)
}

pub fn Track.new(line: [Point]) -> Track {
  require line.size >= 2
  claim result.line == line

  var distances: List<Size> = [0]
  for i in 1..line.size {
    invariant distances.size == i and every j in 1..i {
      is_length(distances[j] - distances[j - 1], line[j - 1], line[j])
    }

    distances.push(distances[i - 1] + leg_length(line[i - 1], line[i]))
  }

  Track { line, distances }
}

fn leg_length(a: Point, b: Point) -> Size {
  claim is_length(result, a, b)

  squared_distance(a, b).isqrt()
}

fn squared_distance(a: Point, b: Point) -> Size {
  (across, down) = ((b.x - a.x).abs(), (b.y - a.y).abs())
  across * across + down * down
}

pub fn Track.length(self) -> Size { @distances[@distances.size - 1] }

// How many of the line's points are at this distance or before it.
pub fn Track.points_passed(self, distance: Int) -> Int {
  claim every i in 0..@line.size { (i < result) == (@distances[i] <= distance) }

  @distances.partition_point(other => other <= distance)
}

// A distance beyond either end gives that end.
pub fn Track.place_at(self, distance: Int) -> Point {
  claim never panics
  claim if distance <= 0 { result == @line[0] }
  claim if distance >= @length() > 0 { result == @line[@line.size - 1] }

  // In between it's on the line, as far along as it should be.
  claim every i in 1..@line.size {
    (start, end) = (@distances[i - 1], @distances[i])
    if 0 < distance and start <= distance < end {
      is_part_way(result.x, @line[i - 1].x, @line[i].x, distance - start, end - start)
        and is_part_way(result.y, @line[i - 1].y, @line[i].y, distance - start, end - start)
    }
  }

  if distance <= 0 { return @line[0] }
  next = @points_passed(distance)
  if next == @line.size { return @line[next - 1] }
  (from, to, start) = (@line[next - 1], @line[next], @distances[next - 1])
  (part, whole) = (distance - start, @distances[next] - start)
  Point { x: between(from.x, to.x, part, whole), y: between(from.y, to.y, part, whole) }
}

// Whether a coordinate is `part / whole` of the way from one to another, to within a unit.
spec fn is_part_way(found: Int, from: Int, to: Int, part: Int, whole: Int) -> Bool {
  (found * whole - part_way(from, to, part, whole)).abs() < whole
}

fn between(from: Coordinate, to: Coordinate, part: Int, whole: Int) -> Coordinate {
  require 0 <= part < whole <= longest_leg
  claim is_part_way(result, from, to, part, whole)

  from + (to - from) * part / whole
}

// Whether a walk along either track goes through the same places, until it has gone this far.
pub spec fn Track.is_same_before(self, other: Track, distance: Int) -> Bool {
  every walked in 0..distance { @place_at(walked) == other.place_at(walked) }
}

// How far two tracks run together from their starts, before they part or one of them ends.
pub fn Track.length_shared_with(self, other: Track) -> Size {
  claim result <= @length() and @is_same_before(other, result)

  // It counts every point that they begin with.
  claim every count in 1..=min(@line.size, other.line.size) {
    if @line[..count] == other.line[..count] { result >= @distances[count - 1] }
  }

  var shared = 0
  while shared < min(@line.size, other.line.size) and @line[shared] == other.line[shared] {
    invariant every i in 0..shared {
      @line[i] == other.line[i] and @distances[i] == other.distances[i]
    }

    shared += 1
  }

  if shared == 0 { 0 } else { @distances[shared - 1] }
}
