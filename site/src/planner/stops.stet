// The planner's view of a point, and an index for finding the points near a place.
import ../geometry { Point }
import ../sheet { Tag }

const bucket_size = 16.0
const columns = 60
const rows = 45

// The position is in pixels. It's only used to compare lengths, so it needn't be exact.
pub data Stop { tag: Tag, x: F64, y: F64 }

pub fn Stop.of(point: Point) -> Stop {
  Stop { tag: sheet.tag_of(point), x: sheet.in_pixels(point.x), y: sheet.in_pixels(point.y) }
}

pub fn distance(a: Stop, b: Stop) -> F64 {
  ((a.x - b.x) * (a.x - b.x) + (a.y - b.y) * (a.y - b.y)).sqrt()
}

// How much longer the leg from a to b gets if it goes by way of `stop`.
pub fn detour(a: Stop, stop: Stop, b: Stop) -> F64 {
  distance(a, stop) + distance(stop, b) - distance(a, b)
}

pub type StopIndex { buckets: List<List<Stop>> }

pub fn StopIndex.of(stops: [Stop]) -> StopIndex {
  var index = StopIndex { buckets: List.filled(columns * rows, List<Stop>()) }
  for stop in stops { index.add(stop) }
  index
}

pub fn StopIndex.add(edit self, stop: Stop) {
  @buckets[row_of(stop.y) * columns + column_of(stop.x)].push(stop)
}

pub fn StopIndex.within(self, radius: F64, middle: Stop) -> List<Stop> {
  var found = List<Stop>()
  for row in row_of(middle.y - radius)..=row_of(middle.y + radius) {
    for column in column_of(middle.x - radius)..=column_of(middle.x + radius) {
      for stop in @buckets[row * columns + column] {
        if distance(stop, middle) <= radius { found.push(stop) }
      }
    }
  }

  found
}

// At least the five nearest stops, or all of them if there are fewer.
pub fn StopIndex.around(self, middle: Stop) -> List<Stop> {
  var radius = bucket_size
  loop {
    found = @within(radius, middle)
    if found.size >= 5 or radius > F64(sheet.width + sheet.height) { return found }
    radius *= 2.0
  }
}

fn column_of(x: F64) -> Int { (x / bucket_size).to_int_clamped(0, columns - 1) }

fn row_of(y: F64) -> Int { (y / bucket_size).to_int_clamped(0, rows - 1) }
