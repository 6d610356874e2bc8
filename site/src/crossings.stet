// Finds where a line runs into itself. A line is a list of points, and its leg number i goes from
// point i to point i + 1.
import ./geometry { Point, doubles_back, is_shared, legs_meet }

const few_legs = 10
const most_splits = 24

pub data Clash { earlier: Size, later: Size }

// Legs that follow one another share a point, so they only clash if one runs back over the other. A
// leg with no length clashes with itself.
pub fn legs_clash(line: [Point], earlier: Size, later: Size) -> Bool {
  if not earlier <= later < line.size - 1 { return false }
  if later == earlier { return line[earlier] == line[earlier + 1] }
  if later == earlier + 1 {
    return doubles_back(line[earlier], line[later], line[later + 1])
  }

  legs_meet(line[earlier], line[earlier + 1], line[later], line[later + 1])
}

// A simple line never crosses or touches itself.
pub spec fn is_simple(line: [Point]) -> Bool {
  every later in 0..line.size - 1 {
    every earlier in 0..=later { not legs_clash(line, earlier, later) }
  }
}

// This ties `is_simple` to what it means: a walk along the line is never in the same place twice.
// Take one place `first / whole` of the way along a leg, and another `second / whole` of the way
// along that leg or a later one. If they're the same, the walk has got no farther between them.
pub proof fn never_comes_back(
  line: [Point],
  earlier: Size,
  later: Size,
  first: Int,
  second: Int,
  whole: Int,
) {
  require is_simple(line) and earlier <= later < line.size - 1

  spec (a, b, c, d) = (line[earlier], line[earlier + 1], line[later], line[later + 1])

  require is_shared(a, b, c, d, first, second, whole)

  claim earlier * whole + first == later * whole + second

  if later == earlier {
    geometry.leg_never_comes_back(a, b, first, second, whole)
  } else if later == earlier + 1 {
    geometry.doubling_back_is_noticed(a, b, d, first, second, whole)
  } else {
    geometry.shared_point_is_noticed(a, b, c, d, first, second, whole)
  }
}

spec fn are_real(line: [Point], clashes: [Clash]) -> Bool {
  every clash in clashes { legs_clash(line, clash.earlier, clash.later) }
}

// A clash may be listed more than once. A jumbled line has millions, so ask for just one of those.
pub fn find_clashes(line: [Point], is_one_enough: Bool = false) -> List<Clash> {
  claim result.is_empty() == is_simple(line)
  claim are_real(line, result)
  claim terminates

  var legs = List<Size>()
  for leg in 0..line.size - 1 {
    invariant legs.size == leg and every i in 0..leg { legs[i] == i }

    legs.push(leg)
  }

  search(line, legs, most_splits, is_one_enough)
}

spec fn none_clash(line: [Point], legs: [Size]) -> Bool {
  every earlier in legs {
    every later in legs { not legs_clash(line, earlier, later) }
  }
}

// Cuts the sheet in two, across and down by turns, and searches each half. A leg that spans the cut
// goes in both halves, so two legs that meet are always together in one.
fn search(line: [Point], legs: [Size], splits_left: Size, is_one_enough: Bool) -> List<Clash> {
  proved require every leg in legs { leg < line.size - 1 }
  claim if result.is_empty() { none_clash(line, legs) }
  claim are_real(line, result)
  claim terminates
  decreases splits_left

  if legs.size <= few_legs or splits_left == 0 { return compare_all(line, legs, is_one_enough) }
  is_across = splits_left % 2 == 0
  cut = middle_of(line, legs, is_across)
  low = legs.filter(leg => min(along(line[leg], is_across), along(line[leg + 1], is_across)) <= cut)
  high = legs.filter(leg => max(along(line[leg], is_across), along(line[leg + 1], is_across)) > cut)

  // If most of the legs span the cut, splitting would only multiply the work.
  if low.size + high.size > legs.size + legs.size / 2 {
    return compare_all(line, legs, is_one_enough)
  }

  clashes = search(line, low, splits_left - 1, is_one_enough)
  if is_one_enough and not clashes.is_empty() { return clashes }
  clashes + search(line, high, splits_left - 1, is_one_enough)
}

fn along(point: Point, is_across: Bool) -> geometry.Coordinate {
  if is_across { point.x } else { point.y }
}

fn middle_of(line: [Point], legs: [Size], is_across: Bool) -> Int {
  legs.sum(leg => Int(along(line[leg], is_across))) / legs.size
}

fn compare_all(line: [Point], legs: [Size], is_one_enough: Bool) -> List<Clash> {
  claim if result.is_empty() { none_clash(line, legs) }
  claim are_real(line, result)

  var clashes = List<Clash>()
  for earlier in legs {
    for later in legs {
      if legs_clash(line, earlier, later) { clashes.push(Clash { earlier, later }) }
    }

    if is_one_enough and not clashes.is_empty() { break }
  }

  clashes
}
