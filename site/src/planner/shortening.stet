// Shortens a route by small changes, until none is left to make. A short route is what makes the
// tube pack neatly, without spikes or near misses.
import ../sheet { Tag }
import ../tags
import ./stops { Stop, StopIndex, distance }

// Smaller savings are ignored, so that rounding can't send the search round in circles.
const least_saving = 0.001
const longest_run = 3

// The positions of some stops that follow one another.
data Run { first: Int, last: Int }

// Leg number i goes from stop i to stop i + 1. `positions` goes by tag.
type Tour {
  stops: List<Stop>,
  positions: List<Int>,
  unsettled: List<Tag>,
  is_unsettled: List<Bool>,
}

// Only the legs at the `unsettled` stops are tried at first, and then those that a change disturbs.
// The ends stay where they are.
pub fn shorten(take route: List<Stop>, unsettled: [Stop], index: StopIndex) -> List<Stop> {
  var tour = Tour.of(route)
  for stop in unsettled { tour.unsettle(tour.positions[stop.tag]) }
  while tour.unsettled.pop() is some(tag) {
    tour.is_unsettled[tag] = false
    position = tour.positions[tag]
    if not tour.improve(position - 1, index) { _ = tour.improve(position, index) }
  }

  tour.stops
}

fn Tour.of(take route: List<Stop>) -> Tour {
  var positions = List.filled(tags.count, 0)
  for position, stop in route { positions[stop.tag] = position }
  Tour { stops: route, positions, unsettled: [], is_unsettled: List.filled(tags.count, false) }
}

fn Tour.unsettle(edit self, position: Int) {
  tag = @stops[position].tag
  if not @is_unsettled[tag] { @unsettled.push(tag) }
  @is_unsettled[tag] = true
}

fn Tour.has_leg(self, leg: Int) -> Bool { 0 <= leg < @stops.size - 1 }

fn Tour.gap(self, from: Int, to: Int) -> F64 { distance(@stops[from], @stops[to]) }

// Looks for a change that does away with this leg. Returns true if it made one.
fn Tour.improve(edit self, leg: Int, index: StopIndex) -> Bool {
  if not @has_leg(leg) { return false }
  (from, to) = (@stops[leg], @stops[leg + 1])
  reach = distance(from, to) + 4.0
  for neighbor in index.within(reach, from) + index.within(reach, to) {
    position = @positions[neighbor.tag]
    if position == leg or position == leg + 1 { continue }
    if @try_exchange(leg, position) or @try_exchange(leg, position - 1) { return true }
    if @try_runs_at(position, leg) { return true }
  }

  false
}

// Joins the starts of two legs, and their ends, if that's shorter. This is known as 2-opt.
fn Tour.try_exchange(edit self, leg: Int, other: Int) -> Bool {
  if not @has_leg(other) or (leg - other).abs() < 2 { return false }
  removed = @gap(leg, leg + 1) + @gap(other, other + 1)
  if removed - @gap(leg, other) - @gap(leg + 1, other + 1) < least_saving { return false }
  @reverse(min(leg, other) + 1, max(leg, other))
  true
}

fn Tour.try_runs_at(edit self, position: Int, leg: Int) -> Bool {
  for extra in 0..longest_run {
    if @try_move(Run { first: position, last: position + extra }, leg) { return true }
    if extra > 0 and @try_move(Run { first: position - extra, last: position }, leg) { return true }
  }

  false
}

// Moves a run into a leg, either way round, if that's shorter. This is known as Or-opt.
fn Tour.try_move(edit self, run: Run, leg: Int) -> Bool {
  (first, last) = (run.first, run.last)
  if not @has_leg(first - 1) or not @has_leg(last) or first - 1 <= leg <= last { return false }
  freed = @gap(first - 1, first) + @gap(last, last + 1) - @gap(first - 1, last + 1)
  forward = @gap(leg, first) + @gap(last, leg + 1)
  backward = @gap(leg, last) + @gap(first, leg + 1)
  if freed + @gap(leg, leg + 1) - min(forward, backward) < least_saving { return false }

  // Reversing the run together with the stops between it and the leg carries it there, backward.
  // A second reversal puts those other stops right again.
  size = last - first + 1
  if forward < backward { @reverse(first, last) }
  if leg > last {
    @reverse(first, leg)
    @reverse(first, leg - size)
  } else {
    @reverse(leg + 1, last)
    @reverse(leg + 1 + size, last)
  }

  true
}

fn Tour.reverse(edit self, first: Int, last: Int) {
  @stops[first..last + 1].reverse()
  for position in first..=last { @positions[@stops[position].tag] = position }
  for position in [first - 1, first, last, last + 1] { @unsettle(position) }
}
