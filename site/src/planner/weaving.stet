// Weaves new stops into a route, each one where it makes the smallest detour.
import ../tags
import ./stops { Stop, StopIndex, detour }

// A route that's linked both ways, so that a stop can be put in anywhere. The lists go by tag.
type Chain { before: List<Stop?>, after: List<Stop?> }

// The route has to have both of its ends. The new stops are added to `index` too.
pub fn weave_in(route: [Stop], newcomers: [Stop], edit index: StopIndex) -> List<Stop> {
  var chain = Chain.of(route)
  for stop in in_creeping_order(newcomers) {
    (from, to) = chain.cheapest_leg(stop, index.around(stop))
    chain.link(from, stop)
    chain.link(stop, to)
    index.add(stop)
  }

  chain.list_from(route[0])
}

// Creeps from each stop to its neighbors. The route then grows along a thin shape, such as a tail,
// and doesn't leap over blank paper to the far end of it.
fn in_creeping_order(newcomers: [Stop]) -> List<Stop> {
  index = StopIndex.of(newcomers)
  var order = List<Stop>()
  var frontier = Heap<Stop>()
  var is_reached = List.filled(tags.count, false)
  for seed in newcomers {
    if not replace(edit is_reached[seed.tag], true) { frontier.push(seed, comes_first) }
    while frontier.pop(comes_first) is some(stop) {
      order.push(stop)
      for neighbor in index.around(stop) {
        if not replace(edit is_reached[neighbor.tag], true) { frontier.push(neighbor, comes_first) }
      }
    }
  }

  order
}

fn comes_first(a: Stop, b: Stop) -> Bool { a.tag < b.tag }

fn Chain.of(route: [Stop]) -> Chain {
  unlinked: List<Stop?> = List.filled(tags.count, none)
  var chain = Chain { before: unlinked, after: unlinked }
  for i in 1..route.size { chain.link(route[i - 1], route[i]) }
  chain
}

fn Chain.link(edit self, from: Stop, to: Stop) {
  @after[from.tag] = to
  @before[to.tag] = from
}

fn Chain.cheapest_leg(self, stop: Stop, neighbors: [Stop]) -> (Stop, Stop) {
  var legs = List<(Stop, Stop)>()
  for neighbor in neighbors {
    if @before[neighbor.tag] is some(from) { legs.push((from, neighbor)) }
    if @after[neighbor.tag] is some(to) { legs.push((neighbor, to)) }
  }

  legs.min_by(((from, to)) => detour(from, stop, to)) else panic("a route has at least one leg")
}

fn Chain.list_from(self, first: Stop) -> List<Stop> {
  var route: List<Stop> = [first]
  while @after[route[route.size - 1].tag] is some(next) { route.push(next) }
  route
}
