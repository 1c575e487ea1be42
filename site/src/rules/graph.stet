// The accepted trades among the free items, as a graph in which each loop is a possible ring.
import ./circle { Circle, max_people }
import ./club { Club, Request }
import ./ids { ItemId }
import ./queue { Place }

// A node is known by its position in the graph, and a person by their position in the queue.
pub data Node { item: ItemId, person: Size, wants: List<Size> = [], wanted_by: List<Size> = [] }

// The nodes are in the order of their owners in the queue.
pub type Graph { pub readonly nodes: List<Node> }

// Each item has to be free, so that its owner is in the queue. The graph leaves out the trades
// that would bring a second item for a request that's in hand.
pub fn Graph.new(club: Club, places: [Place], items: [ItemId], in_hand: Set<Request>) -> Graph {
  people = positions_of(places.map(place => place.member))
  var nodes = items.map(item => Node { item, person: people[club.item(item).owner] })
  nodes.sort_by(node => (node.person, club.item(node.item).listing.offered_on))

  positions = positions_of(nodes.map(node => node.item))
  for wish in club.accepted_trades() {
    from = positions.get(wish.gives) else continue
    to = positions.get(wish.gets) else continue
    if club.allows(wish, in_hand) {
      nodes[from].wants.push(to)
      nodes[to].wanted_by.push(from)
    }
  }

  Graph { nodes }
}

fn positions_of<K: Key + Copy>(keys: [K]) -> Map<K, Size> {
  var positions = Map<K, Size>()
  for position, each in keys { positions[each] = position }
  positions
}

// Returns up to `limit` loops that begin at `start`, shortest first. They skip the nodes before
// `lowest`, so a caller that passes each start as `lowest` too sees each loop once.
pub fn Graph.loops_from(self, start: Size, lowest: Size, limit: Size) -> List<List<Size>> {
  distances = @distances_to(@nodes[start].wanted_by, lowest)
  var loops = List<List<Size>>()
  for size in 2..=max_people {
    @visit_paths(start, size, distances, path => {
      if loops.size < limit { loops.push(path) }
      loops.size < limit
    })
  }

  loops
}

// Returns how many wishes it takes to get from each node to one of `ends`, without the nodes before
// `lowest`. It's `max_people` for a node that's too far off to be of use.
pub fn Graph.distances_to(self, ends: [Size], lowest: Size) -> List<Size> {
  var distances = List<Size>.filled(@nodes.size, max_people), reached: List<Size> = ends
  for distance in 0..max_people - 1 {
    var further = List<Size>()
    for node in reached {
      if node < lowest or distances[node] <= distance { continue }
      distances[node] = distance
      if distance < max_people - 2 { further.extend(@nodes[node].wanted_by) }
    }

    reached = further
  }

  distances
}

// Follows wishes from `start`, and visits each path that has `size` items with different owners,
// and that ends at a distance of 0. It stops when `visit` returns false.
pub fn Graph.visit_paths(
  self,
  start: Size,
  size: Size,
  distances: [Size],
  visit: fn([Size]) -> Bool,
) {
  var path: List<Size> = [start]
  _ = @extend(edit path, size, distances, visit)
}

fn Graph.extend(
  self,
  edit path: List<Size>,
  size: Size,
  distances: [Size],
  visit: fn([Size]) -> Bool,
) -> Bool {
  if path.size == size { return visit(path) }

  last = path[path.size - 1]
  for next in @nodes[last].wants {
    if path.size + distances[next] >= size { continue }
    if path.any(node => @nodes[node].person == @nodes[next].person) { continue }
    path.push(next)
    goes_on = @extend(edit path, size, distances, visit)
    _ = path.pop()
    if not goes_on { return false }
  }

  true
}

pub fn Graph.circle(self, club: Club, path: [Size]) -> Circle {
  items = path.map(node => @nodes[node].item)
  club.circle_through(items) else panic("a path has two to four items with different owners")
}

// Returns up to `limit` rings that could be started with this item, shortest first.
pub fn circles_with(club: Club, item: ItemId, limit: Size) -> List<Circle> {
  graph = Graph(club, queue.of(club), club.free_items(), club.requests_in_hand([]))
  start = graph.nodes.find_where(node => node.item == item) else return []
  graph.loops_from(start, 0, limit).map(path => graph.circle(club, path))
}
