// The set of rings that the page proposes.
import ./circle { Circle, max_people }
import ./club { Club, is_second }
import ./graph { Graph }
import ./ids { ItemId, MemberId }
import ./packing { Candidate }
import ./queue { Place }
import ./sweep

// These keep the page quick when nearly everyone wants nearly everything.
const max_rings_per_item = 300
const max_steps = 8_000_000

pub data Plan {
  circles: List<Circle>,  // The ring of the person who has waited longest comes first.
  is_best: Bool,          // This is false if there were too many combinations to compare them all.
}

pub fn Plan.serves(self, member: MemberId) -> Bool {
  @circles.any(circle => circle.has_member(member))
}

pub fn Plan.circle_with(self, item: ItemId) -> read Circle? {
  @circles.first_where(circle => circle.has_item(item))
}

pub fn propose(club: Club, steps: Int = max_steps) -> Plan {
  claim every circle in result.circles { club.can_start(circle) }
  claim are_apart(result.circles)
  claim are_one_at_a_time(club, result.circles)

  // No ring could be added, so something is proposed whenever a ring is possible.
  claim every circle: Circle {
    not club.can_start(circle) or any proposed in result.circles { club.clash(circle, proposed) }
  }

  (preferred, is_best) = search(club, steps)
  var plan = Plan { circles: keep_compatible(club, preferred), is_best }
  var shortest: Size = 2
  loop {
    invariant 2 <= shortest <= max_people and sweep.none_shorter(club, plan.circles, shortest)

    // This only finds a ring if there were too many for the search to list.
    missed = sweep.find_missed(club, plan.circles, shortest: shortest) else return plan
    shortest = missed.size()
    plan.circles.push(missed)
    plan.is_best = false
  }
}

spec fn are_apart(circles: [Circle]) -> Bool {
  every i in 0..circles.size {
    every j in 0..i {
      every a in circles[i].trades {
        every b in circles[j].trades { a.gives != b.gives }
      }
    }
  }
}

// No two of these bring someone a kind of item for which they have an open request.
spec fn are_one_at_a_time(club: Club, circles: [Circle]) -> Bool {
  every i in 0..circles.size {
    every j in 0..i {
      every a in circles[i].trades {
        every b in circles[j].trades { not is_second(club, a, b) }
      }
    }
  }
}

// The search is only tested, so this proved step has the last word on what's proposed.
fn keep_compatible(club: Club, preferred: [Circle]) -> List<Circle> {
  claim every circle in result { club.can_start(circle) }
  claim are_apart(result)
  claim are_one_at_a_time(club, result)

  // A ring is only dropped if it can't be started, or it clashes with an earlier one.
  claim every circle in preferred {
    not club.can_start(circle) or any kept in result { club.clash(circle, kept) }
  }

  var kept = List<Circle>()
  for circle in preferred {
    if not kept.any(other => club.clash(circle, other)) and club.can_start(circle) {
      kept.push(circle)
    }
  }

  kept
}

fn search(club: Club, steps: Int) -> (List<Circle>, Bool) {
  places = queue.of(club)
  graph = Graph(club, places, club.free_items(), club.requests_in_hand([]))
  (candidates, found_all) = find_candidates(club, graph)

  steps_each = steps / max(1, places.size)
  packed = packing.pack(candidates, places.size, graph.nodes.size + club.requests.size, steps_each)
  chosen = with_leftovers(packed.chosen.map(index => candidates[index]), candidates)
  paths = chosen.map(it => it.needs[..it.people.size])
  circles = paths.sorted_by(path => path[0]).map(path => graph.circle(club, path))
  (circles, found_all and packed.is_best)
}

// Returns the possible rings, and whether that's all of them. Shorter rings come first, and then
// those that send fewer items between offices.
fn find_candidates(club: Club, graph: Graph) -> (List<Candidate>, Bool) {
  var paths = List<List<Size>>(), found_all = true
  for start in 0..graph.nodes.size {
    loops = graph.loops_from(start, start, max_rings_per_item)
    if loops.size == max_rings_per_item { found_all = false }
    paths.append(loops)
  }

  offices = graph.nodes.map(node => club.owner(node.item).office)
  paths.sort_by(path => (path.size, count_changes(path.map(node => Int(offices[node])))))
  candidates = paths.map(path => {
    Candidate {
      needs: needs_of(club, graph, path),
      people: path.map(node => graph.nodes[node].person),
    }
  })

  (candidates, found_all)
}

// A ring needs its nodes, and then the requests that it would meet, which are numbered after them.
fn needs_of(club: Club, graph: Graph, path: [Size]) -> List<Size> {
  var needs: List<Size> = path
  for i, node in path {
    (gives, gets) = (graph.nodes[node].item, graph.nodes[path[(i + 1) % path.size]].item)
    request = club.request_served(club.item(gives).owner, gets) else continue
    position = club.requests.position(request) else panic("this request is open")
    needs.push(graph.nodes.size + position)
  }

  needs
}

// Counts the neighbors that differ, going all the way round.
fn count_changes(around: [Int]) -> Int {
  var changes = 0
  for i, each in around {
    if each != around[(i + 1) % around.size] { changes += 1 }
  }

  changes
}

// Once everyone has had a turn, their other items go into any rings that still fit.
fn with_leftovers(take chosen: List<Candidate>, candidates: [Candidate]) -> List<Candidate> {
  var taken = Set.of(chosen.flat_map(candidate => candidate.needs))
  for candidate in candidates {
    if candidate.needs.any(need => taken.has(need)) { continue }
    taken.extend(candidate.needs)
    chosen.push(candidate)
  }

  chosen
}
