// The set of rings that the page proposes.
import ./circle { Circle }
import ./club { Club }
import ./graph { Graph }
import ./ids { ItemId, MemberId }
import ./packing { Candidate }
import ./queue { Place }
import ./sweep

// These keep the page quick when nearly everyone wants nearly everything.
const max_rings_per_item = 300
const max_steps = 8_000_000

pub data Plan {
  circles: List<Circle>,  // The ring of the person who has waited longest comes first.
  is_best: Bool,          // This is false if there were too many combinations to compare them all.
}

pub fn Plan.serves(self, member: MemberId) -> Bool {
  @circles.any(circle => circle.has_member(member))
}

pub fn Plan.circle_with(self, item: ItemId) -> read Circle? {
  @circles.first_where(circle => circle.has_item(item))
}

pub fn propose(club: Club, steps: Int = max_steps) -> Plan {
  claim every circle in result.circles { club.can_start(circle) }
  claim are_apart(result.circles)

  // No ring could be added, so something is proposed whenever a ring is possible.
  claim every circle: Circle {
    not club.can_start(circle) or any proposed in result.circles { circle.overlaps(proposed) }
  }

  (preferred, is_best) = search(club, steps)
  var plan = Plan { circles: keep_compatible(club, preferred), is_best }
  loop {
    // This only finds a ring if there were too many for the search to list.
    missed = sweep.find_missed(club, plan.circles) else return plan
    plan.circles.push(missed)
    plan.is_best = false
  }
}

spec fn are_apart(circles: [Circle]) -> Bool {
  every i in 0..circles.size {
    every j in 0..i {
      every a in circles[i].trades {
        every b in circles[j].trades { a.gives != b.gives }
      }
    }
  }
}

// The search is only tested, so this proved step has the last word on what's proposed.
fn keep_compatible(club: Club, preferred: [Circle]) -> List<Circle> {
  claim every circle in result { club.can_start(circle) }
  claim are_apart(result)

  // A ring is only dropped if it can't be started, or an earlier one has one of its items.
  claim every circle in preferred {
    not club.can_start(circle) or any kept in result { circle.overlaps(kept) }
  }

  var kept = List<Circle>()
  for circle in preferred {
    if not kept.any(other => circle.overlaps(other)) and club.can_start(circle) {
      kept.push(circle)
    }
  }

  kept
}

fn search(club: Club, steps: Int) -> (List<Circle>, Bool) {
  places = queue.of(club)
  graph = Graph(club, places, club.free_items())
  (candidates, found_all) = find_candidates(club, graph)

  steps_each = steps / max(1, places.size)
  packed = packing.pack(candidates, places.size, graph.nodes.size, steps_each)
  chosen = with_leftovers(packed.chosen.map(index => candidates[index]), candidates)
  circles = chosen.sorted_by(it => it.items[0]).map(it => graph.circle(club, it.items))
  (circles, found_all and packed.is_best)
}

// Returns the possible rings, and whether that's all of them. Shorter rings come first, and then
// those that send fewer items between offices.
fn find_candidates(club: Club, graph: Graph) -> (List<Candidate>, Bool) {
  var paths = List<List<Size>>(), found_all = true
  for start in 0..graph.nodes.size {
    loops = graph.loops_from(start, start, max_rings_per_item)
    if loops.size == max_rings_per_item { found_all = false }
    paths.append(loops)
  }

  offices = graph.nodes.map(node => club.owner(node.item).office)
  paths.sort_by(path => (path.size, count_changes(path.map(node => Int(offices[node])))))
  candidates = paths.map(path => {
    Candidate { items: path, people: path.map(node => graph.nodes[node].person) }
  })

  (candidates, found_all)
}

// Counts the neighbors that differ, going all the way round.
fn count_changes(around: [Int]) -> Int {
  var changes = 0
  for i, each in around {
    if each != around[(i + 1) % around.size] { changes += 1 }
  }

  changes
}

// Once everyone has had a turn, their other items go into any rings that still fit.
fn with_leftovers(take chosen: List<Candidate>, candidates: [Candidate]) -> List<Candidate> {
  var taken = Set.of(chosen.flat_map(candidate => candidate.items))
  for candidate in candidates {
    if candidate.items.any(item => taken.has(item)) { continue }
    taken.extend(candidate.items)
    chosen.push(candidate)
  }

  chosen
}
