// Compares the proposals with a slow model, which tries every set of rings. The model is written
// from the rules in README.md, and shares no code with the search or the queue.
import random
import ./club { Club, Wish }
import ./graph
import ./ids { ItemId, MemberId }
import ./plan { Plan }
import ./queue
import ./random_clubs { club_with_a_past, random_club }

fn is_free(club: Club, id: ItemId) -> Bool {
  rings = club.rings.values().filter(ring => ring.circle.trades.any(trade => trade.gives == id))
  not club.item(id).is_withdrawn and rings.all(ring => ring.stage is :called_off(_, _))
}

// Returns the people who have a free item, in the order of their turns.
fn turns(club: Club) -> List<MemberId> {
  var waiting = List<(Bool, Int, MemberId)>()
  for member, _ in club.members {
    free = club.items.keys().filter(id => club.item(id).owner == member and is_free(club, id))
    var since = free.map(id => club.item(id).listing.offered_on.day_number()).min() else continue
    var is_busy = false
    for _, ring in club.rings {
      if ring.circle.trades.all(trade => trade.member != member) { continue }
      if ring.stage is :completed(day) { since = max(since, day.day_number()) }
      if ring.stage is :agreeing | :final { is_busy = true }
    }

    waiting.push((is_busy, since, member))
  }

  waiting.sorted_by(it => (it.0, it.1)).map(it => it.2)
}

fn would_take(club: Club, gives: ItemId, gets: ItemId) -> Bool {
  if not is_free(club, gives) or not is_free(club, gets) { return false }
  is_near = club.owner(gives).office == club.owner(gets).office
  club.wishes.has(Wish { gives, gets }) and (is_near or not club.item(gets).listing.is_bulky)
}

// Returns the rings that begin with `path`, and whose first item is their oldest record.
fn rings_after(club: Club, path: List<ItemId>) -> List<List<ItemId>> {
  last = path[path.size - 1]
  var rings = List<List<ItemId>>()
  if path.size >= 2 and would_take(club, last, path[0]) { rings.push(path) }
  for next, item in club.items {
    is_new = Int(next) > Int(path[0]) and path.all(id => club.item(id).owner != item.owner)
    if path.size < 4 and is_new and would_take(club, last, next) {
      rings.append(rings_after(club, path + [next]))
    }
  }

  rings
}

// Gives each person in the queue 2 for a direct swap, 1 for a longer ring and 0 for nothing.
fn scores(club: Club, people: [MemberId], rings: [List<ItemId>]) -> List<Int> {
  people.map(person => {
    theirs = rings.filter(ring => ring.any(id => club.item(id).owner == person))
    if theirs.any(ring => ring.size == 2) { 2 } else { min(theirs.size, 1) }
  })
}

// Lists compare by their first difference, so the best is the one that suits the front most.
fn best_scores(
  club: Club,
  people: [MemberId],
  chosen: List<List<ItemId>>,
  rest: [List<ItemId>],
) -> List<Int> {
  ring = rest.first() else return scores(club, people, chosen)
  fitting = rest[1..].filter(other => not other.any(id => ring.has(id)))
  with_it = best_scores(club, people, chosen + [ring], fitting)
  max(with_it, best_scores(club, people, chosen, rest[1..]))
}

fn every_ring(club: Club) -> List<List<ItemId>> {
  club.items.keys().flat_map(id => rings_after(club, [id]))
}

fn items_in(proposal: Plan) -> List<List<ItemId>> {
  proposal.circles.map(circle => circle.trades.map(trade => trade.gives))
}

fn expect_fairest(club: Club, proposal: Plan) {
  order = turns(club)
  expect queue.of(club).map(place => place.member) == order
  expect scores(club, order, items_in(proposal)) == best_scores(club, order, [], every_ring(club))
}

fn expect_no_room(club: Club, proposal: Plan) {
  proposed = items_in(proposal)
  expect every_ring(club).all(ring => proposed.any(other => other.any(id => ring.has(id))))
}

fn expect_best_proposals(club: Club) {
  proposal = plan.propose(club)
  expect proposal.is_best
  expect_fairest(club, proposal)
  expect_no_room(club, proposal)
}

test "no other set of rings would be fairer, and no ring could be added" (seed: u64) {
  var rng = random.new(seed)
  people = 2 + rng.below(10)
  items = people + rng.below(5)
  expect_best_proposals(random_club(seed, people, items, items * (2 + rng.below(3))))
}

test "the same holds after rings, swaps, withdrawals and moves" (seed: u64) {
  expect_best_proposals(club_with_a_past(seed))
}

// This keeps the test above from passing just because its clubs have nothing left to propose.
test "many clubs with a past have proposals, beside rings at each stage" {
  clubs = List.filled_by(200, seed => club_with_a_past(u64(seed)))
  for club in clubs { expect_best_proposals(club) }

  lively = clubs.filter(club => every_ring(club).size >= 2)
  stages = lively.flat_map(club => club.rings.values().map(ring => ring.stage))
  expect stages.count(stage => stage is :agreeing) >= 10
  expect stages.count(stage => stage is :final) >= 10
  expect stages.count(stage => stage is :completed(_)) >= 10
  expect stages.count(stage => stage is :called_off(_, _)) >= 10
  expect lively.count(club => club.members.any((_, member) => member.has_left)) >= 10
  expect lively.count(club => not club.turned_down.is_empty()) >= 10
}

test "however few steps the search has, it's fairest unless it says otherwise" (seed: u64) {
  club = club_with_a_past(seed)
  for steps in [0, 100, 300, 1000, 3000] {
    proposal = plan.propose(club, steps: steps)
    if proposal.is_best { expect_fairest(club, proposal) }
    expect_no_room(club, proposal)
  }
}

test "the map offers every ring that an item could go into, and no other" (seed: u64) {
  club = club_with_a_past(seed)
  rings = every_ring(club)
  for id, _ in club.items {
    expected = rings.filter_map(ring => ring.find(id).map(at => ring[at..] + ring[..at]))
    offered = graph.circles_with(club, id, 1000).map(circle => circle.trades.map(it => it.gives))
    expect offered.size == expected.size and expected.all(ring => offered.has(ring))
  }
}

test "a club too tangled to search in full says so, and still serves its longest wait" {
  club = random_club(1, 41, 41, 3000)
  proposal = plan.propose(club)
  expect not proposal.is_best and proposal.serves(queue.of(club)[0].member)
  expect proposal.circles.sum(circle => circle.size()) >= 40
}
