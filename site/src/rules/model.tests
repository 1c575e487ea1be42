// Compares the proposals with a slow model, which tries every set of rings. The model is written
// from the rules in README.md, and shares no code with the search or the queue.
import json
import random
import ./club { Club, Request, Wish }
import ./graph
import ./ids { ItemId, MemberId }
import ./plan { Plan }
import ./questions
import ./queue
import ./random_clubs { club_with_a_past, club_with_requests, random_club }

fn is_free(club: Club, id: ItemId) -> Bool {
  rings = club.rings.values().filter(ring => ring.circle.trades.any(trade => trade.gives == id))
  not club.item(id).is_withdrawn and rings.all(ring => ring.stage is :called_off(_, _))
}

// Returns the people who have a free item, in the order of their turns.
fn turns(club: Club) -> List<MemberId> {
  var waiting = List<(Bool, Int, MemberId)>()
  for member, _ in club.members {
    free = club.items.keys().filter(id => club.item(id).owner == member and is_free(club, id))
    var since = free.map(id => club.item(id).listing.offered_on.day_number()).min() else continue
    var is_busy = false
    for _, ring in club.rings {
      if ring.circle.trades.all(trade => trade.member != member) { continue }
      if ring.stage is :completed(day) { since = max(since, day.day_number()) }
      if ring.stage is :agreeing | :final { is_busy = true }
    }

    waiting.push((is_busy, since, member))
  }

  waiting.sorted_by(it => (it.0, it.1)).map(it => it.2)
}

fn open_request(club: Club, gives: ItemId, gets: ItemId) -> Request? {
  club.requests.keys().first_where(request => {
    request.member == club.item(gives).owner and club.item(gets).listing.kind == request.kind
  })
}

fn is_requested(club: Club, gives: ItemId, gets: ItemId) -> Bool {
  request = open_request(club, gives, gets) else return false
  withdrew = club.rings.any((_, ring) => {
    ring.stage is :called_off(_, :declined(member))
      and member == request.member
      and ring.circle.trades.any(trade => trade.member == member and trade.gets == gets)
  })

  club.requests[request].has(gives)
    and club.item(gets).owner != request.member
    and not club.turned_down.has(Wish { gives, gets })
    and not withdrew
}

// Returns the open requests for which a ring brings something.
fn requests_of(club: Club, ring: [ItemId]) -> List<Request> {
  List
    .filled_by(ring.size, i => i)
    .filter_map(i => open_request(club, ring[i], ring[(i + 1) % ring.size]))
}

fn fit_together(club: Club, a: [ItemId], b: [ItemId]) -> Bool {
  not a.any(id => b.has(id)) and not requests_of(club, a).any(it => requests_of(club, b).has(it))
}

fn active_rings(club: Club) -> List<List<ItemId>> {
  active = club.rings.values().filter(ring => ring.stage is :agreeing | :final)
  active.map(ring => ring.circle.trades.map(trade => trade.gives))
}

fn would_take(club: Club, gives: ItemId, gets: ItemId) -> Bool {
  if not is_free(club, gives) or not is_free(club, gets) { return false }
  is_near = club.owner(gives).office == club.owner(gets).office
  (club.wishes.has(Wish { gives, gets }) or is_requested(club, gives, gets))
    and (is_near or not club.item(gets).listing.is_bulky)
}

// Returns the rings that begin with `path`, and whose first item is their oldest record.
fn rings_after(club: Club, path: List<ItemId>) -> List<List<ItemId>> {
  last = path[path.size - 1]
  var rings = List<List<ItemId>>()
  if path.size >= 2 and would_take(club, last, path[0]) { rings.push(path) }
  for next, item in club.items {
    is_new = Int(next) > Int(path[0]) and path.all(id => club.item(id).owner != item.owner)
    if path.size < 4 and is_new and would_take(club, last, next) {
      rings.append(rings_after(club, path + [next]))
    }
  }

  rings
}

// Gives each person in the queue 2 for a direct swap, 1 for a longer ring and 0 for nothing.
fn scores(club: Club, people: [MemberId], rings: [List<ItemId>]) -> List<Int> {
  people.map(person => {
    theirs = rings.filter(ring => ring.any(id => club.item(id).owner == person))
    if theirs.any(ring => ring.size == 2) { 2 } else { min(theirs.size, 1) }
  })
}

// Lists compare by their first difference, so the best is the one that suits the front most.
fn best_scores(
  club: Club,
  people: [MemberId],
  chosen: List<List<ItemId>>,
  rest: [List<ItemId>],
) -> List<Int> {
  ring = rest.first() else return scores(club, people, chosen)
  fitting = rest[1..].filter(other => fit_together(club, ring, other))
  with_it = best_scores(club, people, chosen + [ring], fitting)
  max(with_it, best_scores(club, people, chosen, rest[1..]))
}

fn every_ring(club: Club) -> List<List<ItemId>> {
  rings = club.items.keys().flat_map(id => rings_after(club, [id]))
  rings.filter(ring => active_rings(club).all(other => fit_together(club, ring, other)))
}

fn items_in(proposal: Plan) -> List<List<ItemId>> {
  proposal.circles.map(circle => circle.trades.map(trade => trade.gives))
}

fn expect_fairest(club: Club, proposal: Plan) {
  order = turns(club)
  expect queue.of(club).map(place => place.member) == order
  expect scores(club, order, items_in(proposal)) == best_scores(club, order, [], every_ring(club))
}

fn expect_no_room(club: Club, proposal: Plan) {
  proposed = items_in(proposal)
  expect every_ring(club).all(ring => proposed.any(other => not fit_together(club, ring, other)))
}

fn expect_best_proposals(club: Club) {
  proposal = plan.propose(club)
  expect proposal.is_best
  expect_fairest(club, proposal)
  expect_no_room(club, proposal)
}

test "no other set of rings would be fairer, and no ring could be added" (seed: u64) {
  var rng = random.new(seed)
  people = 2 + rng.below(10)
  items = people + rng.below(5)
  expect_best_proposals(random_club(seed, people, items, items * (2 + rng.below(3))))
}

test "the same holds after rings, swaps, withdrawals and moves" (seed: u64) {
  expect_best_proposals(club_with_a_past(seed))
}

// This keeps the test above from passing just because its clubs have nothing left to propose.
test "many clubs with a past have proposals, beside rings at each stage" {
  clubs = List.filled_by(200, seed => club_with_a_past(u64(seed)))
  for club in clubs { expect_best_proposals(club) }

  lively = clubs.filter(club => every_ring(club).size >= 2)
  stages = lively.flat_map(club => club.rings.values().map(ring => ring.stage))
  expect stages.count(stage => stage is :agreeing) >= 10
  expect stages.count(stage => stage is :final) >= 10
  expect stages.count(stage => stage is :completed(_)) >= 10
  expect stages.count(stage => stage is :called_off(_, _)) >= 10
  expect lively.count(club => club.members.any((_, member) => member.has_left)) >= 10
  expect lively.count(club => not club.turned_down.is_empty()) >= 10
}

test "however few steps the search has, it's fairest unless it says otherwise" (seed: u64) {
  club = club_with_a_past(seed)
  for steps in [0, 100, 300, 1000, 3000] {
    proposal = plan.propose(club, steps: steps)
    if proposal.is_best { expect_fairest(club, proposal) }
    expect_no_room(club, proposal)
  }
}

test "the same holds with requests, within their limit of one at a time" (seed: u64) {
  club = club_with_requests(seed)
  expect_best_proposals(club)
  expect_no_room(club, plan.propose(club, steps: 0))

  proposed = items_in(plan.propose(club))
  for i, ring in proposed {
    expect (active_rings(club) + proposed[..i]).all(other => fit_together(club, ring, other))
  }
}

test "the same holds once two kinds have been merged" (seed: u64, pick: u8) {
  var club = club_with_requests(seed)
  kinds = club.kinds()
  club.rename_kind(
    kinds[pick % kinds.size],
    kinds[(Int(pick) + 1) % kinds.size],
  ) catch :kinds_in_rings {}
  expect json.try_decode<Club>(json.encode(club)) == club
  expect_best_proposals(club)
}

test "many clubs with requests have met some, withdrawn, and have rings that the limit bars" {
  clubs = List.filled_by(200, seed => club_with_requests(u64(seed)))
  for club in clubs { expect_best_proposals(club) }

  expect clubs.count(club => not club.met_requests.is_empty()) >= 10
  expect clubs.count(club => club.rings.any((_, it) => it.stage is :called_off(_, :declined(_))))
    >= 10
  expect clubs.count(club => {
    every_ring(club).size < club.items.keys().sum(id => rings_after(club, [id]).size)
  }) >= 10

  expect clubs.count(club => {
    used = items_in(plan.propose(club)).flat_map(ring => ring)
    every_ring(club).any(ring => not ring.any(id => used.has(id)))
  }) >= 10
}

test "no question is about a trade that's covered, or a ring that the limit bars" (seed: u64) {
  club = club_with_requests(seed)
  proposal = plan.propose(club)
  for question in questions.worth_asking(club, proposal, 9) {
    ring = question.circle.trades.map(trade => trade.gives)
    expect not is_requested(club, question.wish.gives, question.wish.gets)
    expect (active_rings(club) + items_in(proposal)).all(other => fit_together(club, ring, other))

    var answered = copy club
    answered.add_wish(question.wish)
    expect answered.can_start(question.circle)
  }
}

test "the map offers every ring that an item could go into, and no other" (seed: u64) {
  club = each(club_with_a_past(seed), club_with_requests(seed))
  rings = every_ring(club)
  for id, _ in club.items {
    expected = rings.filter_map(ring => ring.find(id).map(at => ring[at..] + ring[..at]))
    offered = graph.circles_with(club, id, 1000).map(circle => circle.trades.map(it => it.gives))
    expect offered.size == expected.size and expected.all(ring => offered.has(ring))
  }
}

test "a club too tangled to search in full says so, and still serves its longest wait" {
  club = random_club(1, 41, 41, 3000)
  proposal = plan.propose(club)
  expect not proposal.is_best and proposal.serves(queue.of(club)[0].member)
  expect proposal.circles.sum(circle => circle.size()) >= 40
}
