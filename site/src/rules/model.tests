// Compares the proposals with a slow model, which tries every set of rings. The model is written
// from the rules in README.md, and shares no code with the search.
import random
import ./club { Club, Listing, Wish }
import ./helpers { listing, today }
import ./ids { ItemId, MemberId }
import ./plan
import ./queue

// Makes a club in two offices, where some people have several items and some items are bulky.
pub fn random_club(seed: u64, people: Size, items: Size, wishes: Size) -> Club {
  var rng = random.new(seed), club = Club()
  offices = ["Leeds", "York"].map(name => club.add_office(name))
  members = List.filled_by(people, n => club.add_member("Member {n}", offices[rng.below(2)]))
  ids = List.filled_by(items, n => {
    owner = members[if n < people { n } else { rng.below(people) }]
    details = Listing { ..listing("Item {n}", days: rng.below(30)), is_bulky: rng.below(8) == 0 }
    club.add_item(owner, details, today)
  })

  for _ in 0..wishes {
    (gives, gets) = (ids[rng.below(items)], ids[rng.below(items)])
    if club.item(gives).owner != club.item(gets).owner { club.add_wish(Wish { gives, gets }) }
  }

  club
}

fn would_take(club: Club, gives: ItemId, gets: ItemId) -> Bool {
  is_near = club.owner(gives).office == club.owner(gets).office
  club.wishes.has(Wish { gives, gets }) and (is_near or not club.item(gets).listing.is_bulky)
}

// Returns the rings that begin with `path`, and whose first item is their oldest record.
fn rings_after(club: Club, path: List<ItemId>) -> List<List<ItemId>> {
  last = path[path.size - 1]
  var rings = List<List<ItemId>>()
  if path.size >= 2 and would_take(club, last, path[0]) { rings.push(path) }
  for next, item in club.items {
    is_new = Int(next) > Int(path[0]) and path.all(id => club.item(id).owner != item.owner)
    if path.size < 4 and is_new and would_take(club, last, next) {
      rings.append(rings_after(club, path + [next]))
    }
  }

  rings
}

// Gives each person in the queue 2 for a direct swap, 1 for a longer ring and 0 for nothing.
fn scores(club: Club, people: [MemberId], rings: [List<ItemId>]) -> List<Int> {
  people.map(person => {
    theirs = rings.filter(ring => ring.any(id => club.item(id).owner == person))
    if theirs.any(ring => ring.size == 2) { 2 } else { min(theirs.size, 1) }
  })
}

// Lists compare by their first difference, so the best is the one that suits the front most.
fn best_scores(
  club: Club,
  people: [MemberId],
  chosen: List<List<ItemId>>,
  rest: [List<ItemId>],
) -> List<Int> {
  ring = rest.first() else return scores(club, people, chosen)
  fitting = rest[1..].filter(other => not other.any(id => ring.has(id)))
  with_it = best_scores(club, people, chosen + [ring], fitting)
  max(with_it, best_scores(club, people, chosen, rest[1..]))
}

test "no other set of rings would be fairer, and no ring could be added" (seed: u64) {
  var rng = random.new(seed)
  people = 2 + rng.below(10)
  items = people + rng.below(5)
  club = random_club(seed, people, items, items * (2 + rng.below(3)))
  every_ring = club.items.keys().flat_map(id => rings_after(club, [id]))
  order = queue.of(club).map(place => place.member)

  proposal = plan.propose(club)
  proposed = proposal.circles.map(circle => circle.trades.map(trade => trade.gives))
  expect proposal.is_best
  expect scores(club, order, proposed) == best_scores(club, order, [], every_ring)
  expect every_ring.all(ring => proposed.any(other => other.any(id => ring.has(id))))
}

test "a club too tangled to search in full says so, and still serves its longest wait" {
  club = random_club(1, 41, 41, 3000)
  proposal = plan.propose(club)
  expect not proposal.is_best and proposal.serves(queue.of(club)[0].member)
  expect proposal.circles.sum(circle => circle.size()) >= 40
}
