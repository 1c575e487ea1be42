// A plain search for any ring that the proposals have left room for. It knows nothing of fairness,
// but unlike the main search, it's proved to miss nothing.
import ./circle { Circle, max_people }
import ./club { Club, Wish, wish_for }
import ./ids { ItemId }

// What would be accepted for each item.
type Wants = Map<ItemId, List<ItemId>>

// Returns a ring that can be started beside these, if there is one. Shorter rings are tried first.
pub fn find_missed(club: Club, chosen: [Circle]) -> Circle? {
  claim if result is some(circle) { fits(club, chosen, circle) }
  claim if result is none {
    every circle: Circle { not fits(club, chosen, circle) }
  }

  wants = spare_wants(club, chosen)
  for size in 2..max_people + 1 {
    invariant every circle: Circle { circle.trades.size >= size or not fits(club, chosen, circle) }

    if find_of_size(club, chosen, wants, size) is some(circle) { return circle }
  }

  none
}

pub fn fits(club: Club, chosen: [Circle], circle: Circle) -> Bool {
  not chosen.any(other => club.clash(circle, other)) and club.can_start(circle)
}

spec fn lists(wants: Wants, gives: ItemId, gets: ItemId) -> Bool {
  wants.get(gives) is some(wanted) and wanted.has(gets)
}

spec fn lists_all(club: Club, chosen: [Circle], wants: Wants) -> Bool {
  every circle: Circle {
    if fits(club, chosen, circle) {
      every trade in circle.trades { lists(wants, trade.gives, trade.gets) }
    }
  }
}

spec fn begins_with(circle: Circle, path: [ItemId]) -> Bool {
  path.size <= circle.trades.size and every i in 0..path.size { circle.trades[i].gives == path[i] }
}

fn spare_wants(club: Club, chosen: [Circle]) -> Wants {
  claim lists_all(club, chosen, result)

  spare = spare_items(club, chosen)
  (trades, in_hand) = (club.accepted_trades(), club.requests_in_hand(chosen))
  var wants = Map<ItemId, List<ItemId>>()
  for at, wish in trades {
    invariant every done in trades[..at] {
      if spare.has(done.gives) and spare.has(done.gets) and club.allows(done, in_hand) {
        lists(wants, done.gives, done.gets)
      }
    }

    if spare.has(wish.gives) and spare.has(wish.gets) and club.allows(wish, in_hand) {
      wants.get_or_insert(wish.gives, []).push(wish.gets)
    }
  }

  wants
}

fn spare_items(club: Club, chosen: [Circle]) -> Set<ItemId> {
  claim every circle: Circle {
    if fits(club, chosen, circle) {
      every trade in circle.trades { result.has(trade.gives) and result.has(trade.gets) }
    }
  }

  var spare = Set<ItemId>()
  for id, item in club.items {
    invariant every done, other in club.items {
      _rest.has(done) or other.is_withdrawn or is_taken(club, chosen, done) or spare.has(done)
    }

    if not item.is_withdrawn and not is_taken(club, chosen, id) { spare.add(id) }
  }

  prove every circle: Circle {
    if fits(club, chosen, circle) {
      every trade in circle.trades { not is_taken(club, chosen, trade.gives) }
    }
  }

  prove every circle: Circle {
    if fits(club, chosen, circle) {
      every trade in circle.trades { spare.has(trade.gives) }
    }
  }

  spare
}

fn is_taken(club: Club, chosen: [Circle], id: ItemId) -> Bool {
  chosen.any(circle => circle.has_item(id))
    or club.rings.any((_, ring) => ring.holds_items() and ring.circle.has_item(id))
}

fn find_of_size(club: Club, chosen: [Circle], wants: Wants, size: Size) -> Circle? {
  proved require lists_all(club, chosen, wants) and 2 <= size <= max_people
  claim if result is some(circle) { fits(club, chosen, circle) }
  claim if result is none {
    every circle: Circle { circle.trades.size != size or not fits(club, chosen, circle) }
  }

  for start, _ in wants {
    invariant every circle: Circle {
      if circle.trades.size == size and fits(club, chosen, circle) {
        _rest.has(circle.trades[0].gives)
      }
    }

    if complete(club, chosen, wants, [start], size) is some(circle) { return circle }
  }

  none
}

// Returns a ring of this size that begins with these items.
fn complete(club: Club, chosen: [Circle], wants: Wants, path: [ItemId], size: Size) -> Circle? {
  proved require lists_all(club, chosen, wants) and 1 <= path.size <= size <= max_people
  claim if result is some(circle) { fits(club, chosen, circle) }
  claim if result is none {
    every circle: Circle {
      if circle.trades.size == size and begins_with(circle, path) { not fits(club, chosen, circle) }
    }
  }

  wanted = try wants.get(path[path.size - 1])
  if path.size == size {
    if not wanted.has(path[0]) { return none }
    found = try club.circle_through(path)
    return if fits(club, chosen, found) { found } else { none }
  }

  for at, next in wanted {
    invariant every circle: Circle {
      if circle.trades.size == size and begins_with(circle, path) and fits(club, chosen, circle) {
        not wanted[..at].has(circle.trades[path.size].gives)
      }
    }

    if complete(club, chosen, wants, path + [next], size) is some(circle) { return circle }
  }

  none
}
