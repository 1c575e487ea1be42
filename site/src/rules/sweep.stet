// A plain search for any ring that the proposals have left room for. It knows nothing of fairness,
// but unlike the main search, it's proved to miss nothing.
import ./circle { Circle, max_people }
import ./club { Club, Wish, wish_for }
import ./ids { ItemId }

// What would be accepted for each item.
type Wants = Map<ItemId, List<ItemId>>

// The items from which one wish, or two, would lead back to the start of a ring. Requests can make
// millions of paths, and these tell which aren't worth following.
data Home { one_away: Set<ItemId>, two_away: Set<ItemId> }

// Returns a ring that can be started beside these, if there is one. Shorter rings are tried first,
// from `shortest` up.
pub fn find_missed(club: Club, chosen: [Circle], shortest: Size = 2) -> Circle? {
  proved require 2 <= shortest <= max_people and none_shorter(club, chosen, shortest)
  claim if result is some(circle) {
    fits(club, chosen, circle) and none_shorter(club, chosen, circle.trades.size)
  }

  claim if result is none {
    every circle: Circle { not fits(club, chosen, circle) }
  }

  wants = spare_wants(club, chosen)
  for size in shortest..max_people + 1 {
    // Each size that has been tried is ruled out, so the first ring that's found is a shortest one.
    invariant none_shorter(club, chosen, size)

    if find_of_size(club, chosen, wants, size) is some(circle) { return circle }
  }

  none
}

pub fn fits(club: Club, chosen: [Circle], circle: Circle) -> Bool {
  not chosen.any(other => club.clash(circle, other)) and club.can_start(circle)
}

pub spec fn none_shorter(club: Club, chosen: [Circle], size: Int) -> Bool {
  every circle: Circle { circle.trades.size >= size or not fits(club, chosen, circle) }
}

spec fn lists(wants: Wants, gives: ItemId, gets: ItemId) -> Bool {
  wants.get(gives) is some(wanted) and wanted.has(gets)
}

spec fn lists_all(club: Club, chosen: [Circle], wants: Wants) -> Bool {
  every circle: Circle {
    if fits(club, chosen, circle) {
      every trade in circle.trades { lists(wants, trade.gives, trade.gets) }
    }
  }
}

spec fn begins_with(circle: Circle, path: [ItemId]) -> Bool {
  path.size <= circle.trades.size and every i in 0..path.size { circle.trades[i].gives == path[i] }
}

fn spare_wants(club: Club, chosen: [Circle]) -> Wants {
  claim lists_all(club, chosen, result)

  spare = spare_items(club, chosen)
  (trades, in_hand) = (club.accepted_trades(), club.requests_in_hand(chosen))
  prove every circle: Circle {
    if fits(club, chosen, circle) {
      every trade in circle.trades {
        trades.has(wish_for(trade)) and club.allows(wish_for(trade), in_hand)
      }
    }
  }

  var wants = Map<ItemId, List<ItemId>>()
  for at, wish in trades {
    invariant every done in trades[..at] {
      if spare.has(done.gives) and spare.has(done.gets) and club.allows(done, in_hand) {
        lists(wants, done.gives, done.gets)
      }
    }

    if spare.has(wish.gives) and spare.has(wish.gets) and club.allows(wish, in_hand) {
      wants.get_or_insert(wish.gives, []).push(wish.gets)
    }
  }

  wants
}

fn spare_items(club: Club, chosen: [Circle]) -> Set<ItemId> {
  claim every circle: Circle {
    if fits(club, chosen, circle) {
      every trade in circle.trades { result.has(trade.gives) and result.has(trade.gets) }
    }
  }

  var spare = Set<ItemId>()
  for id, item in club.items {
    invariant every done, other in club.items {
      _rest.has(done) or other.is_withdrawn or is_taken(club, chosen, done) or spare.has(done)
    }

    if not item.is_withdrawn and not is_taken(club, chosen, id) { spare.add(id) }
  }

  prove every circle: Circle {
    if fits(club, chosen, circle) {
      every trade in circle.trades { not is_taken(club, chosen, trade.gives) }
    }
  }

  prove every circle: Circle {
    if fits(club, chosen, circle) {
      every trade in circle.trades { spare.has(trade.gives) }
    }
  }

  spare
}

fn is_taken(club: Club, chosen: [Circle], id: ItemId) -> Bool {
  chosen.any(circle => circle.has_item(id))
    or club.rings.any((_, ring) => ring.holds_items() and ring.circle.has_item(id))
}

fn find_of_size(club: Club, chosen: [Circle], wants: Wants, size: Size) -> Circle? {
  proved require lists_all(club, chosen, wants) and 2 <= size <= max_people
  claim if result is some(circle) { circle.trades.size == size and fits(club, chosen, circle) }
  claim if result is none {
    every circle: Circle { circle.trades.size != size or not fits(club, chosen, circle) }
  }

  wanted_by = reversed(wants)
  for start, _ in wants {
    invariant every circle: Circle {
      if circle.trades.size == size and fits(club, chosen, circle) {
        _rest.has(circle.trades[0].gives)
      }
    }

    one_away = leading_to(wanted_by, Set.of([start]))
    home = Home { two_away: leading_to(wanted_by, one_away), one_away }
    if complete(club, chosen, wants, home, [start], size) is some(circle) { return circle }
  }

  none
}

fn reversed(wants: Wants) -> Wants {
  claim every gives: ItemId {
    every gets: ItemId {
      if lists(wants, gives, gets) { lists(result, gets, gives) }
    }
  }

  var wanted_by = Map<ItemId, List<ItemId>>()
  for gives, wanted in wants {
    invariant every from: ItemId {
      every to: ItemId {
        if lists(wants, from, to) and not _rest.has(from) { lists(wanted_by, to, from) }
      }
    }

    spec before = wanted_by
    for at, gets in wanted {
      invariant every from: ItemId {
        every to: ItemId {
          if lists(before, to, from) { lists(wanted_by, to, from) }
        }
      }

      invariant every to in wanted[..at] { lists(wanted_by, to, gives) }

      wanted_by.get_or_insert(gets, []).push(gives)
    }
  }

  wanted_by
}

fn leading_to(wanted_by: Wants, goals: Set<ItemId>) -> Set<ItemId> {
  claim every goal in goals {
    every id: ItemId {
      if lists(wanted_by, goal, id) { result.has(id) }
    }
  }

  var found = Set<ItemId>()
  for goal in goals { found.extend(wanted_by.get(goal) else continue) }
  found
}

spec fn leads_to(wants: Wants, home: Home, start: ItemId) -> Bool {
  every gives: ItemId {
    every gets: ItemId {
      if lists(wants, gives, gets) {
        (gets != start or home.one_away.has(gives))
          and (not home.one_away.has(gets) or home.two_away.has(gives))
      }
    }
  }
}

// Returns a ring of this size that begins with these items.
fn complete(
  club: Club,
  chosen: [Circle],
  wants: Wants,
  home: Home,
  path: [ItemId],
  size: Size,
) -> Circle? {
  proved require lists_all(club, chosen, wants) and 1 <= path.size <= size <= max_people
  proved require leads_to(wants, home, path[0])
  claim if result is some(circle) { circle.trades.size == size and fits(club, chosen, circle) }
  claim if result is none {
    every circle: Circle {
      if circle.trades.size == size and begins_with(circle, path) { not fits(club, chosen, circle) }
    }
  }

  wanted = try wants.get(path[path.size - 1])
  if path.size == size {
    if not wanted.has(path[0]) { return none }
    found = try club.circle_through(path)
    return if fits(club, chosen, found) { found } else { none }
  }

  for at, next in wanted {
    invariant every circle: Circle {
      if circle.trades.size == size and begins_with(circle, path) and fits(club, chosen, circle) {
        not wanted[..at].has(circle.trades[path.size].gives)
      }
    }

    if path.size + 1 == size and not home.one_away.has(next) { continue }
    if path.size + 2 == size and not home.two_away.has(next) { continue }
    if complete(club, chosen, wants, home, path + [next], size) is some(circle) { return circle }
  }

  none
}
