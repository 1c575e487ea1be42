// Where each item stands, given the club's rings and the current proposals.
import ./circle { Circle }
import ./club { Club }
import ./ids { ItemId, RingId }
import ./plan { Plan }

pub table Standing | label: Str {
  waiting          | "Waiting"
  proposed         | "Ring proposed"
  in_ring          | "In a ring"
  swapped          | "Swapped"
  withdrawn        | "Withdrawn"
}

pub fn Standing.is_free(self) -> Bool { self is :waiting | :proposed }

// A thing that's gone is left out of the pickers, the lists of wishes and the Map.
pub fn Standing.is_gone(self) -> Bool { self is :swapped | :withdrawn }

pub fn of_items(club: Club, plan: Plan) -> Map<ItemId, Standing> {
  var standings = Map<ItemId, Standing>()
  for id, item in club.items {
    standings[id] = if item.is_withdrawn { :withdrawn } else { :waiting }
  }

  for circle in plan.circles {
    for trade in circle.trades { standings[trade.gives] = :proposed }
  }

  for _, ring in club.rings {
    if not ring.holds_items() { continue }
    for trade in ring.circle.trades {
      standings[trade.gives] = if ring.is_active() { :in_ring } else { :swapped }
    }
  }

  standings
}

// A proposal is a replacement if one of its items or requests was last in a ring that someone
// withdrew from.
pub fn is_replacement(club: Club, circle: Circle) -> Bool {
  ids = club.rings.keys()
  by_item = circle.trades.filter_map(trade => {
    ids.last_where(id => club.ring(id).circle.has_item(trade.gives))
  })

  by_request = ids.last_where(id => club.serve_one_request(club.ring(id).circle, circle))
  by_item.any(id => club.ring(id).had_withdrawal())
    or (by_request is some(id) and club.ring(id).had_withdrawal())
}

// Returns the rings that were active before a change, and that it called off.
pub fn called_off_between(before: Club, after: Club) -> List<RingId> {
  after.rings.keys().filter(id => {
    before.rings.get(id)?.is_active() == true and after.rings.get(id)?.holds_items() == false
  })
}
