// The order in which people are favored.
import time { Date }
import ./club { Club }
import ./ids { MemberId }

pub data Place { key member: MemberId, since: Date, is_in_ring: Bool }

// Returns everyone who has an item free to swap, the longest wait first. Those who are already in
// an active ring go after the rest, and a tie goes to whoever joined first.
pub fn of(club: Club) -> List<Place> {
  var places = waits(club).map((member, since) => {
    is_in_ring = club.rings.any((_, ring) => ring.is_active() and ring.circle.has_member(member))
    Place { member, since, is_in_ring }
  })

  places.sort_by(place => (place.is_in_ring, place.since.day_number(), Int(place.member)))
  places
}

// A wait begins with a person's oldest free item, and begins again when they complete a swap.
// Otherwise one old item that nobody wants would keep its owner in front for ever.
fn waits(club: Club) -> Map<MemberId, Date> {
  var since = Map<MemberId, Date>()
  for id in club.free_items() {
    item = club.item(id)
    edit earliest = since.get_or_insert(item.owner, item.listing.offered_on)
    earliest = min(earliest, item.listing.offered_on)
  }

  for _, ring in club.rings {
    :completed(day) = ring.stage else continue
    for trade in ring.circle.trades {
      if edit since.get(trade.member) is some(start) { start = max(start, day) }
    }
  }

  since
}

// A device's clock can be set back, so a day in the future counts as today.
pub fn days_since(day: Date, today: Date) -> Int { max(0, today.day_number() - day.day_number()) }
