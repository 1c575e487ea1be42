// The wishes to and from one item, as its form and the tables show them.
import ./club { Club, Wish }
import ./ids { ItemId }
import ./standing { Standing }

// An item's wishes in both directions. `takers` are the items whose owners would accept it.
pub data Links { accepts: List<ItemId> = [], takers: List<ItemId> = [] }

// Returns an item's wishes, leaving out the items that have been swapped or withdrawn.
pub fn of(club: Club, standings: Map<ItemId, Standing>, id: ItemId) -> Links {
  var found = Links {}
  for wish in club.wishes {
    if wish.gives == id and not standings[wish.gets].is_gone() { found.accepts.push(wish.gets) }
    if wish.gets == id and not standings[wish.gives].is_gone() { found.takers.push(wish.gives) }
  }

  found
}

// Returns the kinds for which an open request lists this item.
pub fn kinds_accepted(club: Club, id: ItemId) -> List<Text> {
  club.requests.filter_map((request, gives) => if gives.has(id) {
    some(request.kind)
  } else {
    none
  })
}

// Only the differences are saved, so a wish that the form didn't show is left as it is.
pub fn change(edit club: Club, id: ItemId, before: Links, after: Links) {
  (had, has) = (wishes(id, before), wishes(id, after))
  for wish in had {
    if not has.has(wish) { club.remove_wish(wish) }
  }

  for wish in has {
    if not had.has(wish) { club.add_wish(wish) }
  }
}

fn wishes(id: ItemId, links: Links) -> List<Wish> {
  outgoing = links.accepts.map(other => Wish { gives: id, gets: other })
  outgoing + links.takers.map(other => Wish { gives: other, gets: id })
}
