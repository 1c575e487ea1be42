// What a thing is called. Its note comes with its name if its owner has another of that name.
import ./club { Club, Listing, is_blank_when_typed, key_when_typed }
import ./ids { ItemId, MemberId }

// A screen can name thousands of things, so they're grouped by owner and name just once.
pub type Names { groups: Map<(MemberId, Text), List<ItemId>> }

pub fn of(club: Club) -> Names {
  var groups = Map<(MemberId, Text), List<ItemId>>()
  for id, item in club.items {
    groups.get_or_insert((item.owner, key_when_typed(item.listing.name)), []).push(id)
  }

  Names { groups }
}

// `id` is none for a thing that's about to be added.
pub fn Names.name_for(self, id: ItemId?, owner: MemberId, listing: Listing) -> Text {
  // Most things have no note, and the first test only spares them the slower ones.
  if not listing.note.is_empty()
      and @groups.get((owner, key_when_typed(listing.name))) is some(group)
      and group.any(other => id != other)
      and not is_blank_when_typed(listing.note) {
    return "{listing.name} ({listing.note})"
  }

  listing.name
}
