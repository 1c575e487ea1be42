// What renaming a kind would do, so that the page can ask first and notice another tab's changes.
import ./club { Club }
import ./ids { ItemId, MemberId }
import ./refusal { Refusal }

// The items of a kind, and the members who have an open request for it.
pub data Uses { items: Set<ItemId>, askers: Set<MemberId> }

pub data Renaming {
  name: Text,
  is_merge: Bool,
  asking_for_both: List<MemberId>,  // A merge makes one request of each of these members' two.
}

pub fn uses_of(club: Club, kind: Str) -> Uses {
  Uses {
    items: Set.of(club.items.keys().filter(id => club.item(id).listing.kind == kind)),
    askers: Set.of(club.requests.keys().filter(it => it.kind == kind).map(it => it.member)),
  }
}

// This fails if the club would refuse.
pub fn preview(club: Club, kind: Str, typed: Str) -> Renaming {
  name = club.new_name_for(kind, typed) else fail Refusal.blank_name
  var renamed = copy club
  renamed.rename_kind(kind, typed)

  is_merge = name != kind and club.kinds().has(name)
  others = uses_of(club, name).askers
  asking_for_both = uses_of(club, kind).askers.keys().filter(id => is_merge and others.has(id))
  Renaming { name, is_merge, asking_for_both }
}
