import ./helpers { club_in_a_ring, club_of, item_id, listing, member_id, set_kind, today }

fn kind_of(club: Club, item: Str) -> Text? { club.item(item_id(club, item)).listing.kind }

test "capitals, extra spaces and invisible characters don't make a new kind" {
  unseen = each("", " ", "\t", "\u{a0}", "\u{ad}", "\u{200b}", "\u{2060}")
  disguised = "{unseen}BELL{unseen} tent{unseen}"
  var club = club_of([("Ana", "Dome", 0), ("Ben", "Tipi", 0), ("Ben", "Bell tent", 0)], "")
  set_kind(edit club, "Dome", " Bell  tent ")
  set_kind(edit club, "Tipi", disguised)
  _ = club.add_item(member_id(club, "Ana"), Listing { ..listing("Yurt"), kind: disguised }, today)
  expect club.kinds() == ["Bell tent"] and kind_of(club, "Yurt") == "Bell tent"
  expect kind_of(club, "Bell tent") is none

  set_kind(edit club, "Tipi", unseen)
  expect kind_of(club, "Tipi") is none
}

test "a kind can't be set, changed or cleared in an active ring, or after a swap" {
  var club = club_in_a_ring()
  club.cancel_ring(club.rings.keys()[0], today)
  set_kind(edit club, "Tent", "Tent")
  ring = club.start_ring(helpers.circle_of(club, "Bike Tent Guitar"), today)
  (item, kind) = each(("Tent", "Yurt"), ("Tent", ""), ("Bike", "Tent"))
  expect set_kind(edit club, item, kind) fails Refusal.kind_in_ring

  for member in club.members.keys() { club.set_agreed(ring, member, true) }
  for member in club.members.keys() { club.set_handed_over(ring, member, true, today) }
  expect set_kind(edit club, item, kind) fails Refusal.kind_swapped

  set_kind(edit club, "Tent", " TENT")
  expect kind_of(club, "Tent") == "Tent"
}
