import ./helpers { circle_of, club_of, complete_ring, item_id, listing, member_id, today, wish }

fn three_friends() -> Club {
  offers = [("Ana", "bike", 9), ("Ben", "tent", 5), ("Cy", "guitar", 1)]
  club_of(offers, "bike>tent tent>guitar guitar>bike tent>bike")
}

test "a ring needs everyone's wish" {
  var club = three_friends()
  expect club.start_ring(circle_of(club, "guitar tent bike"), today) fails Refusal.ring_unavailable
  ring = club.start_ring(circle_of(club, "bike tent guitar"), today)
  expect club.ring_holding(item_id(club, "tent")) == ring and club.free_items().is_empty()
}

test "an item that's in a ring, or has been swapped, can't be in another" {
  var club = three_friends()
  ring = club.start_ring(circle_of(club, "bike tent"), today)
  rival = circle_of(club, "bike tent guitar")
  expect club.start_ring(rival, today) fails Refusal.ring_unavailable

  complete_ring(edit club, ring)
  expect club.start_ring(rival, today) fails Refusal.ring_unavailable
  expect club.free_items() == [item_id(club, "guitar")]
}

test "the wish that a ring depends on stays, but the others can go" {
  var club = three_friends()
  _ = club.start_ring(circle_of(club, "bike tent guitar"), today)
  expect club.remove_wish(wish(club, "tent>guitar")) fails Refusal.wish_in_ring
  club.remove_wish(wish(club, "tent>bike"))
  expect club.wishes.size == 3
}

test "a bulky item stays in its office" {
  var club = three_friends()
  club.change_item(item_id(club, "bike"), Listing { ..listing("bike"), is_bulky: true }, today)
  club.change_member(member_id(club, "Cy"), "Cy", club.add_office("York"))
  expect not club.can_start(circle_of(club, "bike tent guitar"))
  expect club.can_start(circle_of(club, "bike tent"))
}
