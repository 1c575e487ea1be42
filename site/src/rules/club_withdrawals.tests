import ./helpers { circle_of, club_of, days_ago, item_id, listing, member_id, today, wish }

// Ana is in a ring of three with her bike, and in a direct swap with her lamp.
fn busy_club() -> (Club, RingId, RingId) {
  offers = [
    ("Ana", "bike", 9), ("Ana", "lamp", 9), ("Ben", "tent", 5), ("Cy", "guitar", 1),
    ("Di", "wok", 1),
  ]
  var club = club_of(offers, "bike>tent tent>guitar guitar>bike lamp>wok wok>lamp")
  ring = club.start_ring(circle_of(club, "bike tent guitar"), today)
  swap = club.start_ring(circle_of(club, "lamp wok"), today)
  (club, ring, swap)
}

fn free_names(club: Club) -> List<Text> { club.free_items().map(id => club.item(id).listing.name) }

test "declining frees every item, and drops just the decliner's wish" {
  var (club, ring, _) = busy_club()
  club.decline(ring, member_id(club, "Ben"), today)
  expect free_names(club) == ["bike", "tent", "guitar"]
  expect club.turned_down.keys() == [wish(club, "tent>guitar")] and club.wishes.size == 4
  expect club.decline(ring, member_id(club, "Cy"), today) fails Refusal.ring_has_moved_on
  expect club.wishes.size == 4
}

test "declining is a no for each thing that's in the register then, on offer or not" {
  var (club, ring, swap) = busy_club()
  ana = member_id(club, "Ana")
  drum = club.add_item(ana, listing("drum"), today)
  for written in ["drum>tent", "lamp>tent", "wok>tent"] { club.add_wish(wish(club, written)) }
  club.withdraw_item(drum, today)

  club.decline(ring, ana, today)
  club.offer_again(drum, today)
  _ = club.add_item(ana, listing("kite"), today)
  expect club.turned_down.keys()
    == ["bike>tent", "lamp>tent", "drum>tent"].map(written => wish(club, written))
  expect club.wishes.keys()
    == ["tent>guitar", "guitar>bike", "lamp>wok", "wok>lamp", "wok>tent"].map(it => wish(club, it))
  expect club.ring(swap).is_active()
}

test "a no to a question covers only the trade that was asked about" {
  var (club, _, _) = busy_club()
  club.add_wish(wish(club, "lamp>guitar"))
  club.turn_down(wish(club, "bike>guitar"))
  expect club.turned_down.size == 1 and club.wishes.has(wish(club, "lamp>guitar"))
}

test "a canceled ring can be started again, with no agreements" {
  var (club, ring, _) = busy_club()
  club.set_agreed(ring, member_id(club, "Ana"), true)
  club.cancel_ring(ring, today)
  again = club.start_ring(circle_of(club, "bike tent guitar"), today)
  expect club.rings.get(again)?.agreed.size == 0
}

test "a withdrawn item frees the others, and waits afresh if it's offered again" {
  var (club, _, _) = busy_club()
  tent = item_id(club, "tent")
  club.withdraw_item(tent, today)
  expect free_names(club) == ["bike", "guitar"]

  club.offer_again(tent, days_ago(-2))
  expect free_names(club) == ["bike", "tent", "guitar"]
  expect club.item(tent).listing.offered_on == days_ago(-2)
}

test "leaving calls off all of a member's rings" {
  var (club, _, _) = busy_club()
  ana = member_id(club, "Ana")
  club.leave(ana, today)
  expect free_names(club) == ["tent", "guitar", "wok"]
  expect club.rings.all((_, ring) => ring.stage == :called_off(today, :left_club(ana)))
  expect club.offer_again(item_id(club, "bike"), today) fails Refusal.member_has_left
  expect club.add_item(ana, listing("drum"), today) fails Refusal.member_has_left
}

test "nobody can leave in the middle of handovers, and a finished swap outlasts leaving" {
  var (club, _, swap) = busy_club()
  (ana, di) = (member_id(club, "Ana"), member_id(club, "Di"))
  for member in [ana, di] { club.set_agreed(swap, member, true) }
  club.set_handed_over(swap, di, true, today)
  before = copy club
  expect club.leave(ana, today) fails Refusal.handovers_begun
  expect club.withdraw_item(item_id(club, "lamp"), today) fails Refusal.handovers_begun
  expect club == before

  club.set_handed_over(swap, ana, true, today)
  club.leave(ana, today)
  expect club.rings.get(swap)?.stage == :completed(today)
}
