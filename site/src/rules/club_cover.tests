import ./helpers {
  add_request, circle_of, club_with_a_request, complete_ring, item_id, item_ids, listing, member_id,
  request, set_kind, tent_club, today, wish,
}

fn start(edit club: Club, items: Str) -> RingId { club.start_ring(circle_of(club, items), today) }

test "a request covers other people's things of its kind, for the things that it lists" {
  var club = tent_club()
  add_request(edit club, "Ana", "Tent", "Bike")
  for (owner, name) in [("Cy", "Yurt"), ("Ana", "Bivvy")] {
    _ = club.add_item(member_id(club, owner), Listing { ..listing(name), kind: "tent" }, today)
  }

  club.turn_down(wish(club, "Bike>Tipi"))
  trades = ["Bike>Dome", "Bike>Yurt", "Bike>Tipi", "Bike>Bivvy", "Bike>Guitar", "Lamp>Dome"]
  expect trades.filter(it => club.covers(wish(club, it))) == ["Bike>Dome", "Bike>Yurt"]
}

test "a request never covers a thing that was withdrawn over, and a wish brings back one trade" {
  var club = club_with_a_request()
  ana = member_id(club, "Ana")
  club.decline(start(edit club, "Lamp Tipi"), ana, today)
  for name in ["Kettle", "Wok"] { _ = club.add_item(ana, listing(name), today) }
  club.remove_request(request(club, "Ana", "Tent"))
  add_request(edit club, "Ana", "Tent", "Lamp Kettle Wok")
  club.add_wish(wish(club, "Wok>Tipi"))

  trades = ["Lamp>Tipi", "Kettle>Tipi", "Wok>Tipi", "Kettle>Dome"]
  expect trades.filter(it => club.accepts(wish(club, it))) == ["Wok>Tipi", "Kettle>Dome"]
}

test "no second tent can be started while a request is open, even by name" {
  var club = club_with_a_request(each("", "Bike>Dome Lamp>Tipi"))
  swap = start(edit club, "Lamp Tipi")
  expect start(edit club, "Bike Dome Guitar") fails Refusal.ring_unavailable
  club.cancel_ring(swap, today)
  expect club.can_start(circle_of(club, "Bike Dome Guitar"))
}

test "two rings that started before a request both go on, and the first to finish meets it" {
  var club = tent_club("Bike>Dome Lamp>Tipi")
  (swap, ring) = (start(edit club, "Lamp Tipi"), start(edit club, "Bike Dome Guitar"))
  add_request(edit club, "Ana", "Tent", "Bike")
  complete_ring(edit club, swap)
  complete_ring(edit club, ring)
  expect club.requests.is_empty() and club.met_requests.keys() == [item_id(club, "Tipi")]
  expect club.wishes.size == 5 and json.try_decode<Club>(json.encode(club)) == club
}

test "a request that a ring rests on keeps its kind and that thing, unless there's a wish too" {
  var club = club_with_a_request()
  tent = request(club, "Ana", "Tent")
  _ = start(edit club, "Lamp Tipi")
  expect club.remove_request(tent) fails Refusal.request_in_ring
  expect club.change_request(tent, "Tent", item_ids(club, "Bike")) fails Refusal.request_in_ring
  expect club.change_request(tent, "Yurt", item_ids(club, "Lamp")) fails Refusal.request_in_ring
  expect club.turn_down(wish(club, "Lamp>Tipi")) fails Refusal.wish_in_ring
  club.change_request(tent, "TENT", item_ids(club, "Lamp"))

  club.add_wish(wish(club, "Lamp>Tipi"))
  club.remove_request(tent)
  expect club.requests.is_empty()
}

test "a met request covers nothing, and doesn't stand in for a new one" {
  var club = club_with_a_request()
  complete_ring(edit club, start(edit club, "Lamp Tipi"))
  expect not club.covers(wish(club, "Bike>Dome"))

  add_request(edit club, "Ana", "Tent", "Bike")
  ring = start(edit club, "Bike Dome Guitar")
  expect club.remove_request(request(club, "Ana", "Tent")) fails Refusal.request_in_ring
  complete_ring(edit club, ring)
  expect club.met_requests.keys() == ["Tipi", "Dome"].map(name => item_id(club, name))
}

test "a saved ring isn't read without the request that it rests on" {
  var club = club_with_a_request()
  swap = start(edit club, "Lamp Tipi")
  if each(false, true) { complete_ring(edit club, swap) }
  saved = json.encode(club)
  expect json.try_decode<Club>(saved) == club
  expect json.try_decode<Club>(saved.replace("[3,4]", "[3]")) is none
}
