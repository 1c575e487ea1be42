import ./helpers { add_request, club_with_a_request, item_ids, member_id, request, set_kind, today }

test "a request needs a kind and things of one's own, and is the only open one for its kind" {
  var club = club_with_a_request()
  expect add_request(edit club, "Ana", " \u{200b}", "Bike") fails Refusal.blank_kind
  expect add_request(edit club, "Ana", "Kayak", each("", "Bike Dome")) fails Refusal.nothing_to_give
  expect add_request(edit club, "Ana", " tENT\u{200b}", "Bike") fails Refusal.request_taken
  expect club == club_with_a_request()

  add_request(edit club, "Cy", "tent", "Guitar")
  expect club.requests.keys() == ["Ana", "Cy"].map(name => request(club, name, "Tent"))
  club.leave(member_id(club, "Ben"), today)
  expect add_request(edit club, "Ben", "Tent", "Dome") fails Refusal.member_has_left
}

test "a request can be for a kind that nobody offers, which is then in use" {
  var club = club_with_a_request()
  add_request(edit club, "Cy", "Kayak", "Guitar")
  set_kind(edit club, "Dome", " kayak ")
  expect club.kinds() == ["Kayak", "Tent"]
}

test "a request can be changed or removed, but not made into a second one for a kind" {
  var club = club_with_a_request()
  add_request(edit club, "Ana", "Kayak", "Bike")
  (kayak, lamp) = (request(club, "Ana", "Kayak"), item_ids(club, "Lamp"))
  expect club.change_request(kayak, "tent", lamp) fails Refusal.request_taken

  club.change_request(kayak, "Canoe", lamp)
  club.remove_request(request(club, "Ana", "Tent"))
  expect club.requests.keys() == [request(club, "Ana", "Canoe")]
    and club.requests.values() == [lamp]
  expect club.remove_request(kayak) fails Refusal.not_found
}

test "a saved request that lists nothing, or someone else's thing, isn't read" {
  saved = json.encode(club_with_a_request())
  expect json.try_decode<Club>(saved) == club_with_a_request() and saved.contains("[3,4]")
  expect json.try_decode<Club>(saved.replace("[3,4]", each("[]", "[3,6]", "[3,99]"))) is none
}
