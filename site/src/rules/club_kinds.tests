import json
import ./helpers {
  add_request, club_in_a_ring, club_of, club_with_two_spellings, club_with_two_tents_coming,
  complete_ring, item_id, item_ids, listing, member_id, request, set_kind, today,
}

fn kind_of(club: Club, item: Str) -> Text? { club.item(item_id(club, item)).listing.kind }

test "capitals, extra spaces and invisible characters don't make a new kind" {
  unseen = each("", " ", "\t", "\u{a0}", "\u{ad}", "\u{200b}", "\u{2060}")
  disguised = "{unseen}BELL{unseen} tent{unseen}"
  var club = club_of([("Ana", "Dome", 0), ("Ben", "Tipi", 0), ("Ben", "Bell tent", 0)], "")
  set_kind(edit club, "Dome", " Bell  tent ")
  set_kind(edit club, "Tipi", disguised)
  _ = club.add_item(member_id(club, "Ana"), Listing { ..listing("Yurt"), kind: disguised }, today)
  expect club.kinds() == ["Bell tent"] and kind_of(club, "Yurt") == "Bell tent"
  expect kind_of(club, "Bell tent") is none

  set_kind(edit club, "Tipi", unseen)
  expect kind_of(club, "Tipi") is none
}

test "a kind can't be set, changed or cleared in an active ring, or after a swap" {
  var club = club_in_a_ring()
  club.cancel_ring(club.rings.keys()[0], today)
  set_kind(edit club, "Tent", "Tent")
  ring = club.start_ring(helpers.circle_of(club, "Bike Tent Guitar"), today)
  (item, kind) = each(("Tent", "Yurt"), ("Tent", ""), ("Bike", "Tent"))
  expect set_kind(edit club, item, kind) fails Refusal.kind_in_ring

  complete_ring(edit club, ring)
  expect set_kind(edit club, item, kind) fails Refusal.kind_swapped

  set_kind(edit club, "Tent", " TENT")
  expect kind_of(club, "Tent") == "Tent"
}

test "a new name is tidied, and takes the spelling of another kind but not of its own" {
  (typed, kinds) = each(
    (" Bell \u{a0} tent\t", "Bell tent,Tents"),
    ("TENT", "TENT,Tents"),
    (" Tent ", "Tent,Tents"),
    (" te\u{200b}NTS ", "Tents"),
  )
  var club = club_with_two_spellings()
  club.rename_kind("Tent", typed)
  expect club.kinds().join(",") == kinds
  expect club.requests.keys() == [request(club, "Ana", club.kinds()[0])]
}

test "a blank name is refused, and so is a kind that isn't in use" {
  var club = club_with_two_spellings()
  expect club.rename_kind("Tent", each("", "   ", "\u{200b} ")) fails Refusal.blank_name
  expect club.rename_kind("Yurt", "Tent") fails Refusal.not_found
  expect club == club_with_two_spellings()
}

test "an edited backup's odd kind stays if it's left as it was, and can be merged or mended" {
  odd = each("tent", " Tent ", "", "\u{200b}")
  text = json.encode(club_with_two_spellings()).replace(`"Tents"`, json.quote(odd))
  var club = json.decode<Club>(text)
  club.rename_kind(odd, odd)
  expect json.encode(club) == text

  name = each("Tent", "Yurt")
  club.rename_kind(odd, name)
  expect kind_of(club, "Tipi") == name and kind_of(club, "Dome") == "Tent"
}

test "someone who asked for both kinds is left with one request, for the things of both" {
  var club = helpers.tent_club()
  set_kind(edit club, "Tipi", "Tents")
  add_request(edit club, "Ana", "Tent", "Bike")
  add_request(edit club, "Ana", "Tents", "Lamp")
  ring = club.start_ring(helpers.circle_of(club, "Lamp Tipi"), today)
  (kind, name) = each(("Tent", "Tents"), ("Tents", "Tent"))
  club.rename_kind(kind, name)
  expect club.requests.keys() == [request(club, "Ana", name)]
  expect club.requests.values() == [item_ids(club, "Bike Lamp")]

  complete_ring(edit club, ring)
  expect club.requests.is_empty() and club.met_requests.size == 1
}

test "a merge waits while two rings bring someone a thing of each kind that they didn't both name" {
  var club = club_with_two_tents_coming(each("", "Bike>Dome", "Lamp>Tipi"))
  (kind, name) = each(("Tent", "Tents"), ("Tents", "Tent"))
  before = copy club
  expect club.rename_kind(kind, name) fails Refusal.kinds_in_rings
  expect club == before

  ring = club.rings.keys()[each(0, 1)]
  if each(false, true) { club.cancel_ring(ring, today) } else { complete_ring(edit club, ring) }
  club.rename_kind(kind, name)
  expect club.kinds() == [name] and json.try_decode<Club>(json.encode(club)) == club
}

test "two such rings don't stop a plain rename, or a merge if both things were named" {
  (wishes, name) = each(("", "Yurt"), ("Bike>Dome Lamp>Tipi", "Tent"))
  var club = club_with_two_tents_coming(wishes)
  club.rename_kind("Tents", name)
  expect kind_of(club, "Tipi") == name and club.rings.all((_, ring) => ring.is_active())
}
