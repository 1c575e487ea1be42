import ./helpers { circle_of, club_of, item_id, listing, member_id, today, wish }
import ./random_clubs { club_with_a_past }

test "names are trimmed, and can't be blank or repeated" {
  var club = Club()
  leeds = club.add_office(" Leeds ")
  ana = club.add_member("\u{a0}Ána ", leeds)
  expect club.member(ana).name == "Ána" and club.office_name(ana) == "Leeds"
  expect club.add_member("  ", leeds) fails Refusal.blank_name
  expect club.add_member("áNA", leeds) fails Refusal.member_name_taken
  expect club.add_office("LEEDS") fails Refusal.office_name_taken
  expect club.office_named("leeds") == leeds

  club.change_member(ana, "ÁNA", leeds)
  expect club.member(ana).name == "ÁNA"
}

test "only an empty office can be removed" {
  var club = Club()
  leeds = club.add_office("Leeds")
  york = club.add_office("York")
  ana = club.add_member("Ana", leeds)
  expect club.rename_office(york, "leeds") fails Refusal.office_name_taken
  expect club.remove_office(leeds) fails Refusal.office_in_use

  club.change_member(ana, "Ana", york)
  club.remove_office(leeds)
  expect club.offices.values() == ["York"]
  expect club.add_member("Ben", leeds) fails Refusal.not_found
}

test "an item can't be offered in the future" {
  var club = club_of([("Ana", "bike", 0)], "")
  tomorrow = listing("tent", days: -1)
  expect club.add_item(member_id(club, "Ana"), tomorrow, today) fails Refusal.future_date
  expect club.change_item(item_id(club, "bike"), tomorrow, today) fails Refusal.future_date
}

test "a wish is for someone else's item, and the latest answer counts" {
  var club = club_of([("Ana", "bike", 0), ("Ana", "lamp", 0), ("Ben", "tent", 0)], "bike>tent")
  expect club.add_wish(wish(club, "bike>lamp")) fails Refusal.own_item

  for_tent = wish(club, "bike>tent")
  club.turn_down(for_tent)
  expect club.wishes.is_empty() and club.turned_down.has(for_tent)
  club.add_wish(for_tent)
  expect club.wishes.has(for_tent) and club.turned_down.is_empty()
}

// Ana and Ben are in a ring, and Cy, who is in York, has turned down Ana's bike.
fn saved_club() -> Text {
  offers = [("Ana", "bike", 0), ("Ben", "tent", 0), ("Cy", "wok", 0)]
  var club = club_of(offers, "bike>tent tent>bike bike>wok")
  _ = club.start_ring(circle_of(club, "bike tent"), today)
  club.change_member(member_id(club, "Cy"), "Cy", club.add_office("York"))
  club.turn_down(wish(club, "wok>bike"))
  json.encode(club)
}

table Damage         | sound: Str                          | damaged: Str {
  left_with_an_offer | `"Cy","office":9,"has_left":false`  | `"Cy","office":9,"has_left":true`
  left_in_a_ring     | `"Ana","office":1,"has_left":false` | `"Ana","office":1,"has_left":true`
  wish_turned_down   | `"wishes":[`                        | `"wishes":[{"gives":7,"gets":3},`
  empty_member       | `"Cy"`                              | `""`
  blank_member       | `"Cy"`                              | `" \u00a0"`
  blank_office       | `"York"`                            | `" "`
  blank_item         | `"wok"`                             | `" "`
  two_anas           | `"Cy"`                              | `"Ana"`
  two_anas_by_case   | `"Cy"`                              | `"ANA "`
  two_leeds          | `"York"`                            | `"leeds"`
}

test "a saved club that the page couldn't have made isn't read" {
  damage = each(Damage.all)
  saved = saved_club()
  expect json.try_decode<Club>(saved) is not none and saved.contains(damage.sound)
  expect json.try_decode<Club>(saved.replace(damage.sound, damage.damaged)) is none
}

test "a saved wish is read just when it's for someone else's thing" (seed: u64, picks: (u8, u8)) {
  club = club_with_a_past(seed)
  items = club.items.keys()
  (gives, gets) = (items[Int(picks.0) % items.size], items[Int(picks.1) % items.size])
  var saved = json.decode<json.Tree>(json.encode(club))
  _ = saved.put("turned_down", :list([]))
  if not club.wishes.has(Wish { gives, gets }) {
    written = json.fill(`{"gives":?,"gets":?}`, Int(gives), Int(gets))
    expect saved.push_at(["wishes"], json.decode<json.Tree>(written))
  }

  is_own = club.item(gives).owner == club.item(gets).owner
  expect (json.try_decode<Club>(saved.json()) is none) == is_own
}

test "an extra space doesn't make a second Ana Ruiz" {
  var club = club_of([("Ana Ruiz", "bike", 0)], "")
  expect club.add_member("Ana  Ruiz", club.offices.keys()[0]) fails Refusal.member_name_taken
}

test "names that differ only in what can't be seen are one name, wherever they're entered" {
  unseen = each("", " ", "\t", "\u{a0}", "\u{ad}", "\u{200b}", "\u{200e}", "\u{2060}")
  disguised = "{unseen}NEW{unseen}{each(" ", "\u{a0}")}york{unseen}"
  (first, second) = each(("New York", disguised[..]), (disguised[..], "New York"))

  var club = club_of([("Ben", "tent", 0)], "")
  (leeds, ben) = (club.offices.keys()[0], member_id(club, "Ben"))
  office = club.add_office(first)
  _ = club.add_member(first, leeds)
  expect club.office_named(second) == office
  expect club.add_office(second) fails Refusal.office_name_taken
  expect club.rename_office(leeds, second) fails Refusal.office_name_taken
  expect club.add_member(second, leeds) fails Refusal.member_name_taken
  expect club.change_member(ben, second, leeds) fails Refusal.member_name_taken

  expect club.add_office(unseen) fails Refusal.blank_name
  expect club.add_member(unseen, leeds) fails Refusal.blank_name
  expect club.add_item(ben, listing(unseen), today) fails Refusal.blank_name
  for other in ["NewYork", "New Yörk"] { expect club.office_named(other) != office }
}
