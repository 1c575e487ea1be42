import ./helpers { circle_of, club_of, complete_ring, days_ago, item_id, today }

fn waiting(club: Club) -> List<Text> {
  of(club).map(place => "{club.member(place.member).name} {days_since(place.since, today)}")
}

test "the oldest free item sets a person's wait, and a tie goes to the earlier member" {
  offers = [("Ana", "bike", 3), ("Ben", "tent", 20), ("Cy", "wok", 20), ("Ana", "lamp", 30)]
  var club = club_of(offers, "")
  expect waiting(club) == ["Ana 30", "Ben 20", "Cy 20"]

  for name in ["lamp", "tent"] { club.withdraw_item(item_id(club, name), today) }
  expect waiting(club) == ["Cy 20", "Ana 3"]
}

test "a ring sends its members to the back, and completing it restarts their wait" {
  offers = [("Ana", "bike", 50), ("Ana", "lamp", 40), ("Ben", "tent", 9), ("Cy", "wok", 5)]
  var club = club_of(offers, "bike>tent tent>bike")
  ring = club.start_ring(circle_of(club, "bike tent"), days_ago(8))
  expect waiting(club) == ["Cy 5", "Ana 40"]

  complete_ring(edit club, ring, day: days_ago(2))
  expect waiting(club) == ["Cy 5", "Ana 2"]
}

test "a ring that's called off costs nobody their place" {
  var club = club_of([("Ana", "bike", 50), ("Ben", "tent", 9)], "bike>tent tent>bike")
  club.cancel_ring(club.start_ring(circle_of(club, "bike tent"), today), today)
  expect waiting(club) == ["Ana 50", "Ben 9"]
}

expect days_since(days_ago(-3), today) == 0
