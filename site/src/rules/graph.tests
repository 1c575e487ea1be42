import ./club { Listing }
import ./helpers { circle_of, club_of, item_id, item_names, listing, member_id, today }

const offers = [("Ana", "a", 1), ("Ben", "b", 2), ("Cy", "c", 3), ("Di", "d", 4), ("Ed", "e", 5)]

fn rings_with(club: Club, item: Str, limit: Size = 100) -> List<Text> {
  circles_with(club, item_id(club, item), limit).map(circle => item_names(club, circle))
}

test "rings of two, three and four are found, shortest first, and none of five" {
  club = club_of(offers, "a>b b>c c>d d>e e>a d>a c>a b>a")
  expect rings_with(club, "a") == ["a b", "a b c", "a b c d"]
  expect rings_with(club, "a", limit: 2) == ["a b", "a b c"]
  expect rings_with(club, "d") == ["d a b c"]
  expect rings_with(club, "e") == []
}

test "a ring doesn't pass through one person twice" {
  twice = [("Ana", "a", 1), ("Ben", "b", 1), ("Ana", "c", 1), ("Di", "d", 1)]
  expect rings_with(club_of(twice, "a>b b>c c>d d>a"), "a") == []
}

test "an item that's in a ring, or can't travel, isn't used" {
  var club = club_of(offers, "a>b b>a a>c c>a a>d d>a d>e e>d")
  _ = club.start_ring(circle_of(club, "d e"), today)
  expect rings_with(club, "a") == ["a b", "a c"] and rings_with(club, "d") == []

  club.change_member(member_id(club, "Ben"), "Ben", club.add_office("York"))
  club.change_item(item_id(club, "b"), Listing { ..listing("b"), is_bulky: true }, today)
  expect rings_with(club, "a") == ["a c"]
}
