import ./helpers { club_of, item_names, member_id }

// Each letter is a person with one item of that name, and they've waited longest in this order.
fn club_with(queue_order: Str, wishes: Str) -> Club {
  names = queue_order.words().list()
  club_of(List.filled_by(names.size, i => (names[i], names[i], 100 - i)), wishes)
}

fn proposed(club: Club) -> List<Text> { propose(club).circles.map(it => item_names(club, it)) }

test "an empty club, or one with no loop, gets no proposals" {
  expect proposed(Club()) == []
  expect proposed(club_with("a b c", "a>b b>c")) == []
}

test "of two rings that overlap, the one with the longest wait wins" {
  wishes = "a>b b>c c>a c>d d>e e>c"
  expect proposed(club_with("a b c d e", wishes)) == ["a b c"]
  expect proposed(club_with("c e a b d", wishes)) == ["c d e"]
}

test "a direct swap is only given up for someone who has waited longer" {
  wishes = "a>b b>a b>c c>a"
  expect proposed(club_with("a b c", wishes)) == ["a b"]
  expect proposed(club_with("c a b", wishes)) == ["c a b"]
}

test "someone ahead is moved to another ring if that makes room" {
  club = club_with("a b c d e f g", "a>b b>c c>a a>d d>e e>a b>f f>g g>b")
  expect proposed(club) == ["a b c"]

  roomy = club_with("a b f d e c g", "a>b b>c c>a a>d d>e e>a b>f f>g g>b")
  expect proposed(roomy) == ["a d e", "b f g"]
}

test "a search that runs out of steps says that it may have passed someone over" {
  club = club_with("a b f d e c g", "a>b b>c c>a a>d d>e e>a b>f f>g g>b")
  third = member_id(club, "f")
  expect propose(club).serves(third) and propose(club).is_best

  hurried = propose(club, steps: 0)
  expect not hurried.serves(third) and not hurried.is_best
}

test "where the same people are served either way, fewer items travel between offices" {
  offers = [
    ("Ana", "a", 9), ("Ben", "b1", 5), ("Ben", "b2", 5), ("Cy", "c1", 4), ("Cy", "c2", 4),
    ("Di", "d", 3),
  ]
  var club = club_of(offers, "a>c1 c1>b1 b1>d d>a a>b2 b2>c2 c2>d")
  expect proposed(club) == ["a c1 b1 d"]

  york = club.add_office("York")
  for name in ["Cy", "Di"] { club.change_member(member_id(club, name), name, york) }
  expect proposed(club) == ["a b2 c2 d"]
}

test "a person's second item goes into a ring too, once the others have had their turn" {
  offers = [("Ana", "a1", 9), ("Ana", "a2", 9), ("Ben", "b1", 5), ("Ben", "b2", 5), ("Cy", "c", 1)]
  both = "a1>b1 b1>a1 a2>b2 b2>a2"
  expect proposed(club_of(offers, both)) == ["a1 b1", "a2 b2"]
  expect proposed(club_of(offers, "{both} b2>c c>b2")) == ["a1 b1", "b2 c"]
}

// Ana's item is wanted by, and would be given for, each of this many items of Ben's.
fn club_with_swaps(swaps: Size) -> Club {
  names = List.filled_by(swaps, n => "b{n}")
  var offers: List<(Str, Str, Int)> = [("Ana", "a", 9)]
  for name in names { offers.push(("Ben", name, 5)) }
  club_of(offers, names.map(name => "a>{name} {name}>a").join(" "))
}

test "a search that has steps to spare says so too if it couldn't list every ring" {
  expect propose(club_with_swaps(299)).is_best
  expect not propose(club_with_swaps(301)).is_best
}

test "a request brings one tent, though two could be had by name" {
  var club = helpers.tent_club("Bike>Dome Lamp>Tipi")
  expect proposed(club) == ["Bike Dome Guitar", "Lamp Tipi"]
  helpers.add_request(edit club, "Ana", "Tent", "Bike")
  expect proposed(club) == ["Lamp Tipi"]
}
