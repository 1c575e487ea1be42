import ./helpers { circle_of, club_of }

const offers = [("Ana", "a", 1), ("Ben", "b", 2), ("Cy", "c", 3), ("Di", "d", 4), ("Ed", "e", 5)]

test "the shortest ring that still fits is found" {
  club = club_of(offers, "a>b b>c c>a d>e e>d")
  (swap, ring) = (circle_of(club, "d e"), circle_of(club, "a b c"))
  expect find_missed(club, []) == swap
  expect find_missed(club, [swap]) == ring
  expect find_missed(club, [swap, ring]) is none
}
