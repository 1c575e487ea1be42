import ./helpers { circle_of, club_of, item_id, item_names, today }

test "a withdrawal brings up a replacement for those it strands" {
  offers = [("Ana", "a", 9), ("Ben", "b", 8), ("Cy", "c", 7), ("Di", "d", 6), ("Ed", "e", 5)]
  var club = club_of(offers, "a>b b>c c>a b>d d>a")
  ring = club.start_ring(circle_of(club, "a b c"), today)
  expect of_items(club, plan.propose(club)).values()
    == [:in_ring, :in_ring, :in_ring, :waiting, :waiting]

  before = copy club
  club.withdraw_item(item_id(club, "c"), today)
  proposal = plan.propose(club)
  expect called_off_between(before, club) == [ring] and called_off_between(club, club) == []
  expect proposal.circles.map(circle => item_names(club, circle)) == ["a b d"]
  expect is_replacement(club, proposal.circles[0])
  expect of_items(club, proposal).values()
    == [:proposed, :proposed, :withdrawn, :proposed, :waiting]
}

test "a ring that the volunteer canceled isn't its own replacement" {
  var club = club_of([("Ana", "a", 9), ("Ben", "b", 8)], "a>b b>a")
  circle = circle_of(club, "a b")
  club.cancel_ring(club.start_ring(circle, today), today)
  expect not is_replacement(club, circle)
}
