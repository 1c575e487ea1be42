import ./helpers { club_of, item_names, wish }
import ./random_clubs { random_club }

const offers = [("Ana", "a", 9), ("Ben", "b", 8), ("Cy", "c", 7), ("Di", "d", 6), ("Ed", "e", 5)]

fn asked(club: Club) -> List<Text> {
  worth_asking(club, plan.propose(club), 5).map(question => item_names(club, question.circle))
}

test "the question that helps most people is asked, and after a no, the next best" {
  var club = club_of(offers, "a>b b>c")
  expect asked(club) == ["a b c"]
  club.turn_down(wish(club, "c>a"))
  expect asked(club) == ["a b"]
  club.turn_down(wish(club, "b>a"))
  expect asked(club) == ["b c"]
}

test "no question needs an item that's in a proposal" {
  expect asked(club_of(offers, "a>b b>c c>b d>e")) == ["d e"]
}

test "a yes to any question makes its ring possible" (seed: u64) {
  club = random_club(seed, 10, 14, 16)
  for question in worth_asking(club, plan.propose(club), 5) {
    expect not club.can_start(question.circle)
    var answered = copy club
    answered.add_wish(question.wish)
    expect answered.can_start(question.circle)
  }
}
