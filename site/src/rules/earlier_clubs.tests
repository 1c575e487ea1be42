// Clubs with no requests get the same proposals and questions as before there were any. That goes
// for those that are too tangled for the model too, where the order of the search decides.
import random
import ./club { Club, Wish }
import ./plan
import ./questions
import ./random_clubs { random_club }

fn digest(club: Club) -> Int {
  proposal = plan.propose(club)
  asked = questions.worth_asking(club, proposal, 3).map(question => question.circle)
  var sum = if proposal.is_best { 1 } else { 2 }
  for trade in (proposal.circles + asked).flat_map(circle => circle.trades) {
    sum = (sum * 1009 + Int(trade.gives)) % 1_000_000_007
  }

  sum
}

// Things only want those in the next layer, so that every ring goes through all the layers.
fn layered_club(layers: Size, people: Size, items: Size, wishes: Size) -> Club {
  var club = random_club(1, people, items, 0), rng = random.new(2)
  ids = club.items.keys()
  for _ in 0..wishes * layers {
    (from, to) = (rng.below(items), rng.below(items))
    if (from + 1) % layers != to % layers { continue }
    club.add_wish(Wish { gives: ids[from], gets: ids[to] }) catch :own_item {}
  }

  club
}

test "a club with no requests gets what the last release before them gave it" {
  clubs = [
    random_club(1, 41, 41, 3000), random_club(1, 10, 60, 1500), random_club(1, 60, 120, 400),
    random_club(1, 60, 120, 150), layered_club(3, 80, 120, 9000), layered_club(4, 70, 100, 4000),
    layered_club(5, 20, 50, 500),
  ]
  expect clubs.map(digest)
    == [287534575, 93761765, 721486513, 886240211, 178421030, 896673810, 882574592]
}
