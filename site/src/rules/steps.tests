// Runs a club through whatever a volunteer might do, and checks it after each step.
import json
import random
import ./club { Club, Wish, wish_for }
import ./helpers { today }
import ./plan
import ./questions
import ./random_clubs {
  Action, RequestAction, act, act_on_requests, club_with_requests, random_club,
}

test "those who left or said no stay out of rings, and the club can always be read back" (
  seed: u64,
  steps: List<(Action, u8)>,
) {
  var club = random_club(seed, 5, 7, 25)
  act(edit club, :start, 0, today)
  for (action, pick) in steps {
    act(edit club, action, Int(pick), today) catch _ {}

    active = club.rings.values().filter(ring => ring.is_active()).map(ring => ring.circle)
    for trade in (active + plan.propose(club).circles).flat_map(circle => circle.trades) {
      expect not club.member(trade.member).has_left and not club.turned_down.has(wish_for(trade))
    }

    expect json.try_decode<Club>(json.encode(club)) == club
  }
}

test "a thing that someone withdrew over isn't proposed to them, or asked about, until they wish" (
  seed: u64,
  steps: List<(Action, u8)>,
) {
  var club = random_club(seed, 4, 9, 45), refused = Set<Wish>()
  opening: List<(Action, u8)> = [(:start_one, u8.wrap(seed)), (:decline, 1)]
  for (action, pick) in opening + steps {
    before = copy club
    act(edit club, action, Int(pick), today) catch _ {}

    if action is :wish { refused.retain(wish => not club.wishes.has(wish)) }
    for id, ring in club.rings {
      if ring.stage is :called_off(_, :declined(member)) and before.ring(id).is_active() {
        for trade in ring.circle.trades.filter(it => it.member == member) {
          refused.extend(club.items_of(member).map(gives => Wish { gives, gets: trade.gets }))
        }
      }
    }

    proposal = plan.propose(club)
    asked = questions.worth_asking(club, proposal, 9).map(question => question.circle)
    for trade in (proposal.circles + asked).flat_map(circle => circle.trades) {
      expect not refused.has(wish_for(trade))
    }
  }
}

test "whatever is done to a club with requests, it can be read back, and no met request changes" (
  seed: u64,
  steps: List<(Action, RequestAction, u16)>,
) {
  var club = club_with_requests(seed)
  for (action, change, pick) in steps {
    met = copy club.met_requests
    act(edit club, action, Int(pick), today) catch _ {}
    act_on_requests(edit club, change, Int(pick)) catch _ {}
    expect json.try_decode<Club>(json.encode(club)) == club
    expect met.all((item, was) => club.met_requests.get(item) == was)
  }
}

// A saved club has its kinds as quoted text, so replacing that is a plain model of a rename.
fn expect_only_a_new_name(club: Club, kind: Str, name: Str) {
  var renamed = copy club
  renamed.rename_kind(kind, name)
  expect json.encode(renamed) == json.encode(club).replace(json.quote(kind), json.quote(name))
  for steps in [0, 100_000] {
    expect plan.propose(renamed, steps: steps) == plan.propose(club, steps: steps)
  }
}

test "a name that no other kind has changes nothing else, and leaves the proposals in order" (
  seed: u64,
) {
  club = club_with_requests(seed)
  for kind in club.kinds() { expect_only_a_new_name(club, kind, each("Axe", "Zither")) }
}

test "that's so in a club that's too tangled to search in full" {
  var club = random_club(1, 30, 60, 0), rng = random.new(1)
  for action in [RequestAction.set_kind, :add] {
    for _ in 0..200 {
      act_on_requests(edit club, action, rng.below(10_000)) catch :request_taken {}
    }
  }

  expect not plan.propose(club).is_best
  expect_only_a_new_name(club, each("Tent", "Bike", "Lamp"), "Shelter")
}
