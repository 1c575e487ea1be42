// Runs a club through whatever a volunteer might do, and checks it after each step.
import json
import ./club { Club, wish_for }
import ./helpers { today }
import ./plan
import ./random_clubs { Action, act, random_club }

test "those who left or said no stay out of rings, and the club can always be read back" (
  seed: u64,
  steps: List<(Action, u8)>,
) {
  var club = random_club(seed, 5, 7, 25)
  act(edit club, :start, 0, today)
  for (action, pick) in steps {
    act(edit club, action, Int(pick), today) catch _ {}

    active = club.rings.values().filter(ring => ring.is_active()).map(ring => ring.circle)
    for trade in (active + plan.propose(club).circles).flat_map(circle => circle.trades) {
      expect not club.member(trade.member).has_left and not club.turned_down.has(wish_for(trade))
    }

    expect json.try_decode<Club>(json.encode(club)) == club
  }
}
