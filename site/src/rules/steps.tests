// Runs a club through whatever a volunteer might do, and checks the rules that aren't proved.
import json
import ./club { Club, wish_for }
import ./helpers { today }
import ./ids { RingId }
import ./model { random_club }
import ./plan

type Action =
  | start
  | agree
  | hand_over
  | take_back
  | decline
  | cancel
  | withdraw
  | offer_again
  | leave
  | rejoin

fn act(edit club: Club, action: Action, pick: Size) {
  item = club.items.keys()[pick % club.items.size]
  match action {
    :start => for circle in plan.propose(club).circles { _ = club.start_ring(circle, today) }
    :withdraw => club.withdraw_item(item, today)
    :offer_again => club.offer_again(item, today)
    :leave => club.leave(club.item(item).owner, today)
    :rejoin => club.rejoin(club.item(item).owner)
    else => if club.ring_holding(item) is some(ring) { act_on_ring(edit club, action, ring, pick) }
  }
}

fn act_on_ring(edit club: Club, action: Action, ring: RingId, pick: Size) {
  members = club.ring(ring).circle.trades.map(trade => trade.member)
  member = members[pick % members.size]
  match action {
    :agree => for each in members { club.set_agreed(ring, each, true) }
    :hand_over => for each in members[pick % 2..] { club.set_handed_over(ring, each, true, today) }
    :take_back => club.set_handed_over(ring, member, false, today)
    :decline => club.decline(ring, member, today)
    else => club.cancel_ring(ring, today)
  }
}

test "those who left or said no stay out of rings, and the club can always be read back" (
  seed: u64,
  steps: List<(Action, u8)>,
) {
  var club = random_club(seed, 5, 7, 25)
  act(edit club, :start, 0)
  for (action, pick) in steps {
    act(edit club, action, Int(pick)) catch _ {}

    active = club.rings.values().filter(ring => ring.is_active()).map(ring => ring.circle)
    for trade in (active + plan.propose(club).circles).flat_map(circle => circle.trades) {
      expect not club.member(trade.member).has_left and not club.turned_down.has(wish_for(trade))
    }

    expect json.try_decode<Club>(json.encode(club)) == club
  }
}
