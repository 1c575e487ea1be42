// The ways in which someone can back out, and what would follow, so that the page can ask first.
import time { Date }
import ./club { Club }
import ./ids { ItemId, MemberId, RingId }
import ./refusal { Refusal }
import ./standing

pub type Withdrawal =
  | declines(RingId, MemberId)  // They no longer want what this ring would bring them.
  | keeps_item(ItemId)
  | leaves(MemberId)

pub type Preview = possible(after: Club, called_off: List<RingId>) | refused(Refusal)

pub fn Withdrawal.apply(self, edit club: Club, today: Date) {
  match self {
    :declines(ring, member) => club.decline(ring, member, today)
    :keeps_item(item) => club.withdraw_item(item, today)
    :leaves(member) => club.leave(member, today)
  }
}

pub fn Withdrawal.preview(self, club: Club, today: Date) -> Preview {
  var after = copy club
  @apply(edit after, today) catch refusal { return :refused(refusal) }
  called_off = standing.called_off_between(club, after)
  :possible(after, called_off)
}
