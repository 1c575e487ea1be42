// A ring is a circle that the volunteer has started, with its agreements and handovers.
import json { Json }
import time { Date }
import ./circle { Circle, Trade }
import ./ids { MemberId }
import ./refusal { Refusal }

// Why a ring was called off.
pub type Cause =
  | declined(MemberId)       // This person no longer wanted what they'd have got.
  | withdrew_item(MemberId)  // This person took their item off offer.
  | left_club(MemberId)
  | canceled  // The volunteer stopped it.

pub type Stage = agreeing | final | completed(on: Date) | called_off(on: Date, cause: Cause)

pub type Ring {
  pub readonly circle: Circle,
  pub readonly started_on: Date,
  pub readonly stage: Stage = :agreeing,
  pub readonly agreed: Set<MemberId> = Set(),
  pub readonly handed_over: Set<MemberId> = Set(),
}
  // A ring is final when every member has agreed, and not before.
  claim if @stage is :final | :completed(_) { is_everyone(@circle, @agreed) }
  claim if @stage is :agreeing { not is_everyone(@circle, @agreed) }
  // Nobody has parted with an item in a ring that isn't final, or that was called off.
  claim if @stage is :agreeing | :called_off(_, _) { is_nobody(@circle, @handed_over) }
  // A ring is completed when everyone has handed over, and not before.
  claim (@stage is :completed(_)) == is_everyone(@circle, @handed_over)
  // Agreements are only ever recorded one at a time, by name.
  claim every method except [set_agreed] { identical(@agreed, old @agreed) }
  claim every method except [set_handed_over] { identical(@handed_over, old @handed_over) }
  claim every method {
    identical(@circle, old @circle) and @started_on == old @started_on
  }

pub Ring is Json

fn is_everyone(circle: Circle, members: Set<MemberId>) -> Bool {
  circle.trades.all(trade => members.has(trade.member))
}

fn is_nobody(circle: Circle, members: Set<MemberId>) -> Bool {
  not circle.trades.any(trade => members.has(trade.member))
}

pub fn Ring.new(take circle: Circle, today: Date) -> Ring {
  claim result.stage is :agreeing and result.agreed.is_empty()

  Ring { circle, started_on: today }
}

pub fn Ring.is_active(self) -> Bool { @stage is :agreeing | :final }

// A completed ring keeps its items for good, so that they can't be traded again.
pub fn Ring.holds_items(self) -> Bool { @stage is not :called_off(_, _) }

pub fn Ring.had_withdrawal(self) -> Bool {
  @stage is :called_off(_, cause) and cause is not :canceled
}

pub fn Ring.ended_on(self) -> Date? {
  match @stage {
    :completed(day) | :called_off(day, _) => day
    :agreeing | :final => none
  }
}

pub fn Ring.can_call_off(self) -> Bool {
  spec is_untouched = every trade in @circle.trades { not @handed_over.has(trade.member) }
  claim result == (@stage is :agreeing or (@stage is :final and is_untouched))

  @is_active() and is_nobody(@circle, @handed_over)
}

// Records or takes back one person's agreement. The last agreement makes the ring final.
pub fn Ring.set_agreed(edit self, member: MemberId, has_agreed: Bool) {
  claim succeeds == (old @stage is :agreeing and @circle.has_member(member))
  claim if fails { identical(self, old self) } else { @agreed.has(member) == has_agreed }

  // Nobody agrees on another's behalf.
  claim every other: MemberId {
    other == member or @agreed.has(other) == (old @agreed).has(other)
  }

  if @stage is not :agreeing { fail Refusal.ring_has_moved_on }
  if not @circle.has_member(member) { fail Refusal.not_found }

  if has_agreed { _ = @agreed.add(member) } else { _ = @agreed.swap_remove(member) }
  if is_everyone(@circle, @agreed) { @stage = :final }
}

// Records that one person's item was handed over, or that it's back with them. The last handover
// completes the ring.
pub fn Ring.set_handed_over(edit self, member: MemberId, is_handed_over: Bool, today: Date) {
  claim succeeds == (old @stage is :final and @circle.has_member(member))
  claim if fails { identical(self, old self) } else { @handed_over.has(member) == is_handed_over }
  claim every other: MemberId {
    other == member or @handed_over.has(other) == (old @handed_over).has(other)
  }

  if @stage is not :final { fail Refusal.ring_has_moved_on }
  if not @circle.has_member(member) { fail Refusal.not_found }

  if is_handed_over { _ = @handed_over.add(member) } else { _ = @handed_over.swap_remove(member) }
  if is_everyone(@circle, @handed_over) { @stage = :completed(today) }
}

pub fn Ring.call_off(edit self, cause: Cause, today: Date) {
  claim succeeds == (old self).can_call_off()
  claim if fails { identical(self, old self) } else { @stage == :called_off(today, cause) }

  if not @is_active() { fail Refusal.ring_has_moved_on }
  if not @can_call_off() { fail Refusal.handovers_begun }
  @stage = :called_off(today, cause)
}

// The next three say all that a step does to a ring, for the club's claims. Where they leave the
// stage open, the claims on Ring settle it.
pub spec fn records_agreement(was: Ring, now: Ring, member: MemberId, has_agreed: Bool) -> Bool {
  changes_one(was.agreed, now.agreed, member, has_agreed)
    and identical(now.handed_over, was.handed_over)
    and now.stage is :agreeing | :final
}

pub spec fn records_handover(
  was: Ring,
  now: Ring,
  member: MemberId,
  is_done: Bool,
  day: Date,
) -> Bool {
  changes_one(was.handed_over, now.handed_over, member, is_done)
    and identical(now.agreed, was.agreed)
    and (now.stage is :final or now.stage == :completed(day))
}

pub spec fn records_calling_off(was: Ring, now: Ring, cause: Cause, day: Date) -> Bool {
  identical(now.agreed, was.agreed)
    and identical(now.handed_over, was.handed_over)
    and now.stage == :called_off(day, cause)
}

spec fn changes_one(was: Set<MemberId>, now: Set<MemberId>, member: MemberId, is_in: Bool) -> Bool {
  now.has(member) == is_in
    and every other: MemberId { other == member or now.has(other) == was.has(other) }
}

// Nobody parts with an item unless everyone has agreed and the ring is going ahead.
pub proof fn nobody_gives_in_vain(ring: Ring, mine: Trade, yours: Trade) {
  require ring.circle.trades.has(mine) and ring.circle.trades.has(yours)
  claim if ring.handed_over.has(mine.member) { ring.stage is :final | :completed(_) }
  claim if ring.stage is :final | :completed(_) { ring.agreed.has(yours.member) }
}
