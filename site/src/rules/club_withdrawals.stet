// The ways to back out. Each calls off the rings that it affects, which frees their other items.
part of club

// The volunteer stops a ring. Nobody's wishes change, so it may be proposed again.
pub fn Club.cancel_ring(edit self, id: RingId, today: Date) {
  claim succeeds == ((old @rings).get(id) is some(was) and was.can_call_off())
  claim if fails { identical(self, old self) } else { changes_only_ring(old self, self, id) }
  claim if succeeds {
    records_calling_off((old @rings)[id], @rings[id], :canceled, today)
  }

  @call_off(id, :canceled, today)
}

// A member no longer wants what the ring would bring them. That wish goes, so that the same ring
// isn't proposed again.
pub fn Club.decline(edit self, id: RingId, member: MemberId, today: Date) {
  claim succeeds
    == ((old @rings).get(id) is some(was) and was.can_call_off() and was.circle.has_member(member))
  claim if fails { identical(self, old self) }
  claim keeps_people(old self, self) and identical(@items, old @items)
  claim keeps_other_rings(old self, self, id)
  claim if succeeds {
    records_calling_off((old @rings)[id], @rings[id], :declined(member), today)
  }

  claim if succeeds {
    every theirs in (old @rings)[id].circle.trades {
      if theirs.member == member {
        @turned_down.has(wish_for(theirs)) and keeps_other_wishes(old self, self, wish_for(theirs))
      }
    }
  }

  ring = @rings.get(id) else fail Refusal.not_found
  trade = ring.circle.trades.first_where(it => it.member == member) else fail Refusal.not_found
  wish = wish_for(trade)
  prove every theirs in ring.circle.trades { theirs.member != member or theirs == trade }
  prove ring.circle.has_item(wish.gives)
  prove every other_id, other in @rings {
    if ring.holds_items() and other_id != id { not relies_on(other, wish) }
  }

  @call_off(id, :declined(member), today)
  prove every _, other in @rings { not relies_on(other, wish) }
  @turn_down(wish)
}

pub fn Club.withdraw_item(edit self, id: ItemId, today: Date) {
  claim if succeeds { @items.get(id) is some(item) and item.is_withdrawn }

  owner = (@items.get(id) else fail Refusal.not_found).owner
  @take_off_offer(id, :withdrew_item(owner), today)
}

// The item's wait starts again, since it wasn't waiting while it was withdrawn.
pub fn Club.offer_again(edit self, id: ItemId, today: Date) {
  edit item = @items.get(id) else fail Refusal.not_found
  if @members.get(item.owner)?.has_left == true { fail Refusal.member_has_left }
  if not item.is_withdrawn { return }

  item.is_withdrawn = false
  item.listing.offered_on = today
}

// Withdraws all that a member hasn't swapped, or nothing if one of their rings has to be finished.
pub fn Club.leave(edit self, member: MemberId, today: Date) {
  if not @members.has(member) { fail Refusal.not_found }

  theirs = @rings.values().filter(ring => ring.is_active() and ring.circle.has_member(member))
  if not theirs.all(ring => ring.can_call_off()) { fail Refusal.handovers_begun }

  ids = @items.keys()
  for at, id in ids {
    invariant every other, item in @items {
      item.owner != member
        or item.is_withdrawn
        or was_swapped(other, @rings)
        or ids[at..].has(other)
    }

    if @item(id).owner == member and not @is_swapped(id) {
      @take_off_offer(id, :left_club(member), today)
    }
  }

  @members[member].has_left = true
}

pub fn Club.rejoin(edit self, id: MemberId) {
  edit member = @members.get(id) else fail Refusal.not_found
  member.has_left = false
}

fn Club.take_off_offer(edit self, id: ItemId, cause: Cause, today: Date) {
  claim every other: ItemId {
    if was_swapped(other, old @rings) { was_swapped(other, @rings) }
  }

  if @ring_holding(id) is some(ring) { @call_off(ring, cause, today) }
  prove every _, ring in @rings { not (ring.holds_items() and ring.circle.has_item(id)) }

  edit item = @items.get(id) else fail Refusal.not_found
  item.is_withdrawn = true
}

fn Club.call_off(edit self, id: RingId, cause: Cause, today: Date) {
  edit ring = @rings.get(id) else fail Refusal.not_found
  ring.call_off(cause, today)
}
