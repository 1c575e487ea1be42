// The ways to back out. Each calls off the rings that it affects, which frees their other items.
part of club

// The volunteer stops a ring. Nobody's wishes change, so it may be proposed again.
pub fn Club.cancel_ring(edit self, id: RingId, today: Date) {
  claim succeeds == ((old @rings).get(id) is some(was) and was.can_call_off())
  claim if fails { identical(self, old self) } else { changes_only_ring(old self, self, id) }
  claim if succeeds {
    records_calling_off((old @rings)[id], @rings[id], :canceled, today)
  }

  @call_off(id, :canceled, today)
}

// A member no longer wants what the ring would bring them. That's a no to it in exchange for each
// item that they have in the register, so that no other ring brings it to them.
pub fn Club.decline(edit self, id: RingId, member: MemberId, today: Date) {
  claim succeeds
    == ((old @rings).get(id) is some(was) and was.can_call_off() and was.circle.has_member(member))
  claim if fails { identical(self, old self) }
  claim keeps_people(old self, self) and identical(@items, old @items)
  claim keeps_other_rings(old self, self, id)
  claim if succeeds {
    records_calling_off((old @rings)[id], @rings[id], :declined(member), today)
  }

  claim if succeeds {
    every theirs in (old @rings)[id].circle.trades {
      if theirs.member == member { records_refusal(old self, self, member, theirs.gets) }
    }
  }

  // No ring could now bring them that item, whatever they'd give for it.
  claim if succeeds {
    every theirs in (old @rings)[id].circle.trades {
      every later: Trade {
        if theirs.member == member and later.member == member and later.gets == theirs.gets {
          not is_possible(self, later)
        }
      }
    }
  }

  ring = @rings.get(id) else fail Refusal.not_found
  trade = ring.circle.trades.first_where(it => it.member == member) else fail Refusal.not_found
  refused = @trades_for(member, trade.gets)
  prove every other_id, other in @rings {
    if ring.holds_items() and other.holds_items() and other_id != id {
      every theirs in other.circle.trades { theirs.gets != trade.gets }
    }
  }

  @call_off(id, :declined(member), today)
  @wishes.remove_all(refused)
  prove every wish: Wish {
    @wishes.has(wish) == ((old @wishes).has(wish) and not refused.has(wish))
  }

  @turned_down.add_all(refused)
  prove every wish: Wish {
    @turned_down.has(wish) == ((old @turned_down).has(wish) or refused.has(wish))
  }
}

// Returns each trade by which a member could get an item, whether or not they wish for it.
fn Club.trades_for(self, member: MemberId, gets: ItemId) -> Set<Wish> {
  claim every wish: Wish {
    result.has(wish) == (wish.gets == gets and @items.get(wish.gives)?.owner == member)
  }

  var trades = Set<Wish>()
  for gives, item in @items {
    invariant every wish: Wish {
      trades.has(wish)
        == (wish.gets == gets
          and @items.get(wish.gives)?.owner == member
          and not _rest.has(wish.gives))
    }

    if item.owner == member { trades.add(Wish { gives, gets }) }
  }

  trades
}

pub fn Club.withdraw_item(edit self, id: ItemId, today: Date) {
  claim succeeds == can_take_off_offer(old self, id)
  claim if fails { identical(self, old self) }
  claim if succeeds {
    records_withdrawal(old self, self, id, :withdrew_item(@items[id].owner), today)
  }

  owner = (@items.get(id) else fail Refusal.not_found).owner
  @take_off_offer(id, :withdrew_item(owner), today)
}

// The item's wait starts again, since it wasn't waiting while it was withdrawn.
pub fn Club.offer_again(edit self, id: ItemId, today: Date) {
  edit item = @items.get(id) else fail Refusal.not_found
  if @members.get(item.owner)?.has_left == true { fail Refusal.member_has_left }
  if not item.is_withdrawn { return }

  item.is_withdrawn = false
  item.listing.offered_on = today
}

// Withdraws all that a member hasn't swapped, or nothing if one of their rings has to be finished.
pub fn Club.leave(edit self, member: MemberId, today: Date) {
  spec is_free_to_go = every _, ring in old @rings {
    if is_under_way_for(ring, member) { ring.can_call_off() }
  }

  claim succeeds == ((old @members).has(member) and is_free_to_go)
  claim if fails {
    identical(self, old self)
  } else {
    records_membership(old self, self, member, true)
  }

  claim keeps_wishes(old self, self)
  claim if succeeds {
    every id, item in old @items {
      @items.get(id)
        == Item { ..item, is_withdrawn: item.is_withdrawn or still_owns(old self, member, id) }
    }
  }

  claim if succeeds {
    every id, ring in old @rings {
      @rings.get(id) is some(now)
        and if is_under_way_for(ring, member) {
          records_calling_off(ring, now, :left_club(member), today)
        } else {
          identical(now, ring)
        }
    }
  }

  if not @members.has(member) { fail Refusal.not_found }

  if @rings.any((_, ring) => is_under_way_for(ring, member) and not ring.can_call_off()) {
    fail Refusal.handovers_begun
  }

  ids = @items.keys()
  for at, id in ids {
    invariant keeps_people(old self, self) and keeps_wishes(old self, self)
    invariant every other: ItemId { was_swapped(other, @rings) == was_swapped(other, old @rings) }
    invariant every other, _ in @items { (old @items).has(other) }
    invariant every ring_id, _ in @rings { (old @rings).has(ring_id) }
    invariant every other, item in old @items {
      @items.get(other) == Item {
        ..item,
        is_withdrawn: item.is_withdrawn
          or (ids[..at].has(other) and still_owns(old self, member, other)),
      }
    }

    invariant every ring_id, ring in old @rings {
      @rings.get(ring_id) is some(now)
        and (identical(now, ring)
          or (is_under_way_for(ring, member)
            and records_calling_off(ring, now, :left_club(member), today)))
    }

    if @item(id).owner == member and not @is_swapped(id) {
      prove every _, ring in @rings {
        if ring.holds_items() and ring.circle.has_item(id) { is_under_way_for(ring, member) }
      }

      prove can_take_off_offer(self, id)
      @take_off_offer(id, :left_club(member), today)
    }
  }

  prove every id, item in @items {
    item.owner != member or item.is_withdrawn or was_swapped(id, @rings)
  }

  prove every _, ring in @rings {
    every trade in ring.circle.trades {
      not (ring.is_active() and was_swapped(trade.gives, @rings))
    }
  }

  prove every _, ring in @rings { not is_under_way_for(ring, member) }
  @members[member].has_left = true
}

fn is_under_way_for(ring: Ring, member: MemberId) -> Bool {
  claim result
    == (ring.stage is :agreeing | :final
      and any trade in ring.circle.trades { trade.member == member })

  ring.is_active() and ring.circle.has_member(member)
}

spec fn still_owns(club: Club, member: MemberId, id: ItemId) -> Bool {
  club.items.get(id)?.owner == member and not was_swapped(id, club.rings)
}

pub fn Club.rejoin(edit self, id: MemberId) {
  claim succeeds == (old @members).has(id)
  claim if fails {
    identical(self, old self)
  } else {
    records_membership(old self, self, id, false)
  }

  claim identical(@items, old @items) and keeps_wishes(old self, self)

  edit member = @members.get(id) else fail Refusal.not_found
  member.has_left = false
}

fn Club.take_off_offer(edit self, id: ItemId, cause: Cause, today: Date) {
  claim succeeds == can_take_off_offer(old self, id)
  claim if fails { identical(self, old self) }
  claim if succeeds { records_withdrawal(old self, self, id, cause, today) }
  claim every other: ItemId { was_swapped(other, @rings) == was_swapped(other, old @rings) }

  if @ring_holding(id) is some(ring) { @call_off(ring, cause, today) }
  prove every _, ring in @rings { not (ring.holds_items() and ring.circle.has_item(id)) }

  edit item = @items.get(id) else fail Refusal.not_found
  item.is_withdrawn = true
}

fn Club.call_off(edit self, id: RingId, cause: Cause, today: Date) {
  edit ring = @rings.get(id) else fail Refusal.not_found
  ring.call_off(cause, today)
}

// Nobody is left waiting on a person who has gone, or on a trade that was turned down.
pub proof fn nobody_waits_in_vain(club: Club, id: RingId, trade: Trade) {
  require club.rings.get(id) is some(ring) and ring.circle.trades.has(trade)
  require club.rings.get(id)?.stage is some(:agreeing | :final)
  claim club.members.get(trade.member)?.has_left == false
  claim not club.turned_down.has(Wish { gives: trade.gives, gets: trade.gets })

  prove not was_swapped(trade.gives, club.rings)
}
