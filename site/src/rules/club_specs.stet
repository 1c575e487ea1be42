// The terms that the claims in the club's other parts are written in: when a change is allowed,
// what it records, and what it leaves alone. There's one lemma too, and none of this ever runs.
part of club

spec fn keeps_people(was: Club, now: Club) -> Bool {
  identical(now.offices, was.offices) and identical(now.members, was.members)
}

spec fn keeps_wishes(was: Club, now: Club) -> Bool {
  identical(now.wishes, was.wishes) and identical(now.turned_down, was.turned_down)
}

spec fn keeps_other_rings(was: Club, now: Club, id: RingId) -> Bool {
  every other: RingId {
    other == id or identical(now.rings.get(other), was.rings.get(other))
  }
}

spec fn keeps_other_wishes(was: Club, now: Club, wish: Wish) -> Bool {
  every other: Wish {
    other == wish
      or (now.wishes.has(other) == was.wishes.has(other)
        and now.turned_down.has(other) == was.turned_down.has(other))
  }
}

spec fn changes_only_ring(was: Club, now: Club, id: RingId) -> Bool {
  keeps_people(was, now)
    and identical(now.items, was.items)
    and keeps_wishes(was, now)
    and keeps_other_rings(was, now, id)
}

spec fn changes_only_wish(was: Club, now: Club, wish: Wish) -> Bool {
  keeps_people(was, now)
    and identical(now.items, was.items)
    and identical(now.rings, was.rings)
    and keeps_other_wishes(was, now, wish)
}

// This member has said no to an item in exchange for each of their own, and no other wish or no has
// changed.
spec fn records_refusal(was: Club, now: Club, member: MemberId, unwanted: ItemId) -> Bool {
  every wish: Wish {
    if wish.gets == unwanted and was.items.get(wish.gives)?.owner == member {
      now.turned_down.has(wish) and not now.wishes.has(wish)
    } else {
      now.wishes.has(wish) == was.wishes.has(wish)
        and now.turned_down.has(wish) == was.turned_down.has(wish)
    }
  }
}

// This member has left or come back, and nothing else about anyone has changed.
spec fn records_membership(was: Club, now: Club, id: MemberId, has_left: Bool) -> Bool {
  identical(now.offices, was.offices)
    and was.members.get(id) is some(member)
    and now.members.get(id) == Member { ..member, has_left }
    and every other: MemberId {
      other == id or now.members.get(other) == was.members.get(other)
    }
}

// A field that wasn't touched is exactly as it was, and any other has what was typed, trimmed.
spec fn records_typing(was: Str, typed: Str, now: Str) -> Bool {
  if typed == was { now == was } else { now == unicode.trim(typed) }
}

// The same goes for a kind, which takes the club's spelling.
spec fn tidies_kind(club: Club, was: Text?, typed: Text?, now: Text?) -> Bool {
  if typed == was { now == was } else { now == club.kind_named(typed else "") }
}

spec fn records_listing(club: Club, was: Item, typed: Listing, now: Item) -> Bool {
  records_typing(was.listing.name, typed.name, now.listing.name)
    and records_typing(was.listing.note, typed.note, now.listing.note)
    and tidies_kind(club, was.listing.kind, typed.kind, now.listing.kind)
    and now == Item {
      ..was,
      listing: Listing {
        ..typed,
        name: now.listing.name,
        note: now.listing.note,
        kind: now.listing.kind,
      },
    }
}

// Someone has agreed to get this item in a ring that's under way, or it has been swapped.
spec fn is_promised(club: Club, id: ItemId) -> Bool {
  any _, ring in club.rings {
    any trade in ring.circle.trades {
      trade.gets == id
        and (ring.stage is :completed(_)
          or (ring.stage is :agreeing | :final and ring.agreed.has(trade.member)))
    }
  }
}

// This item is in a ring that's under way, or it has been swapped.
spec fn is_held(club: Club, id: ItemId) -> Bool {
  any _, ring in club.rings {
    ring.stage is not :called_off(_, _) and any trade in ring.circle.trades { trade.gives == id }
  }
}

spec fn can_take_off_offer(club: Club, id: ItemId) -> Bool {
  club.items.has(id) and every _, ring in club.rings {
    if ring.holds_items() and ring.circle.has_item(id) { ring.can_call_off() }
  }
}

// This item is withdrawn, any ring that held it is called off, and nothing else has changed.
spec fn records_withdrawal(was: Club, now: Club, id: ItemId, cause: Cause, day: Date) -> Bool {
  keeps_people(was, now)
    and keeps_wishes(was, now)
    and (every other, item in was.items {
      now.items.get(other) == Item { ..item, is_withdrawn: item.is_withdrawn or other == id }
    })
    and every ring_id, ring in was.rings {
      now.rings.get(ring_id) is some(after)
        and if ring.holds_items() and ring.circle.has_item(id) {
          records_calling_off(ring, after, cause, day)
        } else {
          identical(after, ring)
        }
    }
}

// A request has a kind and items of its member's own, and isn't their second for that kind.
spec fn can_record_request(
  club: Club,
  member: MemberId,
  typed: Str,
  gives: Set<ItemId>,
  replaced: Request?,
) -> Bool {
  kind = club.kind_named(typed) else return false
  request = Request { member, kind }
  not gives.is_empty()
    and (every id in gives { club.items.get(id)?.owner == member })
    and (replaced == request or not club.requests.has(request))
}

// This request is open, any that it replaced is gone, and no other has changed.
spec fn records_request(
  was: Club,
  now: Club,
  member: MemberId,
  typed: Str,
  gives: Set<ItemId>,
  replaced: Request?,
) -> Bool {
  kind = was.kind_named(typed) else return false
  every request: Request {
    if request == Request { member, kind } {
      identical(now.requests.get(request), some(gives))
    } else if replaced == request {
      not now.requests.has(request)
    } else {
      identical(now.requests.get(request), was.requests.get(request))
    }
  }
}

// In an active ring, a request's member gives this item for one of that kind that they didn't name.
spec fn rests_on(club: Club, request: Request, gives: ItemId) -> Bool {
  any _, ring in club.rings {
    ring.stage is :agreeing | :final and any trade in ring.circle.trades {
      trade.member == request.member
        and trade.gives == gives
        and kind_of(club, trade.gets) == request.kind
        and not club.wishes.has(Wish { gives, gets: trade.gets })
    }
  }
}

spec fn keeps_kinds_in_rings(
  rings: Map<RingId, Ring>,
  was: Map<ItemId, Item>,
  now: Map<ItemId, Item>,
) -> Bool {
  every _, ring in rings {
    if ring.holds_items() {
      every trade in ring.circle.trades {
        request_for(trade.member, trade.gets, now) == request_for(trade.member, trade.gets, was)
      }
    }
  }
}

// What someone gets in a ring is what another gives, so it exists, and its kind is held.
proof fn gets_what_is_given(club: Club) {
  claim every _, ring in club.rings {
    every trade in ring.circle.trades {
      club.items.has(trade.gets) and (not ring.holds_items() or is_held(club, trade.gets))
    }
  }
}
