// Starting rings and seeing them through.
part of club

// Returns the ring that an item is in, or was swapped in.
pub fn Club.ring_holding(self, item: ItemId) -> RingId? {
  for id, ring in @rings {
    if ring.holds_items() and ring.circle.has_item(item) { return id }
  }

  none
}

pub fn Club.is_swapped(self, item: ItemId) -> Bool { was_swapped(item, @rings) }

// Returns the items that can go into a new ring, in the order in which they were recorded.
pub fn Club.free_items(self) -> List<ItemId> {
  var held = Set<ItemId>()
  for _, ring in @rings {
    if ring.holds_items() { held.extend(ring.circle.trades.map(trade => trade.gives)) }
  }

  @items.keys().filter(id => not @item(id).is_withdrawn and not held.has(id))
}

// Whether an item can get to the owner of another.
pub fn Club.can_deliver(self, wish: Wish) -> Bool {
  not @item(wish.gets).listing.is_bulky or @owner(wish.gets).office == @owner(wish.gives).office
}

// Returns the trades in a ring that are still waiting for a bulky item from another office.
pub fn Club.stranded_trades(self, ring: Ring) -> List<Trade> {
  ring.circle.trades.filter(trade => {
    not @can_deliver(wish_for(trade)) and not ring.handed_over.has(@item(trade.gets).owner)
  })
}

pub fn Club.circle_through(self, items: [ItemId]) -> Circle? {
  Circle.of(items.map(id => (@item(id).owner, id)))
}

// These three say when a ring can start, without any of the code that decides it.
spec fn is_free(club: Club, id: ItemId) -> Bool {
  club.items.get(id)?.is_withdrawn == false and every _, ring in club.rings {
    ring.stage is :called_off(_, _) or every trade in ring.circle.trades { trade.gives != id }
  }
}

spec fn is_possible(club: Club, trade: Trade) -> Bool {
  (some(given), some(gotten)) =
    (club.items.get(trade.gives), club.items.get(trade.gets)) else return false
  wish = Wish { gives: trade.gives, gets: trade.gets }
  is_near = club.members.get(given.owner)?.office == club.members.get(gotten.owner)?.office
  given.owner == trade.member
    and (club.wishes.has(wish) or is_covered(club, wish))
    and (is_near or not gotten.listing.is_bulky)
}

spec fn is_barred(club: Club, trade: Trade) -> Bool {
  any _, ring in club.rings {
    ring.stage is :agreeing | :final
      and any other in ring.circle.trades { is_second(club, trade, other) }
  }
}

pub fn Club.can_start(self, circle: Circle) -> Bool {
  claim result == every trade in circle.trades {
    is_free(self, trade.gives) and is_possible(self, trade) and not is_barred(self, trade)
  }

  circle.trades.all(trade => is_offered(trade, @items) and @accepts(wish_for(trade)))
    and circle.trades.all(trade => @can_deliver(wish_for(trade)))
    and not @rings.any((_, ring) => ring.holds_items() and ring.circle.overlaps(circle))
    and not @rings.any((_, ring) => ring.is_active() and @serve_one_request(circle, ring.circle))
}

pub fn Club.start_ring(edit self, circle: Circle, today: Date) -> RingId {
  claim succeeds == (old self).can_start(circle)
  claim if fails { identical(self, old self) }
  claim if succeeds { @rings.get(result) is some(ring) and ring.circle == circle }
  claim if succeeds { @rings.get(result) is some(ring) and ring.agreed.is_empty() }
  claim if succeeds {
    not (old @rings).has(result) and changes_only_ring(old self, self, result)
  }

  // While someone's request is open, no new ring puts a second item of that kind on its way to
  // them.
  claim if succeeds {
    every request, _ in @requests {
      every id, ring in @rings {
        if id != result and ring.is_active() and brings(self, ring.circle, request) {
          not brings(self, circle, request)
        }
      }
    }
  }

  if not @can_start(circle) { fail Refusal.ring_unavailable }

  // If someone would get a second item of a kind, they have no open request that either could rest
  // on.
  prove every _, ring in @rings {
    every theirs in ring.circle.trades {
      every mine in circle.trades {
        if ring.is_active() and are_alike(mine, theirs, @items) {
          not is_second(self, mine, theirs)
            and not is_requested(mine, @items, @requests)
            and not is_requested(theirs, @items, @requests)
            and @wishes.has(wish_for(mine))
            and @wishes.has(wish_for(theirs))
        }
      }
    }
  }

  prove every request, _ in @requests {
    every _, ring in @rings {
      not (ring.is_active()
        and brings(self, ring.circle, request)
        and brings(self, circle, request))
    }
  }

  id = RingId(@take_id())
  @rings[id] = Ring(circle, today)
  id
}

pub fn Club.set_agreed(edit self, id: RingId, member: MemberId, has_agreed: Bool) {
  claim succeeds
    == ((old @rings).get(id) is some(was)
      and was.stage is :agreeing
      and was.circle.has_member(member))
  claim if fails { identical(self, old self) } else { changes_only_ring(old self, self, id) }
  claim if succeeds {
    records_agreement((old @rings)[id], @rings[id], member, has_agreed)
  }

  edit ring = @rings.get(id) else fail Refusal.not_found
  ring.set_agreed(member, has_agreed)
}

pub fn Club.set_handed_over(
  edit self,
  id: RingId,
  member: MemberId,
  is_handed_over: Bool,
  today: Date,
) {
  claim succeeds
    == ((old @rings).get(id) is some(was) and was.stage is :final and was.circle.has_member(member))
  claim if fails { identical(self, old self) } else { changes_only_ring(old self, self, id) }
  claim if succeeds {
    records_handover((old @rings)[id], @rings[id], member, is_handed_over, today)
  }

  // Completing a ring meets just the requests for the kinds that it brings, and nothing else does.
  claim every request: Request {
    if succeeds and @rings[id].stage is :completed(_) and brings(self, @rings[id].circle, request) {
      not @requests.has(request)
    } else {
      identical(@requests.get(request), (old @requests).get(request))
    }
  }

  claim if succeeds and @rings[id].stage is :completed(_) {
    has_met(
      @rings[id].circle.trades,
      @items,
      old @requests,
      @requests,
      old @met_requests,
      @met_requests,
    )
  } else {
    identical(@met_requests, old @met_requests)
  }

  // No other ring rests on a request that this one would meet.
  prove every other_id, other in @rings {
    if other_id != id and other.is_active() and @rings.get(id) is some(this) and this.is_active() {
      every theirs in other.circle.trades {
        @wishes.has(wish_for(theirs)) or every mine in this.circle.trades {
          request_for(mine.member, mine.gets, @items)
            != request_for(theirs.member, theirs.gets, @items)
        }
      }
    }
  }

  edit ring = @rings.get(id) else fail Refusal.not_found
  ring.set_handed_over(member, is_handed_over, today)
  if ring.stage is :completed(_) {
    meet(ring.circle, @items, edit @requests, edit @met_requests)
  }
}

fn meet(
  circle: Circle,
  items: Map<ItemId, Item>,
  edit requests: Map<Request, Set<ItemId>>,
  edit met: Map<ItemId, MetRequest>,
) {
  claim has_met(circle.trades, items, old requests, requests, old met, met)

  for at, trade in circle.trades {
    invariant has_met(circle.trades[..at], items, old requests, requests, old met, met)

    request = request_for(trade.member, trade.gets, items) else continue
    gives = requests.swap_remove(request) else continue
    met[trade.gets] = MetRequest { request, gives }
  }
}

// The open requests that these trades answer have moved to the met ones, and nothing else has
// changed.
spec fn has_met(
  trades: [Trade],
  items: Map<ItemId, Item>,
  was_open: Map<Request, Set<ItemId>>,
  open: Map<Request, Set<ItemId>>,
  was_met: Map<ItemId, MetRequest>,
  met: Map<ItemId, MetRequest>,
) -> Bool {
  (every request: Request {
    if any trade in trades { request_for(trade.member, trade.gets, items) == request } {
      not open.has(request)
    } else {
      identical(open.get(request), was_open.get(request))
    }
  })
    and (every trade in trades {
      if request_for(trade.member, trade.gets, items) is some(request)
          and was_open.get(request) is some(gives) {
        identical(met.get(trade.gets), some(MetRequest { request, gives }))
      } else {
        identical(met.get(trade.gets), was_met.get(trade.gets))
      }
    })
    and every id: ItemId {
      (any trade in trades { trade.gets == id }) or identical(met.get(id), was_met.get(id))
    }
}

spec fn brings(club: Club, circle: Circle, request: Request) -> Bool {
  any trade in circle.trades {
    trade.member == request.member and kind_of(club, trade.gets) == request.kind
  }
}

// Nobody is promised an item that someone else is promised too, or has already been given.
pub proof fn no_item_is_promised_twice(
  club: Club,
  a: RingId,
  b: RingId,
  mine: Trade,
  yours: Trade,
) {
  require club.rings.get(a) is some(ring) and ring.circle.trades.has(mine)
  require club.rings.get(a)?.stage is not some(:called_off(_, _))
  require club.rings.get(b) is some(ring) and ring.circle.trades.has(yours)
  require club.rings.get(b)?.stage is not some(:called_off(_, _))
  claim if mine.gets == yours.gets { a == b and mine == yours }
}

// Nobody is signed up to give away someone else's item, or to get one that they didn't ask for.
pub proof fn nobody_gets_a_surprise(club: Club, id: RingId, trade: Trade) {
  require club.rings.get(id) is some(ring) and ring.circle.trades.has(trade)
  require club.rings.get(id)?.stage is not some(:called_off(_, _))
  claim club.items.get(trade.gives)?.owner == trade.member
  claim club.wishes.has(Wish { gives: trade.gives, gets: trade.gets })
    or (kind_of(club, trade.gets) is some(kind)
      and if club.rings[id].stage is :completed(_) {
        club.met_requests.get(trade.gets) is some(met)
          and met.request == Request { member: trade.member, kind }
          and met.gives.has(trade.gives)
      } else {
        club.requests.get(Request { member: trade.member, kind })?.has(trade.gives) == true
      })
}
