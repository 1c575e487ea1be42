// Requests for any item of a kind.
part of club

fn is_offer_by(member: MemberId, gives: Set<ItemId>, items: Map<ItemId, Item>) -> Bool {
  not gives.is_empty() and gives.all(id => items.get(id)?.owner == member)
}

pub fn Club.add_request(edit self, member: MemberId, kind: Str, gives: Set<ItemId>) {
  claim succeeds
    == ((old @members).get(member)?.has_left == false
      and can_record_request(old self, member, kind, gives, none))
  claim if fails { identical(self, old self) }
  claim if succeeds { records_request(old self, self, member, kind, gives, none) }
  claim identical(self, Club { ..old self, requests: @requests })

  asker = @members.get(member) else fail Refusal.not_found
  if asker.has_left { fail Refusal.member_has_left }

  request = @tidy_request(member, kind, gives)
  if @requests.has(request) { fail Refusal.request_taken }
  @requests[request] = gives
}

pub fn Club.change_request(edit self, was: Request, kind: Str, gives: Set<ItemId>) {
  spec keeps_kind = (old self).kind_named(kind) == was.kind
  claim succeeds
    == ((old @requests).has(was)
      and can_record_request(old self, was.member, kind, gives, was)
      and every id: ItemId {
        if rests_on(old self, was, id) { keeps_kind and gives.has(id) }
      })

  claim if fails { identical(self, old self) }
  claim if succeeds {
    records_request(old self, self, was.member, kind, gives, was)
  }

  claim identical(self, Club { ..old self, requests: @requests })

  if not @requests.has(was) { fail Refusal.not_found }
  request = @tidy_request(was.member, kind, gives)
  if request != was and @requests.has(request) { fail Refusal.request_taken }
  committed = @items_committed(was)
  if committed.any(id => request != was or not gives.has(id)) { fail Refusal.request_in_ring }
  prove every _, ring in @rings {
    every trade in ring.circle.trades {
      if ring.is_active()
          and not @wishes.has(wish_for(trade))
          and request_for(trade.member, trade.gets, @items) == was {
        rests_on(self, was, trade.gives)
          and committed.has(trade.gives)
          and request == was
          and gives.has(trade.gives)
      }
    }
  }

  if request != was { @requests.swap_remove(was) }
  @requests[request] = gives
}

pub fn Club.remove_request(edit self, request: Request) {
  claim succeeds
    == ((old @requests).has(request) and every id: ItemId { not rests_on(old self, request, id) })
  claim if fails { identical(self, old self) } else { not @requests.has(request) }
  claim identical(self, Club { ..old self, requests: @requests })
  claim every other: Request {
    other == request or identical(@requests.get(other), (old @requests).get(other))
  }

  if not @requests.has(request) { fail Refusal.not_found }
  if not @items_committed(request).is_empty() { fail Refusal.request_in_ring }
  @requests.swap_remove(request)
}

// Returns the items that a request's member is giving in active rings that rest on it alone.
fn Club.items_committed(self, request: Request) -> List<ItemId> {
  claim every id: ItemId { result.has(id) == rests_on(self, request, id) }

  var committed = List<ItemId>()
  for id, _ in @items {
    invariant every done: ItemId {
      committed.has(done) == (rests_on(self, request, done) and not _rest.has(done))
    }

    if @is_committed(request, id) { committed.push(id) }
  }

  committed
}

fn Club.is_committed(self, request: Request, id: ItemId) -> Bool {
  claim result == rests_on(self, request, id)

  @rings.any((_, ring) => {
    ring.is_active() and ring.circle.trades.any(trade => {
      trade.gives == id
        and request_for(trade.member, trade.gets, @items) == request
        and not @wishes.has(wish_for(trade))
    })
  })
}

fn Club.tidy_request(self, member: MemberId, typed: Str, gives: Set<ItemId>) -> Request {
  kind = @kind_named(typed) else fail Refusal.blank_kind
  if not is_offer_by(member, gives, @items) { fail Refusal.nothing_to_give }
  Request { member, kind }
}
