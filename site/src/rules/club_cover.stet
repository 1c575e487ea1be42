// What requests mean for rings: the trades that they cover, and their limit of one at a time.
part of club

// Returns the request that this item would answer for a member, whether or not they've made it.
fn request_for(member: MemberId, gets: ItemId, items: Map<ItemId, Item>) -> Request? {
  item = try items.get(gets)
  Request { member, kind: try item.listing.kind }
}

fn is_requested(
  trade: Trade,
  items: Map<ItemId, Item>,
  requests: Map<Request, Set<ItemId>>,
) -> Bool {
  request = request_for(trade.member, trade.gets, items) else return false
  requests.get(request) is some(gives) and gives.has(trade.gives)
}

fn was_requested(trade: Trade, items: Map<ItemId, Item>, met: Map<ItemId, MetRequest>) -> Bool {
  was = met.get(trade.gets) else return false
  request_for(trade.member, trade.gets, items) == was.request and was.gives.has(trade.gives)
}

// Whether two trades bring one person the same kind of item.
fn are_alike(a: Trade, b: Trade, items: Map<ItemId, Item>) -> Bool {
  a.member == b.member
    and request_for(a.member, a.gets, items) is some(request)
    and request_for(b.member, b.gets, items) == request
}

// Returns the open request that a member's getting this item would meet.
pub fn Club.request_served(self, member: MemberId, gets: ItemId) -> Request? {
  request = try request_for(member, gets, @items)
  if @requests.has(request) { request } else { none }
}

// Whether an open request counts as this wish.
pub fn Club.covers(self, wish: Wish) -> Bool {
  claim result == is_covered(self, wish)

  member = (@items.get(wish.gives) else return false).owner
  is_requested(Trade { member, gives: wish.gives, gets: wish.gets }, @items, @requests)
    and @items.get(wish.gets)?.owner != member
    and not @turned_down.has(wish)
    and not @withdrawn_over(wish.gets).has(member)
}

// Whether the owner of one item would take another for it, by name or by kind.
pub fn Club.accepts(self, wish: Wish) -> Bool { @wishes.has(wish) or @covers(wish) }

// Returns the wishes, and then the other trades that requests cover.
pub fn Club.accepted_trades(self) -> List<Wish> {
  claim every wish: Wish {
    result.has(wish) == (@wishes.has(wish) or is_covered(self, wish))
  }

  var trades = @wishes.keys()
  for gets, _ in @items {
    invariant every wish: Wish {
      trades.has(wish)
        == (@wishes.has(wish) or (is_covered(self, wish) and not _rest.has(wish.gets)))
    }

    trades.append(@requested_trades(gets))
  }

  trades
}

// Returns the trades for this item that rest on a request alone.
fn Club.requested_trades(self, gets: ItemId) -> List<Wish> {
  claim every wish: Wish {
    result.has(wish) == (wish.gets == gets and is_covered(self, wish) and not @wishes.has(wish))
  }

  item = @items.get(gets) else return []
  kind = item.listing.kind else return []
  refusers = @withdrawn_over(gets)
  var trades = List<Wish>()
  for request, listed in @requests {
    invariant every wish: Wish {
      trades.has(wish)
        == (wish.gets == gets
          and is_covered(self, wish)
          and not @wishes.has(wish)
          and not _rest.has(Request { member: @items[wish.gives].owner, kind }))
    }

    if request.kind == kind and request.member != item.owner and not refusers.has(request.member) {
      trades.append(@unanswered(listed, gets))
    }
  }

  trades
}

// Returns the trades of these items for another that are neither a wish nor a no.
fn Club.unanswered(self, listed: Set<ItemId>, gets: ItemId) -> List<Wish> {
  claim every wish: Wish {
    result.has(wish)
      == (wish.gets == gets
        and listed.has(wish.gives)
        and not @wishes.has(wish)
        and not @turned_down.has(wish))
  }

  trades = listed.keys().map(gives => Wish { gives, gets })
  trades.filter(wish => not @wishes.has(wish) and not @turned_down.has(wish))
}

// Returns the members who have withdrawn from a ring because they no longer wanted this item.
fn Club.withdrawn_over(self, item: ItemId) -> Set<MemberId> {
  claim every member: MemberId { result.has(member) == withdrew_over(self, member, item) }

  var members = Set<MemberId>()
  for _, ring in @rings {
    :called_off(_, :declined(member)) = ring.stage else continue
    if ring.circle.trades.any(it => it.member == member and it.gets == item) { members.add(member) }
  }

  members
}

// Whether these circles would each bring someone an item for the same open request.
pub fn Club.serve_one_request(self, a: Circle, b: Circle) -> Bool {
  claim result == any mine in a.trades {
    any theirs in b.trades { is_second(self, mine, theirs) }
  }

  a.trades.any(mine => {
    b.trades.any(theirs => are_alike(mine, theirs, @items))
      and @request_served(mine.member, mine.gets) is not none
  })
}

// Whether starting one of these circles would rule out the other.
pub fn Club.clash(self, a: Circle, b: Circle) -> Bool { a.overlaps(b) or @serve_one_request(a, b) }

// Returns the open requests that an active ring or one of these proposals would meet.
pub fn Club.requests_in_hand(self, proposed: [Circle]) -> Set<Request> {
  claim every request: Request {
    result.has(request)
      == (@requests.has(request)
        and ((any _, ring in @rings { ring.is_active() and brings(self, ring.circle, request) })
          or any circle in proposed { brings(self, circle, request) }))
  }

  var requests = Set<Request>()
  for _, ring in @rings {
    if ring.is_active() { requests.extend(@requests_met_by(ring.circle)) }
  }

  for circle in proposed { requests.extend(@requests_met_by(circle)) }
  requests
}

pub fn Club.requests_met_by(self, circle: Circle) -> List<Request> {
  claim every request: Request {
    result.has(request) == (@requests.has(request) and brings(self, circle, request))
  }

  circle.trades.filter_map(trade => @request_served(trade.member, trade.gets))
}

// Whether a trade could go into a new ring, if it's accepted and its items are free.
pub fn Club.allows(self, wish: Wish, in_hand: Set<Request>) -> Bool {
  request = request_for(@item(wish.gives).owner, wish.gets, @items)
  @can_deliver(wish) and not (request is some(it) and in_hand.has(it))
}

// The rest say the same for claims, without any of the code above.
spec fn kind_of(club: Club, id: ItemId) -> Text? { (try club.items.get(id)).listing.kind }

spec fn is_covered(club: Club, wish: Wish) -> Bool {
  (some(given), some(gotten)) =
    (club.items.get(wish.gives), club.items.get(wish.gets)) else return false
  kind = gotten.listing.kind else return false
  listed = club.requests.get(Request { member: given.owner, kind }) else return false
  listed.has(wish.gives)
    and gotten.owner != given.owner
    and not club.turned_down.has(wish)
    and not withdrew_over(club, given.owner, wish.gets)
}

spec fn withdrew_over(club: Club, member: MemberId, item: ItemId) -> Bool {
  any _, ring in club.rings {
    ring.stage is :called_off(_, :declined(who))
      and who == member
      and any trade in ring.circle.trades { trade.member == member and trade.gets == item }
  }
}

// These trades bring one person two items of a kind for which they have an open request.
pub spec fn is_second(club: Club, a: Trade, b: Trade) -> Bool {
  kind = kind_of(club, a.gets) else return false
  a.member == b.member
    and kind_of(club, b.gets) == kind
    and club.requests.has(Request { member: a.member, kind })
}
