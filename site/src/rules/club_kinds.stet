// Kinds of item, such as Tent. A kind has no record of its own, and lasts while it's in use.
part of club

pub fn Club.kinds(self) -> List<Text> {
  claim every kind: Text { result.has(kind) == is_in_use(self, kind) }

  offered = @items.filter_map((_, item) => item.listing.kind)
  Set.of(offered + @requests.map((request, _) => request.kind)).keys()
}

// Returns the club's spelling of the kind that was typed, or none if that's blank.
pub fn Club.kind_named(self, typed: Str) -> Text? { spelling_among(@kinds(), typed) }

// The same for a kind that's being renamed, whose own spelling only counts if it's left as it was.
pub fn Club.new_name_for(self, kind: Str, typed: Str) -> Text? {
  claim (result is none) == (typed != kind and is_blank_when_typed(typed))

  if typed == kind { return kind }
  spelling_among(@kinds().filter(other => other != kind), typed)
}

fn spelling_among(kinds: [Text], typed: Str) -> Text? {
  if is_blank_when_typed(typed) { return none }

  // A backup that was edited may have lookalikes, so a kind that has this very name comes first.
  if kinds.has(typed) { return typed }
  kinds.first_where(kind => are_same_when_typed(kind, typed)) else unicode.words(typed).join(" ")
}

// If another kind has the new name, the two become one.
pub fn Club.rename_kind(edit self, kind: Str, typed: Str) {
  spec chosen = (old self).new_name_for(kind, typed)
  claim succeeds
    == ((old self).kinds().has(kind)
      and chosen is some(name)
      and not would_bring_two(old self, kind, name))
  claim if fails { identical(self, old self) }
  claim if succeeds and chosen is some(name) { records_rename(old self, self, kind, name) }

  if not @kinds().has(kind) { fail Refusal.not_found }
  name = @new_name_for(kind, typed) else fail Refusal.blank_name

  items = renamed_items(@items, kind, name)
  proof only_a_merge_brings_two(self, items, kind, name)
  if brings_unnamed_second(@rings, items, @wishes) { fail Refusal.kinds_in_rings }

  @items = items
  @requests = renamed_requests(@requests, kind, name)
  @met_requests = renamed_met(@met_requests, kind, name)
  proof keeps_what_is_requested(old self, @items, @requests, kind, name)
}

fn renamed_met(
  take requests: Map<ItemId, MetRequest>,
  kind: Str,
  name: Str,
) -> Map<ItemId, MetRequest> {
  claim renames_met(old requests, result, kind, name)

  for _, edit met in requests {
    if met.request.kind == kind { met.request.kind = name }
  }

  requests
}

fn renamed_items(take items: Map<ItemId, Item>, kind: Str, name: Str) -> Map<ItemId, Item> {
  claim renames_items(old items, result, kind, name)

  for _, edit item in items {
    if item.listing.kind == kind { item.listing.kind = name }
  }

  items
}

// The requests keep their order, since that can decide between rings in a tangled club. Two of one
// member's that end up with the same kind become one.
fn renamed_requests(
  requests: Map<Request, Set<ItemId>>,
  kind: Str,
  name: Str,
) -> Map<Request, Set<ItemId>> {
  claim renames_requests(requests, result, kind, name)

  var renamed = Map<Request, Set<ItemId>>()
  for was, gives in requests {
    invariant every now: Request {
      moved = Request { ..now, kind }
      (stays, arrives) =
        (now.kind != kind and not _rest.has(now), now.kind == name and not _rest.has(moved))
      renamed.has(now) == ((stays and requests.has(now)) or (arrives and requests.has(moved)))
        and every id: ItemId {
          lists(renamed, now, id)
            == ((stays and lists(requests, now, id)) or (arrives and lists(requests, moved, id)))
        }
    }

    request = Request { ..was, kind: if was.kind == kind { name } else { was.kind } }
    renamed.get_or_insert(request, Set()).extend(gives.keys())
  }

  renamed
}

// Whether two active rings bring someone the same kind of item, and they haven't named both.
fn brings_unnamed_second(
  rings: Map<RingId, Ring>,
  items: Map<ItemId, Item>,
  wishes: Set<Wish>,
) -> Bool {
  claim result == has_unnamed_second(rings, items, wishes)

  rings.any((id, ring) => {
    ring.is_active() and ring.circle.trades.any(mine => {
      not wishes.has(wish_for(mine)) and rings.any((other_id, other) => {
        other_id != id
          and other.is_active()
          and other.circle.trades.any(theirs => are_alike(mine, theirs, items))
      })
    })
  })
}

// The rest say what a rename does for claims, without any of the code above.
spec fn is_in_use(club: Club, kind: Str) -> Bool {
  (any _, item in club.items { item.listing.kind == kind })
    or any request, _ in club.requests { request.kind == kind }
}

spec fn records_rename(was: Club, now: Club, kind: Str, name: Str) -> Bool {
  keeps_people(was, now)
    and keeps_wishes(was, now)
    and identical(now.rings, was.rings)
    and renames_items(was.items, now.items, kind, name)
    and renames_requests(was.requests, now.requests, kind, name)
    and renames_met(was.met_requests, now.met_requests, kind, name)
}

spec fn renames_items(
  was: Map<ItemId, Item>,
  now: Map<ItemId, Item>,
  kind: Str,
  name: Str,
) -> Bool {
  every id: ItemId {
    if was.get(id) is some(item) and item.listing.kind == kind {
      now.get(id) == Item { ..item, listing: Listing { ..item.listing, kind: some(name) } }
    } else {
      now.get(id) == was.get(id)
    }
  }
}

spec fn renames_met(
  was: Map<ItemId, MetRequest>,
  now: Map<ItemId, MetRequest>,
  kind: Str,
  name: Str,
) -> Bool {
  every id: ItemId {
    if was.get(id) is some(met) and met.request.kind == kind {
      identical(
        now.get(id),
        some(MetRequest { ..met, request: Request { ..met.request, kind: name } }),
      )
    } else {
      identical(now.get(id), was.get(id))
    }
  }
}

spec fn lists(requests: Map<Request, Set<ItemId>>, request: Request, id: ItemId) -> Bool {
  requests.get(request) is some(gives) and gives.has(id)
}

// A request under the new name lists what its member listed under either name. None is left under
// the old one, and the rest list what they did.
spec fn renames_requests(
  was: Map<Request, Set<ItemId>>,
  now: Map<Request, Set<ItemId>>,
  kind: Str,
  name: Str,
) -> Bool {
  every request: Request {
    moved = Request { ..request, kind }
    if request.kind == name {
      now.has(request) == (was.has(request) or was.has(moved)) and every id: ItemId {
        lists(now, request, id) == (lists(was, request, id) or lists(was, moved, id))
      }
    } else if request.kind == kind {
      not now.has(request)
    } else {
      now.has(request) == was.has(request)
        and every id: ItemId { lists(now, request, id) == lists(was, request, id) }
    }
  }
}

// Two active rings bring someone an item of each of two kinds, and they haven't named both.
spec fn would_bring_two(club: Club, kind: Str, name: Str) -> Bool {
  kind != name and any id, ring in club.rings {
    any other_id, other in club.rings {
      id != other_id
        and ring.stage is :agreeing | :final
        and other.stage is :agreeing | :final
        and any a in ring.circle.trades {
          any b in other.circle.trades {
            a.member == b.member
              and kind_of(club, a.gets) == kind
              and kind_of(club, b.gets) == name
              and not (club.wishes.has(wish_for(a)) and club.wishes.has(wish_for(b)))
          }
        }
    }
  }
}

spec fn has_unnamed_second(
  rings: Map<RingId, Ring>,
  items: Map<ItemId, Item>,
  wishes: Set<Wish>,
) -> Bool {
  any id, ring in rings {
    any other_id, other in rings {
      id != other_id and ring.is_active() and other.is_active() and any mine in ring.circle.trades {
        any theirs in other.circle.trades {
          are_alike(mine, theirs, items) and not wishes.has(wish_for(mine))
        }
      }
    }
  }
}

// Two trades only become alike by having one of the two kinds each.
proof fn only_a_merge_brings_two(club: Club, items: Map<ItemId, Item>, kind: Str, name: Str) {
  require renames_items(club.items, items, kind, name)
  claim has_unnamed_second(club.rings, items, club.wishes) == would_bring_two(club, kind, name)

  prove every a: Trade {
    every b: Trade {
      are_alike(a, b, items)
        == (are_alike(a, b, club.items)
          or (a.member == b.member
            and ((kind_of(club, a.gets) == kind and kind_of(club, b.gets) == name)
              or (kind_of(club, a.gets) == name and kind_of(club, b.gets) == kind))))
    }
  }
}

// A ring that rested on a request still does, and each request still lists its member's own items.
proof fn keeps_what_is_requested(
  was: Club,
  items: Map<ItemId, Item>,
  requests: Map<Request, Set<ItemId>>,
  kind: Str,
  name: Str,
) {
  require renames_items(was.items, items, kind, name)
  require renames_requests(was.requests, requests, kind, name)
  claim every trade: Trade {
    if is_requested(trade, was.items, was.requests) { is_requested(trade, items, requests) }
  }

  claim every request, gives in requests { is_offer_by(request.member, gives, items) }

  prove every request, gives in was.requests { lists(was.requests, request, gives.keys()[0]) }
  prove every _, gives in requests { not gives.is_empty() }
  prove every request, gives in requests {
    every id in gives {
      lists(requests, request, id) and was.items.get(id)?.owner == request.member
    }
  }
}

// Nobody's request loses a trade to a rename, or to a merge.
pub proof fn no_trade_is_lost(was: Club, now: Club, kind: Str, name: Str, wish: Wish) {
  require records_rename(was, now, kind, name)
  claim if is_covered(was, wish) { is_covered(now, wish) }
}

// A name that no other kind has makes no ring possible, and rules none out.
pub proof fn a_new_name_changes_no_ring(
  was: Club,
  now: Club,
  kind: Str,
  name: Str,
  circle: Circle,
) {
  require records_rename(was, now, kind, name) and not is_in_use(was, name)
  claim now.can_start(circle) == was.can_start(circle)

  prove every wish: Wish { is_covered(now, wish) == is_covered(was, wish) }
  prove every a: Trade {
    every b: Trade { is_second(now, a, b) == is_second(was, a, b) }
  }

  prove every trade: Trade { is_barred(now, trade) == is_barred(was, trade) }
}
