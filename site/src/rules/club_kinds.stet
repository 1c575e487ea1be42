// Kinds of item, such as Tent. A kind has no record of its own, and lasts while it's in use.
part of club

pub fn Club.kinds(self) -> List<Text> {
  offered = @items.filter_map((_, item) => item.listing.kind)
  Set.of(offered + @requests.map((request, _) => request.kind)).keys()
}

// Returns the club's spelling of the kind that was typed, or none if that's blank.
pub fn Club.kind_named(self, typed: Str) -> Text? { spelling_among(@kinds(), typed) }

// The same for a kind that's being renamed, whose own spelling only counts if it's left as it was.
pub fn Club.new_name_for(self, kind: Str, typed: Str) -> Text? {
  if typed == kind { return kind }
  spelling_among(@kinds().filter(other => other != kind), typed)
}

fn spelling_among(kinds: [Text], typed: Str) -> Text? {
  if not is_name(typed) { return none }

  // A backup that was edited may have lookalikes, so a kind that has this very name comes first.
  if kinds.has(typed) { return typed }
  kinds.first_where(kind => look_alike(kind, typed)) else unicode.words(typed).join(" ")
}

// If another kind has the new name, the two become one.
pub fn Club.rename_kind(edit self, kind: Str, typed: Str) {
  if not @kinds().has(kind) { fail Refusal.not_found }
  name = @new_name_for(kind, typed) else fail Refusal.blank_name

  items = renamed_items(@items, kind, name)
  if brings_unnamed_second(@rings, items, @wishes) { fail Refusal.kinds_in_rings }

  @items = items
  @requests = renamed_requests(@requests, kind, name)
  for _, edit met in @met_requests {
    if met.request.kind == kind { met.request.kind = name }
  }
}

fn renamed_items(take items: Map<ItemId, Item>, kind: Str, name: Str) -> Map<ItemId, Item> {
  for _, edit item in items {
    if item.listing.kind == kind { item.listing.kind = name }
  }

  items
}

// The requests keep their order, since that can decide between rings in a tangled club. Two of one
// member's that end up with the same kind become one.
fn renamed_requests(
  requests: Map<Request, Set<ItemId>>,
  kind: Str,
  name: Str,
) -> Map<Request, Set<ItemId>> {
  var renamed = Map<Request, Set<ItemId>>()
  for was, gives in requests {
    request = Request { ..was, kind: if was.kind == kind { name } else { was.kind } }
    renamed.get_or_insert(request, Set()).extend(gives.keys())
  }

  renamed
}

// Whether two active rings bring someone the same kind of item, and they haven't named both.
fn brings_unnamed_second(
  rings: Map<RingId, Ring>,
  items: Map<ItemId, Item>,
  wishes: Set<Wish>,
) -> Bool {
  rings.any((id, ring) => {
    ring.is_active() and ring.circle.trades.any(mine => {
      not wishes.has(wish_for(mine)) and rings.any((other_id, other) => {
        other_id != id
          and other.is_active()
          and other.circle.trades.any(theirs => are_alike(mine, theirs, items))
      })
    })
  })
}
