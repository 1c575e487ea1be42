// Items, and what their owners would accept for them.
part of club

pub fn Club.add_item(edit self, owner: MemberId, listing: Listing, today: Date) -> ItemId {
  tidied = @tidy_listing(listing, none, today)
  member = @members.get(owner) else fail Refusal.not_found
  if member.has_left { fail Refusal.member_has_left }

  proof gets_what_is_given(self)
  id = ItemId(@take_id())
  @items[id] = Item { owner, listing: tidied }
  prove keeps_kinds_in_rings(@rings, old @items, @items)
  id
}

pub fn Club.change_item(edit self, id: ItemId, listing: Listing, today: Date) {
  claim if (old @items).get(id) is some(item) and listing.offered_on <= today {
    spec may_rename = not is_promised(old self, id) and not is_blank_when_typed(listing.name)
    spec keeps_kind = tidies_kind(old self, item.listing.kind, listing.kind, item.listing.kind)
    if (listing.name == item.listing.name or may_rename)
        and (keeps_kind or not is_held(old self, id)) {
      succeeds
    }
  }

  claim if fails { identical(self, old self) }
  claim if succeeds {
    records_listing(old self, (old @items)[id], listing, @items[id])
  }

  claim identical(self, Club { ..old self, items: @items })
  claim every other: ItemId { other == id or @items.get(other) == (old @items).get(other) }

  was = (@items.get(id) else fail Refusal.not_found).listing
  tidied = @tidy_listing(listing, was, today)
  if tidied.name != was.name and @is_agreed_to(id) {
    fail if @is_swapped(id) { Refusal.name_swapped } else { Refusal.name_agreed }
  }

  if tidied.kind != was.kind and @ring_holding(id) is not none {
    fail if @is_swapped(id) { Refusal.kind_swapped } else { Refusal.kind_in_ring }
  }

  prove tidied.kind == was.kind or not is_held(self, id)
  proof gets_what_is_given(self)
  @items[id].listing = tidied
  prove keeps_kinds_in_rings(@rings, old @items, @items)
}

// Everyone in a completed ring has agreed, so this is also true of an item that has been swapped.
fn Club.is_agreed_to(self, id: ItemId) -> Bool {
  claim result == is_promised(self, id)

  @rings.any((_, ring) => {
    ring.holds_items()
      and ring.circle.trades.any(it => it.gets == id and ring.agreed.has(it.member))
  })
}

pub fn Club.items_of(self, member: MemberId) -> List<ItemId> {
  @items.keys().filter(id => @item(id).owner == member)
}

// Text that's the same as it was stays as it is, even if it wouldn't be accepted today.
fn Club.tidy_listing(self, take listing: Listing, was: Listing?, today: Date) -> Listing {
  if listing.offered_on > today { fail Refusal.future_date }
  if was?.name != listing.name { listing.name = tidy_typed_name(listing.name) }
  if was?.note != listing.note { listing.note = unicode.trim(listing.note) }
  if was?.kind != listing.kind { listing.kind = @kind_named(listing.kind else "") }
  listing
}

pub fn Club.add_wish(edit self, wish: Wish) {
  claim succeeds
    == ((old @items).get(wish.gives) is some(mine)
      and (old @items).get(wish.gets) is some(theirs)
      and mine.owner != theirs.owner)
  claim if fails { identical(self, old self) } else { @wishes.has(wish) }
  claim changes_only_wish(old self, self, wish)

  given = @items.get(wish.gives) else fail Refusal.not_found
  wanted = @items.get(wish.gets) else fail Refusal.not_found
  if given.owner == wanted.owner { fail Refusal.own_item }

  @wishes.add(wish)
  @turned_down.swap_remove(wish)
}

pub fn Club.remove_wish(edit self, wish: Wish) {
  claim fails == any _, ring in old @rings { relies_on(ring, wish) }
  claim if fails { identical(self, old self) }
  claim if succeeds { not @wishes.has(wish) }
  claim changes_only_wish(old self, self, wish)

  if @rings.any((_, ring) => relies_on(ring, wish)) { fail Refusal.wish_in_ring }
  @wishes.swap_remove(wish)
}

fn relies_on(ring: Ring, wish: Wish) -> Bool {
  ring.holds_items() and ring.circle.trades.any(trade => wish_for(trade) == wish)
}

// Records that the owner said no to this trade.
pub fn Club.turn_down(edit self, wish: Wish) {
  claim fails == any _, ring in old @rings { relies_on(ring, wish) }
  claim if fails { identical(self, old self) }
  claim if succeeds { not @wishes.has(wish) and @turned_down.has(wish) }
  claim changes_only_wish(old self, self, wish)

  @remove_wish(wish)
  @turned_down.add(wish)
}
