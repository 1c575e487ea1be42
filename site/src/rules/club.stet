// The club is everything that the volunteer records. Its fields can only be changed in this module
// and its parts, so the claims below hold whatever the page does.
part club_names
part club_people
part club_items
part club_kinds
part club_requests
part club_cover
part club_rings
part club_withdrawals
part club_specs

import json { Json }
import time { Date }
import unicode
import ./circle { Circle, Trade }
import ./ids { ItemId, MemberId, OfficeId, RingId }
import ./refusal { Refusal }
import ./ring { Cause, Ring, records_agreement, records_calling_off, records_handover }

pub data Member { name: Text, office: OfficeId, has_left: Bool = false }

// The facts about an item that can be corrected later.
pub data Listing {
  name: Text,
  picture: Text,
  offered_on: Date,
  note: Text = "",
  is_bulky: Bool = false,  // A bulky item can only go to someone in its owner's office.
  kind: Text? = none,      // Each kind has one spelling in a club, so kinds are compared exactly.
}

pub data Item { owner: MemberId, listing: Listing, is_withdrawn: Bool = false }

// The owner of `gives` would accept `gets` for it.
pub data Wish { gives: ItemId, gets: ItemId }

// This member would like any item of this kind.
pub data Request { member: MemberId, kind: Text }

pub data MetRequest { request: Request, gives: Set<ItemId> }

pub type Club {
  pub readonly offices: Map<OfficeId, Text> = Map(),
  pub readonly members: Map<MemberId, Member> = Map(),
  pub readonly items: Map<ItemId, Item> = Map(),
  pub readonly wishes: Set<Wish> = Set(),
  pub readonly turned_down: Set<Wish> = Set(),  // People said no to these, and aren't asked again.
  pub readonly rings: Map<RingId, Ring> = Map(),
  // Each open request has the items that its member would give, so there's at most one to a kind.
  pub readonly requests: Map<Request, Set<ItemId>> = Map(),
  pub readonly met_requests: Map<ItemId, MetRequest> = Map(),  // By the item that met each.
  next_id: Int = 1,
}
  // Everyone in a ring gives an item of their own, and gets one that they said they'd accept for
  // it. That's by name, or else by a request that's open, or that was met when they got it.
  claim every _, ring in @rings {
    if ring.holds_items() {
      every trade in ring.circle.trades {
        is_offered(trade, @items) and not @turned_down.has(wish_for(trade))
      }
    }
  }
  claim every _, ring in @rings {
    if ring.is_active() {
      every trade in ring.circle.trades {
        @wishes.has(wish_for(trade)) or is_requested(trade, @items, @requests)
      }
    }
  }
  claim every _, ring in @rings {
    if ring.stage is :completed(_) {
      every trade in ring.circle.trades {
        @wishes.has(wish_for(trade)) or was_requested(trade, @items, @met_requests)
      }
    }
  }
  // Two items of a kind are only ever on their way to someone who has named them both.
  // allow(slow-guard): a club has some tens of rings under way.
  claim every id, ring in @rings {
    if ring.is_active() {
      every other_id, other in @rings {
        if id != other_id and other.is_active() {
          every mine in ring.circle.trades {
            every theirs in other.circle.trades {
              if are_alike(mine, theirs, @items) { @wishes.has(wish_for(mine)) }
            }
          }
        }
      }
    }
  }
  // No item is in two active rings, and none that has been swapped is in another.
  // allow(slow-guard): a club starts some hundreds of rings in all.
  claim every id, ring in @rings {
    every other_id, other in @rings { id == other_id or not compete(ring, other) }
  }
  // A ring's trades never change once it has started, so an agreement always means the same thing.
  claim every method {
    every id, ring in old @rings { @rings.get(id) is some(now) and now.circle == ring.circle }
  }
  // Nor does its starting date, and a ring that's completed or called off doesn't change at all.
  claim every method {
    every id, ring in old @rings {
      @rings.get(id) is some(now)
        and now.started_on == ring.started_on
        and (ring.stage is :agreeing | :final or identical(now, ring))
    }
  }
  // An item keeps its name while someone's agreement to get it stands, and once it's swapped.
  claim every method {
    every id, item in old @items {
      if is_promised(old self, id) { @items.get(id)?.listing.name == item.listing.name }
    }
  }
  // An item keeps its kind while it's in an active ring, and once it's swapped, though that kind
  // can be renamed.
  claim every method except [rename_kind] {
    every id, item in old @items {
      if is_held(old self, id) { @items.get(id)?.listing.kind == item.listing.kind }
    }
  }
  // No member or item is ever deleted, and an item keeps its owner.
  claim every method {
    every id, _ in old @members { @members.has(id) }
  }
  claim every method {
    every id, item in old @items { @items.get(id)?.owner == item.owner }
  }
  // Only these can touch a ring, so editing the register never agrees or hands over for anyone.
  claim every pub method except [
    start_ring,
    set_agreed,
    set_handed_over,
    cancel_ring,
    decline,
    withdraw_item,
    leave,
  ] { identical(@rings, old @rings) }
  claim every method except [start_ring] {
    every id, _ in @rings { (old @rings).has(id) }
  }
  claim every method except [add_item] {
    every id, _ in @items { (old @items).has(id) }
  }
  // A no stands until its wish is entered afresh, and no wish appears in any other way.
  claim every method except [add_wish] {
    every wish in old @turned_down { @turned_down.has(wish) }
  }
  claim every method except [add_wish] {
    every wish in @wishes { (old @wishes).has(wish) }
  }
  // Only these can touch a wish, so editing the register never loses one.
  claim every method except [add_wish, remove_wish, turn_down, decline] {
    identical(@wishes, old @wishes) and identical(@turned_down, old @turned_down)
  }
  // Only these can touch a request.
  claim every method except [
    add_request,
    change_request,
    remove_request,
    set_handed_over,
    rename_kind,
  ] { identical(@requests, old @requests) }
  claim every method except [set_handed_over, rename_kind] {
    identical(@met_requests, old @met_requests)
  }
  // A request lists one or more items, which are all its member's own.
  claim every request, gives in @requests { is_offer_by(request.member, gives, @items) }
  claim every id, met in @met_requests {
    is_offer_by(met.request.member, met.gives, @items) and @items.has(id)
  }
  // A member who has left has nothing on offer: each of their items is withdrawn or was swapped.
  // allow(slow-guard): the rings are only searched for what former members swapped.
  claim every id, item in @items {
    if @members.get(item.owner)?.has_left == true { item.is_withdrawn or was_swapped(id, @rings) }
  }
  // Nobody wishes for an item of their own.
  claim every wish in @wishes {
    @items.get(wish.gives)?.owner != @items.get(wish.gets)?.owner
  }
  // A trade that was turned down isn't also a wish.
  claim every wish in @turned_down { not @wishes.has(wish) }
  // Nothing has a blank name, and no two members or offices share one.
  claim every _, name in @offices { not is_blank_when_saved(name) }
  claim every _, member in @members { not is_blank_when_saved(member.name) }
  claim every _, item in @items { not is_blank_when_saved(item.listing.name) }
  // allow(slow-guard): a company has a few offices.
  claim every id, name in @offices {
    every other_id, other in @offices { id == other_id or not are_same_when_saved(name, other) }
  }
  // A saved club is checked by the first of these, in one pass. Proofs use the second.
  claim find_namesakes(@members) is none
  claim every a: MemberId {
    every b: MemberId { not are_namesakes(a, b, @members) }
  }
  // Records only refer to others that exist.
  claim every _, member in @members { @offices.has(member.office) }
  claim every _, item in @items { @members.has(item.owner) }
  claim every wish in @wishes { @items.has(wish.gives) and @items.has(wish.gets) }
  claim every _, ring in @rings {
    every trade in ring.circle.trades { @members.has(trade.member) and @items.has(trade.gives) }
  }
  // A new record never takes the place of an old one.
  claim every id, _ in @offices { Int(id) < @next_id }
  claim every id, _ in @members { Int(id) < @next_id }
  claim every id, _ in @items { Int(id) < @next_id }
  claim every id, _ in @rings { Int(id) < @next_id }

pub Club is Json

fn is_offered(trade: Trade, items: Map<ItemId, Item>) -> Bool {
  item = items.get(trade.gives) else return false
  item.owner == trade.member and not item.is_withdrawn
}

fn compete(a: Ring, b: Ring) -> Bool {
  a.holds_items() and b.holds_items() and a.circle.overlaps(b.circle)
}

fn was_swapped(item: ItemId, rings: Map<RingId, Ring>) -> Bool {
  rings.any((_, ring) => ring.stage is :completed(_) and ring.circle.has_item(item))
}

pub fn wish_for(trade: Trade) -> Wish { Wish { gives: trade.gives, gets: trade.gets } }

pub fn Club.new() -> Club { Club {} }

// These lookups are for ids that were read from this same club.
pub fn Club.member(self, id: MemberId) -> read Member {
  @members.get(id) else panic("no member has this id")
}

pub fn Club.item(self, id: ItemId) -> read Item { @items.get(id) else panic("no item has this id") }

pub fn Club.ring(self, id: RingId) -> read Ring { @rings.get(id) else panic("no ring has this id") }

pub fn Club.owner(self, id: ItemId) -> read Member { @member(@item(id).owner) }

pub fn Club.office_name(self, id: MemberId) -> Str {
  @offices.get(@member(id).office) else panic("every member has an office")
}

fn Club.take_id(edit self) -> Int {
  @next_id += 1
  @next_id - 1
}
