// Builds small clubs for tests from a few words.
import time { Date }
import ./circle { Circle }
import ./club { Club, Listing, Request, Wish }
import ./ids { ItemId, MemberId, RingId }

// A page test's clock starts on this day too, so the page shows the waits that are given here.
pub const today = Date.of(2027, 3, 1) else panic("this is a date")

pub fn days_ago(days: Int) -> Date { today.plus_days(-days) else panic("this is a date") }

pub fn listing(name: Str, days: Int = 0) -> Listing {
  Listing { name, picture: "📦", offered_on: days_ago(days) }
}

// Each offer is a member, an item and how many days ago it was offered. The wishes are written as
// in "bike>tent tent>guitar", where the bike's owner would accept the tent. Everyone is in Leeds.
pub fn club_of(offers: [(Str, Str, Int)], wishes: Str) -> Club {
  var club = Club()
  office = club.add_office("Leeds")
  for (owner, item, days) in offers {
    if not club.members.any((_, member) => member.name == owner) {
      _ = club.add_member(owner, office)
    }

    _ = club.add_item(member_id(club, owner), listing(item, days: days), today)
  }

  for written in wishes.words() { club.add_wish(wish(club, written)) }

  club
}

// Ana's Bike, Ben's Tent and Cy's Guitar are in a ring. Cy would also take Ana's Lamp.
pub fn club_in_a_ring(more_wishes: Str = "") -> Club {
  offers = [("Ana", "Bike", 9), ("Ana", "Lamp", 9), ("Ben", "Tent", 5), ("Cy", "Guitar", 1)]
  var club = club_of(offers, "Bike>Tent Tent>Guitar Guitar>Bike Guitar>Lamp {more_wishes}")
  _ = club.start_ring(circle_of(club, "Bike Tent Guitar"), today)
  club
}

pub fn member_id(club: Club, name: Str) -> MemberId {
  club.members.keys().first_where(id => club.member(id).name == name) else panic("no such member")
}

pub fn item_id(club: Club, name: Str) -> ItemId {
  club.items.keys().first_where(id => club.item(id).listing.name == name) else panic("no such item")
}

pub fn wish(club: Club, written: Str) -> Wish {
  (gives, some(gets)) = written.cut('>') else panic("a wish has a > in it")
  Wish { gives: item_id(club, gives), gets: item_id(club, gets) }
}

// Returns the circle in which each of these items is swapped for the next.
pub fn circle_of(club: Club, items: Str) -> Circle {
  ids = items.words().list().map(name => item_id(club, name))
  club.circle_through(ids) else panic("these items don't make a circle")
}

// Writes a circle as `circle_of` reads it.
pub fn item_names(club: Club, circle: Circle) -> Text {
  circle.trades.map(trade => club.item(trade.gives).listing.name).join(" ")
}

pub fn set_kind(edit club: Club, item: Str, kind: Str) {
  id = item_id(club, item)
  club.change_item(id, Listing { ..club.item(id).listing, kind: some(kind) }, today)
}

pub fn item_ids(club: Club, names: Str) -> Set<ItemId> {
  Set.of(names.words().list().map(name => item_id(club, name)))
}

pub fn add_request(edit club: Club, member: Str, kind: Str, gives: Str) {
  club.add_request(member_id(club, member), kind, item_ids(club, gives))
}

pub fn request(club: Club, member: Str, kind: Str) -> Request {
  Request { member: member_id(club, member), kind }
}

// Ben's Dome and Dev's Tipi are tents. Ana could get the Tipi for her Lamp in a direct swap, or the
// Dome for her Bike in a ring of three, but she hasn't asked for either.
pub fn tent_club(more_wishes: Str = "") -> Club {
  offers = [
    ("Ana", "Bike", 30), ("Ana", "Lamp", 30), ("Ben", "Dome", 20), ("Cy", "Guitar", 10),
    ("Dev", "Tipi", 5),
  ]
  var club = club_of(offers, "Dome>Guitar Guitar>Bike Tipi>Lamp {more_wishes}")
  for tent in ["Dome", "Tipi"] { set_kind(edit club, tent, "Tent") }
  club
}

// The same, once Ana has asked for any Tent, for her Bike or her Lamp.
pub fn club_with_a_request(more_wishes: Str = "") -> Club {
  var club = tent_club(more_wishes)
  add_request(edit club, "Ana", "Tent", "Bike Lamp")
  club
}

// The same, but the Tipi's kind is Tents, so her request misses it.
pub fn club_with_two_spellings(more_wishes: Str = "") -> Club {
  var club = club_with_a_request(more_wishes)
  set_kind(edit club, "Tipi", "Tents")
  club
}

// She has asked for any Tents too, and both rings have started.
pub fn club_with_two_tents_coming(more_wishes: Str = "") -> Club {
  var club = club_with_two_spellings(more_wishes)
  add_request(edit club, "Ana", "Tents", "Lamp")
  for items in ["Bike Dome Guitar", "Lamp Tipi"] {
    _ = club.start_ring(circle_of(club, items), today)
  }

  club
}

pub fn complete_ring(edit club: Club, id: RingId, day: Date = today) {
  members = club.ring(id).circle.trades.map(trade => trade.member)
  for member in members { club.set_agreed(id, member, true) }
  for member in members { club.set_handed_over(id, member, true, day) }
}

pub fn add_noted(edit club: Club, owner: Str, name: Str, note: Str) -> ItemId {
  club.add_item(member_id(club, owner), Listing { ..listing(name), note }, today)
}
