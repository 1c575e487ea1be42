// The club that a first visit shows. It has a ring at each step, so that there's something to try.
import time { Date }
import ./club { Club, Listing, Wish }
import ./ids { ItemId, RingId }
import ./pictures

table Thing  | label: Str          | owner: Str      | office: Str | days: Int | wants: Str {
  bike       | "Road bike"         | "Ana Ruiz"      | "Leeds"     | 64        | "camera"
  tent       | "Two-person tent"   | "Ben Okafor"    | "Leeds"     | 41        | "guitar"
  guitar     | "Acoustic guitar"   | "Chloe Martin"  | "Leeds"     | 23        | "bike telescope"
  espresso   | "Espresso machine"  | "Dev Patel"     | "Bristol"   | 52        | "camera"
  camera     | "Film camera"       | "Elin Berg"     | "Glasgow"   | 30        | "sewing guitar"
  sewing     | "Sewing machine"    | "Farah Haddad"  | "Bristol"   | 19        | "telescope plant"
  telescope  | "Telescope"         | "Gus Lindqvist" | "Glasgow"   | 12        | "espresso"
  games      | "Board games"       | "Hana Sato"     | "Bristol"   | 15        | "plant sewing"
  plant      | "Monstera plant"    | "Ivan Petrov"   | "Bristol"   | 6         | "games"
  skates     | "Roller skates"     | "Jo Campbell"   | "Leeds"     | 35        | "turntable"
  turntable  | "Record player"     | "Kofi Mensah"   | "Glasgow"   | 28        | "books headphones"
  books      | "Cookbooks"         | "Lena Fischer"  | "Leeds"     | 21        | "skates"
  headphones | "Studio headphones" | "Marco Rossi"   | "Bristol"   | 17        | "skates"
  mat        | "Yoga mat"          | "Nia Williams"  | "Glasgow"   | 44        | "chess"
  chess      | "Chess set"         | "Omar Aziz"     | "Leeds"     | 38        | "drill"
  drill      | "Power drill"       | "Priya Nair"    | "Leeds"     | 26        | "mat"
  rod        | "Fishing rod"       | "Rosa Lind"     | "Glasgow"   | 33        | "keyboard tent"
  keyboard   | "Stage piano"       | "Tom Becker"    | "Leeds"     | 9         | "headphones"
  reader     | "E-reader"          | "Hana Sato"     | "Bristol"   | 70        | ""
  lamp       | "Desk lamp"         | "Ivan Petrov"   | "Bristol"   | 58        | "backpack"
  backpack   | "Hiking backpack"   | "Gus Lindqvist" | "Glasgow"   | 49        | "reader"
  pop_up     | "Pop-up tent"       | "Tom Becker"    | "Leeds"     | 3         | ""
}

table kind(thing: Thing) -> Str {
  :tent or :pop_up => "Tent"
  :bike            => "Bike"
  :lamp            => "Lamp"
  else             => ""
}

// Each of these is offered for any thing of a kind. Nobody has a kayak, and a lamp has been found.
const requests: List<(Thing, Text)> = [(:bike, "Tent"), (:telescope, "Kayak"), (:reader, "Lamp")]

table note(thing: Thing) -> Str {
  :bike     => "54 cm frame, new tires"
  :tent     => "Used for three weekends"
  :guitar   => "With a soft case"
  :camera   => "35 mm, with two lenses"
  :plant    => "Nearly as tall as Ivan"
  :espresso => "Descaled last month"
  else      => ""
}

pub fn club_as_of(today: Date) -> Club {
  build(today) catch _ { panic("the example keeps the club's rules") }
}

fn build(today: Date) -> Club {
  var club = Club()
  ids = Thing.all.map(thing => add_thing(edit club, thing, today))
  for thing in Thing.all {
    for name in thing.wants.words() {
      wanted = Thing.from_name(name) else panic("the table only names its own rows")
      club.add_wish(Wish { gives: ids[Int(thing)], gets: ids[Int(wanted)] })
    }
  }

  for (thing, wanted) in requests {
    id = ids[Int(thing)]
    club.add_request(club.item(id).owner, wanted, Set.of([id]))
  }

  done = start(edit club, ids, [:reader, :lamp, :backpack], days_before(today, 27))
  advance(edit club, done, 3, 3, days_before(today, 20))
  under_way = start(edit club, ids, [:mat, :chess, :drill], days_before(today, 8))
  advance(edit club, under_way, 3, 1, today)
  newest = start(edit club, ids, [:skates, :turntable, :books], days_before(today, 2))
  advance(edit club, newest, 2, 0, today)
  club
}

fn add_thing(edit club: Club, thing: Thing, today: Date) -> ItemId {
  office = club.office_named(thing.office)
  known = club.members.keys().first_where(id => club.member(id).name == thing.owner)
  owner = known else club.add_member(thing.owner, office)
  listing = Listing {
    name: thing.label,
    picture: pictures.guess(thing.label),
    offered_on: days_before(today, thing.days),
    note: note(thing),
    is_bulky: thing is :bike | :plant,
    kind: some(kind(thing)),
  }

  club.add_item(owner, listing, today)
}

fn start(edit club: Club, ids: [ItemId], things: [Thing], day: Date) -> RingId {
  circle = club.circle_through(things.map(thing => ids[Int(thing)]))
  club.start_ring(circle else panic("these things make a circle"), day)
}

fn advance(edit club: Club, id: RingId, agreements: Size, handovers: Size, day: Date) {
  members = club.ring(id).circle.trades.map(trade => trade.member)
  for member in members[..agreements] { club.set_agreed(id, member, true) }
  for member in members[..handovers] { club.set_handed_over(id, member, true, day) }
}

fn days_before(day: Date, days: Int) -> Date { day.plus_days(-days) else day }
