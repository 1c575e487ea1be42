// The phrases that several screens share.
import time { Date }
import ./rules/circle { Circle, Trade }
import ./rules/club { Club, Request, wish_for }
import ./rules/ids { ItemId, MemberId }
import ./rules/queue
import ./rules/ring { Ring }
import ./state

// Returns a member's first name, or their whole name if another member has the same first name.
pub fn short_name(club: Club, id: MemberId) -> Str {
  name = club.member(id).name
  first = first_word(name)
  if club.members.count((_, other) => first_word(other.name) == first) > 1 { name } else { first }
}

fn first_word(name: Str) -> Str { name.cut(' ').0 }

// This gives "Book (Emma)" if its owner has another Book. `club` has the same things as the saved
// one, though it may be a preview.
pub fn item_name(club: Club, id: ItemId) -> Text {
  item = club.item(id)
  state.item_names.name_for(id, item.owner, item.listing)
}

// This gives "Ben's Tent", since two people may each offer a tent.
pub fn owned_item(club: Club, id: ItemId) -> Text {
  "{short_name(club, club.item(id).owner)}’s {item_name(club, id)}"
}

pub fn request_name(club: Club, request: Request) -> Text {
  "{short_name(club, request.member)}’s request for any {request.kind}"
}

// This gives "Ana, Ben and Chloe".
pub fn names(club: Club, members: [MemberId]) -> Text {
  var most = members.map(id => short_name(club, id))
  last = most.pop() else return ""
  if most.is_empty() { last } else { "{most.join(", ")} and {last}" }
}

pub fn people_in(club: Club, circle: Circle) -> Text {
  names(club, circle.trades.map(trade => trade.member))
}

pub fn size_label(circle: Circle) -> Str {
  match circle.size() {
    2 => "Direct swap"
    3 => "Ring of three"
    else => "Ring of four"
  }
}

// If a trade rests on a request alone, this says so, with the note of the thing that they'd get.
pub fn request_notice(club: Club, trade: Trade) -> Text? {
  if club.wishes.has(wish_for(trade)) { return none }

  request = try club.request_served(trade.member, trade.gets)
  name = short_name(club, trade.member)
  notice =
    "{name} asked for any {request.kind}, and hasn’t picked out {owned_item(club, trade.gets)}."
  note = club.item(trade.gets).listing.note
  if note.is_empty() { notice } else { "{notice} Its note says “{note}”" }
}

// Says who got what in a completed ring, or why it was called off.
pub fn ending(club: Club, ring: Ring) -> Text {
  match ring.stage {
    :called_off(_, :declined(member)) => "{short_name(club, member)} turned the trade down."
    :called_off(_, :withdrew_item(member)) =>
      "{short_name(club, member)} took their thing off offer."
    :called_off(_, :left_club(member)) => "{short_name(club, member)} left the club."
    :called_off(_, :canceled) => "You canceled it."
    else => {
      gains =
        ring.circle.trades.map(it => "{short_name(club, it.member)} got {item_name(club, it.gets)}")
      "{gains.join(", ")}."
    }
  }
}

pub fn days(since: Date, today: Date) -> Text {
  queue.days_since(since, today).with_noun("day", "days")
}

pub fn shortened(text: Str, max_chars: Size) -> Text {
  if text.char_count() <= max_chars { return text }

  var start = ""
  for char in text.chars {
    if start.char_count() + 1 < max_chars { start.push_char(char) }
  }

  "{start}…"
}

expect shortened("Zoë", 3) == "Zoë" and shortened("Zoë-Marie", 4) == "Zoë…"
