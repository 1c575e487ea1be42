// Makes clubs at random, and runs them through whatever a volunteer might do.
import random
import time { Date }
import ./club { Club, Listing, Wish }
import ./graph
import ./helpers { days_ago, listing, today }
import ./ids { RingId }
import ./plan

// Makes a club in two offices, where some people have several items and some items are bulky.
pub fn random_club(seed: u64, people: Size, items: Size, wishes: Size) -> Club {
  var rng = random.new(seed), club = Club()
  offices = ["Leeds", "York"].map(name => club.add_office(name))
  members = List.filled_by(people, n => club.add_member("Member {n}", offices[rng.below(2)]))
  ids = List.filled_by(items, n => {
    owner = members[if n < people { n } else { rng.below(people) }]
    details = Listing { ..listing("Item {n}", days: rng.below(30)), is_bulky: rng.below(8) == 0 }
    club.add_item(owner, details, today)
  })

  for _ in 0..wishes {
    (gives, gets) = (ids[rng.below(items)], ids[rng.below(items)])
    if club.item(gives).owner != club.item(gets).owner { club.add_wish(Wish { gives, gets }) }
  }

  club
}

// Makes a small club that has been run for a while, with a new day after every few actions.
pub fn club_with_a_past(seed: u64) -> Club {
  var rng = random.new(seed)
  people = 3 + rng.below(6)
  items = 8 + rng.below(9)
  var club = random_club(seed, people, items, items * (4 + rng.below(3)))

  // Without these, few rings would get as far as being completed.
  progress: List<Action> = [:start_one, :start_one, :agree, :agree, :hand_over, :hand_over]
  actions = Action.all.filter(action => action is not :start) + progress
  for step in 0..(10 + rng.below(25)) {
    action = actions[rng.below(actions.size)]
    act(edit club, action, rng.below(1000), days_ago(-step / 4)) catch _ {}
  }

  club
}

pub type Action =
  | start
  | start_one
  | agree
  | hand_over
  | take_back
  | decline
  | cancel
  | withdraw
  | offer_again
  | leave
  | rejoin
  | wish
  | turn_down
  | move

// `pick` decides which records the action is about. It fails if the club refuses.
pub fn act(edit club: Club, action: Action, pick: Size, day: Date) {
  items = club.items.keys()
  item = items[pick % items.size]
  owner = club.item(item).owner
  wish = Wish { gives: item, gets: items[pick / items.size % items.size] }
  match action {
    :start => for circle in plan.propose(club).circles { _ = club.start_ring(circle, day) }
    :start_one => for circle in graph.circles_with(club, item, 1) {
      _ = club.start_ring(circle, day)
    }
    :withdraw => club.withdraw_item(item, day)
    :offer_again => club.offer_again(item, day)
    :leave => club.leave(owner, day)
    :rejoin => club.rejoin(owner)
    :wish => club.add_wish(wish)
    :turn_down => club.turn_down(wish)
    :move => club.change_member(owner, copy club.member(owner).name, club.offices.keys()[pick % 2])
    else => if not club.rings.is_empty() {
      active = club.rings.keys().filter(id => club.ring(id).is_active())
      rings = if active.is_empty() or pick % 7 == 0 { club.rings.keys() } else { active }
      act_on_ring(edit club, action, rings[pick / 7 % rings.size], pick, day)
    }
  }
}

fn act_on_ring(edit club: Club, action: Action, ring: RingId, pick: Size, day: Date) {
  members = club.ring(ring).circle.trades.map(trade => trade.member)
  member = members[pick % members.size]
  match action {
    :agree => for each in members { club.set_agreed(ring, each, true) }
    :hand_over => for each in members[pick % 2..] { club.set_handed_over(ring, each, true, day) }
    :take_back => club.set_handed_over(ring, member, false, day)
    :decline => club.decline(ring, member, day)
    else => club.cancel_ring(ring, day)
  }
}

const kinds = ["Tent", "Bike", "Lamp"]

// Makes a small club with few wishes, in which most things have a kind. It has been run for a
// while, with requests coming and going among the other actions.
pub fn club_with_requests(seed: u64) -> Club {
  var rng = random.new(seed)
  items = 7 + rng.below(6)
  var club = random_club(seed, 3 + rng.below(4), items, items * (1 + rng.below(2)))
  for change in [RequestAction.set_kind, :add] {
    for _ in 0..items {
      act_on_requests(edit club, change, rng.below(10_000)) catch _ {}
    }
  }

  progress: List<Action> = [:start_one, :start_one, :agree, :hand_over, :decline]
  actions = Action.all.filter(action => action is not :start) + progress + progress
  for step in 0..rng.below(25) {
    act(
      edit club,
      actions[rng.below(actions.size)],
      rng.below(1000),
      days_ago(-step / 4),
    ) catch _ {}
    change = RequestAction.all[rng.below(RequestAction.all.size)]
    act_on_requests(edit club, change, rng.below(10_000)) catch _ {}
  }

  club
}

pub type RequestAction = set_kind | add | change | remove | add_item

pub fn act_on_requests(edit club: Club, action: RequestAction, pick: Size) {
  items = club.items.keys()
  (item, kind) = (items[pick % items.size], kinds[pick / items.size % kinds.size])
  owner = club.item(item).owner
  gives = Set.of(club.items_of(owner).filter(id => id == item or (pick / 100 + Int(id)) % 3 != 0))
  request = club.requests.keys().first_where(it => it.member == owner)
  match action {
    :set_kind =>
      club.change_item(item, Listing { ..club.item(item).listing, kind: some(kind) }, today)
    :add => club.add_request(owner, kind, gives)
    :change => if request is some(was) { club.change_request(was, kind, gives) }
    :remove => if request is some(was) { club.remove_request(was) }
    :add_item => if items.size < 14 {
      _ = club.add_item(owner, Listing { ..listing("Item {items.size}"), kind: some(kind) }, today)
    }
  }
}
