// The words in which claims say what a change leaves alone.
part of club

spec fn keeps_people(was: Club, now: Club) -> Bool {
  identical(now.offices, was.offices) and identical(now.members, was.members)
}

spec fn keeps_wishes(was: Club, now: Club) -> Bool {
  identical(now.wishes, was.wishes) and identical(now.turned_down, was.turned_down)
}

spec fn keeps_other_rings(was: Club, now: Club, id: RingId) -> Bool {
  every other: RingId {
    other == id or identical(now.rings.get(other), was.rings.get(other))
  }
}

spec fn keeps_other_wishes(was: Club, now: Club, wish: Wish) -> Bool {
  every other: Wish {
    other == wish
      or (now.wishes.has(other) == was.wishes.has(other)
        and now.turned_down.has(other) == was.turned_down.has(other))
  }
}

spec fn changes_only_ring(was: Club, now: Club, id: RingId) -> Bool {
  keeps_people(was, now)
    and identical(now.items, was.items)
    and keeps_wishes(was, now)
    and keeps_other_rings(was, now, id)
}

spec fn changes_only_wish(was: Club, now: Club, wish: Wish) -> Bool {
  keeps_people(was, now)
    and identical(now.items, was.items)
    and identical(now.rings, was.rings)
    and keeps_other_wishes(was, now, wish)
}
