import ./ids { ItemId }

const day = Date.of(2027, 1, 8) else panic("this is a date")
const ana = MemberId(1)
const ben = MemberId(2)
const cy = MemberId(3)

fn new_ring() -> Ring {
  offers = [(ana, ItemId(10)), (ben, ItemId(20)), (cy, ItemId(30))]
  Ring(Circle.of(offers) else panic("this is a circle"), day)
}

fn final_ring() -> Ring {
  var ring = new_ring()
  for member in [ana, ben, cy] { ring.set_agreed(member, true) }
  ring
}

test "a ring is final only once all three stand by their agreement" {
  var ring = new_ring()
  for member in [ana, ana, ben] { ring.set_agreed(member, true) }
  ring.set_agreed(ana, false)
  ring.set_agreed(cy, true)
  expect ring.stage is :agreeing
  expect ring.set_agreed(MemberId(4), true) fails Refusal.not_found
  expect ring.set_handed_over(ben, true, day) fails Refusal.ring_has_moved_on

  ring.set_agreed(ana, true)
  expect ring.stage is :final
  expect ring.set_agreed(ana, false) fails Refusal.ring_has_moved_on
}

test "the last handover completes the ring" {
  var ring = final_ring()
  for member in [cy, ana] { ring.set_handed_over(member, true, day) }
  expect ring.stage is :final
  ring.set_handed_over(ben, true, day)
  expect ring.stage == :completed(day)
  expect ring.call_off(:canceled, day) fails Refusal.ring_has_moved_on
}

test "a ring can't be called off while someone is without their item" {
  var ring = final_ring()
  ring.set_handed_over(ana, true, day)
  expect ring.call_off(:declined(ben), day) fails Refusal.handovers_begun

  ring.set_handed_over(ana, false, day)
  ring.call_off(:declined(ben), day)
  expect not ring.holds_items()
}
