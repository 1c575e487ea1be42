import ./demand
import ./helpers { item_names, today }
import ./plan

test "the example has a ring at each step, and a proposal of each size" {
  example = club_as_of(today)
  expect example.rings.values().map(ring => ring.stage) is [:completed(_), :final, :agreeing]
  expect plan.propose(example).circles.map(circle => item_names(example, circle)) == [
    "Road bike Two-person tent Acoustic guitar",
    "Espresso machine Film camera Sewing machine Telescope",
    "Board games Monstera plant",
  ]
}

test "the example has a request that's met, one that a proposal rests on, and one that waits" {
  example = club_as_of(today)
  expect example.met_requests.values().map(met => met.request.kind) == ["Lamp"]
  expect demand.of(example).map(it => "{it.kind} {it.free}").sorted() == ["Kayak 0", "Tent 2"]
  expect not example.wishes.has(club.wish_for(plan.propose(example).circles[0].trades[0]))
}
