import ./helpers { item_names, today }
import ./plan

test "the example has a ring at each step, and a proposal of each size" {
  example = club_as_of(today)
  expect example.rings.values().map(ring => ring.stage) is [:completed(_), :final, :agreeing]
  expect plan.propose(example).circles.map(circle => item_names(example, circle)) == [
    "Road bike Two-person tent Acoustic guitar",
    "Espresso machine Film camera Sewing machine Telescope",
    "Board games Monstera plant",
  ]
}
