// Chooses rings that don't overlap, favoring the front of the queue.
//
// People take turns. Each is promised a direct swap, or else a longer ring, if that can be arranged
// without breaking a promise to anyone ahead. A promise is for some ring and not for a particular
// one, so those ahead may be moved to other rings to make room.

// A step is the work of looking at one candidate, and trying one takes about this many.
const steps_per_try = 20

// A possible ring. Its needs are whatever only one ring can have: its items, and the open requests
// that it would meet. Needs and people are numbered from 0, and the people in queue order.
pub data Candidate { needs: List<Size>, people: List<Size> }

// `is_best` is false if the search ran out of steps for someone, who may have been passed over.
pub data Packing { chosen: List<Size>, is_best: Bool }

type Promise = nothing | any_ring | direct_swap

type Search {
  candidates: [Candidate],
  options: List<List<Size>>,  // Each person's candidates, in the order in which to try them.
  promises: List<Promise>,
  holders: List<Size?>,   // The chosen candidate that has each need.
  is_pinned: List<Bool>,  // The needs of the rings that the current attempt is built on.
  rings_held: List<Int>,  // How many chosen rings each person is in.
  swaps_held: List<Int>,  // How many of those are direct swaps.
  steps_left: Int = 0,
  was_cut_short: Bool = false,
  is_best: Bool = true,
}

// Of two candidates that would both do, the earlier one is tried first.
pub fn pack(candidates: [Candidate], people: Size, needs: Size, steps_each: Int) -> Packing {
  var search = Search(candidates, people, needs)
  for person in 0..people {
    if not search.promise(person, :direct_swap, steps_each) {
      _ = search.promise(person, :any_ring, steps_each)
    }
  }

  Packing { chosen: Set.of(search.holders.filter_map(it => it)).keys(), is_best: search.is_best }
}

fn Search.new(candidates: [Candidate], people: Size, needs: Size) -> Search {
  var options = List.filled(people, List<Size>())
  for index, candidate in candidates {
    for person in candidate.people { options[person].push(index) }
  }

  Search {
    candidates,
    options,
    promises: List.filled(people, Promise.nothing),
    holders: List<Size?>.filled(needs, none),
    is_pinned: List.filled(needs, false),
    rings_held: List.filled(people, 0),
    swaps_held: List.filled(people, 0),
  }
}

// Makes a promise if it can be kept, and otherwise changes nothing. Small rearrangements are tried
// before large ones.
fn Search.promise(edit self, person: Size, promise: Promise, steps: Int) -> Bool {
  @promises[person] = promise
  @steps_left = steps
  var depth = 1
  loop {
    @was_cut_short = false
    if @satisfy([person], depth) { return true }
    if not @was_cut_short or @steps_left <= 0 { break }
    depth += 1
  }

  if @was_cut_short { @is_best = false }
  @promises[person] = :nothing
  false
}

// Keeps the promises to these people by choosing at most `depth` more rings. Each new ring pushes
// out those that it overlaps, whose people then have to be satisfied too.
fn Search.satisfy(edit self, people: [Size], depth: Int) -> Bool {
  waiting = people.filter(person => not @is_satisfied(person))

  // The person with the fewest options is the likeliest to show a dead end.
  person = waiting.min_by(person => @options[person].size) else return true
  @steps_left -= @options[person].size

  for index in @open_options(person) {
    if depth == 0 or @steps_left <= 0 {
      @was_cut_short = true
      return false
    }

    if @try_with(index, waiting, depth) { return true }
  }

  false
}

fn Search.try_with(edit self, index: Size, waiting: [Size], depth: Int) -> Bool {
  @steps_left -= steps_per_try
  var displaced = List<Size>()
  for need in @candidates[index].needs {
    if @holders[need] is some(other) {
      displaced.push(other)
      @set_chosen(other, false)
    }
  }

  @set_chosen(index, true)
  @set_pinned(index, true)
  unsettled = waiting + displaced.flat_map(other => @candidates[other].people)
  succeeded = @satisfy(unsettled, depth - 1)
  @set_pinned(index, false)

  if not succeeded {
    @set_chosen(index, false)
    for other in displaced { @set_chosen(other, true) }
  }

  succeeded
}

// Returns the candidates that would keep a person's promise, and that leave the pinned rings alone.
fn Search.open_options(self, person: Size) -> List<Size> {
  @options[person].filter(index => {
    candidate = @candidates[index]
    is_kept = @promises[person] is :any_ring or candidate.people.size == 2
    is_kept and not candidate.needs.any(need => @is_pinned[need])
  })
}

fn Search.is_satisfied(self, person: Size) -> Bool {
  match @promises[person] {
    :nothing => true
    :any_ring => @rings_held[person] > 0
    :direct_swap => @swaps_held[person] > 0
  }
}

fn Search.set_chosen(edit self, index: Size, is_chosen: Bool) {
  candidate = @candidates[index]
  for need in candidate.needs {
    @holders[need] = if is_chosen { index } else { none }
  }

  change = if is_chosen { 1 } else { -1 }
  for person in candidate.people {
    @rings_held[person] += change
    if candidate.people.size == 2 { @swaps_held[person] += change }
  }
}

fn Search.set_pinned(edit self, index: Size, is_pinned: Bool) {
  for need in @candidates[index].needs { @is_pinned[need] = is_pinned }
}
