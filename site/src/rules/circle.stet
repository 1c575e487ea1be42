// A circle is the shape of a trade: who gives what, and who gets it. It knows nothing of wishes or
// agreements. A circle of two is a direct swap.
import json { Json }
import ./ids { ItemId, MemberId }

pub const max_people = 4

// One person's part in a circle.
pub data Trade is Json { key member: MemberId, gives: ItemId, gets: ItemId }

pub type Circle { pub readonly trades: List<Trade> }
  claim 2 <= @trades.size <= max_people
  // Each person gets what the next one gives, and the last gets what the first gives.
  claim every i in 0..@trades.size { @trades[i].gets == @trades[(i + 1) % @trades.size].gives }
  // No person and no item appears twice.
  // allow(slow-guard): a circle has at most four trades.
  claim every i in 0..@trades.size {
    every j in 0..i { are_distinct(@trades[i], @trades[j]) }
  }

pub Circle is Json

fn are_distinct(a: Trade, b: Trade) -> Bool { a.member != b.member and a.gives != b.gives }

// Joins offers into a circle, in which each person gets the item of the next.
pub fn Circle.of(offers: [(MemberId, ItemId)]) -> Circle? {
  size = offers.size
  if not 2 <= size <= max_people { return none }

  trades = List.filled_by(size, i => {
    Trade { member: offers[i].0, gives: offers[i].1, gets: offers[(i + 1) % size].1 }
  })

  if not every i in 0..size {
    every j in 0..i { are_distinct(trades[i], trades[j]) }
  } {
    return none
  }

  Circle { trades }
}

pub fn Circle.size(self) -> Size { @trades.size }

pub fn Circle.has_member(self, member: MemberId) -> Bool {
  @trades.any(trade => trade.member == member)
}

pub fn Circle.has_item(self, item: ItemId) -> Bool { @trades.any(trade => trade.gives == item) }

pub fn Circle.overlaps(self, other: Circle) -> Bool {
  claim result == any mine in @trades {
    any theirs in other.trades { mine.gives == theirs.gives }
  }

  @trades.any(trade => other.has_item(trade.gives))
}

// Returns the person who gets the item that's given at this position.
pub fn Circle.receiver(self, position: Size) -> MemberId {
  require position < @trades.size
  claim any trade in @trades {
    trade.member == result and trade.gets == @trades[position].gives
  }

  @trades[if position == 0 { @trades.size - 1 } else { position - 1 }].member
}

// Returns the person who gives the item that's received at this position.
pub fn Circle.giver(self, position: Size) -> MemberId {
  require position < @trades.size
  claim any trade in @trades {
    trade.member == result and trade.gives == @trades[position].gets
  }

  @trades[(position + 1) % @trades.size].member
}

// Nobody is shortchanged: each item that's given goes to exactly one other person, and each item
// that's received comes from exactly one.
pub proof fn nobody_is_shortchanged(circle: Circle, trade: Trade) {
  require circle.trades.has(trade)
  claim trade.gives != trade.gets
  claim circle.trades.count(other => other.member == trade.member) == 1
  claim circle.trades.count(other => other.gets == trade.gives) == 1
  claim circle.trades.count(other => other.gives == trade.gets) == 1
}
