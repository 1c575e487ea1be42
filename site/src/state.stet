// The club that the screens show, and all that follows from it. It's changed in state/changes.stet.
import ./rules/naming
import ./rules/plan
import ./rules/queue
import ./rules/standing
import ./state/store

pub live club = store.saved.club
pub live item_names = naming.of(@club)
pub live places = queue.of(@club)
pub live proposal = plan.propose(@club)
pub live standings = standing.of_items(@club, @proposal)

// These are the trades that people would accept, by name or by kind, among the things on offer.
pub live trades = @club.accepted_trades().filter(wish => {
  not @standings[wish.gives].is_gone() and not @standings[wish.gets].is_gone()
})

// The newest comes first.
pub live active_rings = @club.rings.keys().filter(id => @club.ring(id).is_active()).reversed()
