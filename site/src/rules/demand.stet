// What's being asked for, kind by kind.
import ./club { Club }
import ./ids { MemberId }

pub data Demand { key kind: Text, askers: List<MemberId> = [], free: Int = 0 }

// Returns each kind for which a current member has an open request.
pub fn of(club: Club) -> List<Demand> {
  var demands = Map<Text, Demand>()
  for request, _ in club.requests {
    if club.member(request.member).has_left { continue }
    demands.get_or_insert(request.kind, Demand { kind: request.kind }).askers.push(request.member)
  }

  for id in club.free_items() {
    kind = club.item(id).listing.kind else continue
    if edit demands.get(kind) is some(demand) { demand.free += 1 }
  }

  demands.values()
}
