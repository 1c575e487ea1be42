// The form in which the club is kept, both in the browser and in a backup.
import json { Json, RawJson }
import ../rules/club { Club }

pub data Saved is Json { club: Club, is_example: Bool = false }

// The page always saves these lists. A Club would take a missing one for empty, and Stet only lets
// a saved type lose its defaults by giving up its old data, so they're checked apart from it.
// A club from before there were requests has neither of the last two.
data Lists {
  offices: List<RawJson>,
  members: List<RawJson>,
  items: List<RawJson>,
  wishes: List<RawJson>,
  turned_down: List<RawJson>,
  rings: List<RawJson>,
  requests: List<RawJson>?,
  met_requests: List<RawJson>?,
}

Lists is Json { null_is_none = false }

data Outline is Json { club: Lists }

// Reads a saved club or a backup. It's none if the club lacks a list, or breaks one of its claims.
pub fn read_saved(text: Str) -> Saved? {
  lists = (try json.try_decode<Outline>(text)).club
  if (lists.requests is none) != (lists.met_requests is none) { return none }
  json.try_decode<Saved>(text)
}
