// The reasons for which a change to the club can be refused, in the words that the page shows.
pub table Refusal   | message: Str {
  not_found         | "That's no longer in the register."
  ring_has_moved_on | "That ring isn't at this step any more."
  handovers_begun   | "Handovers have begun in that ring, so someone would be left with nothing. Finish it, or have the things returned first."
}
