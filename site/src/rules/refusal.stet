// The reasons for which a change to the club can be refused, in the words that the page shows.
pub table Refusal   | message: Str {
  not_found         | "That's no longer in the register."
  out_of_date       | "Another tab has changed that since you opened it. Open it again to see the latest."
  overtaken         | "Another tab has changed the club, so this one can't save any more. Download your unsaved changes if you want them, and then reload the page."
  incomplete        | "Choose an owner and a date."
  blank_name        | "A name can't be left blank."
  member_name_taken | "Another member has that name. Add an initial or a nickname."
  office_name_taken | "There's already an office with that name."
  office_in_use     | "Move that office's members to another one first."
  member_has_left   | "That member has left the club."
  name_agreed       | "The person who would get this thing has agreed to it, so its name can't change. Until the ring is final, you can untick their agreement to mend a typo."
  name_swapped      | "This thing has been swapped, so its name can't change."
  kind_in_ring      | "This thing is in a ring that's under way, so its kind can't change."
  kind_swapped      | "This thing has been swapped, so its kind can't change."
  kinds_in_rings    | "Rings that are under way are bringing someone a thing of each kind, and a request only brings one at a time. Complete or cancel one of those rings before you merge the kinds."
  merge_declined    | "Another kind has that name, so nothing was saved. Type a different one, or save again to merge them."
  future_date       | "The date can't be in the future."
  own_item          | "People can't swap with themselves."
  wish_in_ring      | "A ring depends on that wish. Record a withdrawal from the ring instead."
  blank_kind        | "Say what kind of thing they'd like."
  nothing_to_give   | "Choose one or more of their own things that they'd give for it."
  request_taken     | "That member already has an open request for that kind. Change that one instead."
  request_in_ring   | "A ring depends on that request. Record a withdrawal from the ring instead."
  ring_unavailable  | "That ring can't be started any more."
  ring_has_moved_on | "That ring isn't at this step any more."
  handovers_begun   | "Handovers have begun in that ring, so someone would be left with nothing. Finish it, or have the things returned first."
}
