// Taking an item or a member out of the club, from the register's screens. If that would call off a
// ring, the volunteer is asked first, and is then shown the replacements.
import router
import widgets/dialog
import widgets/toasts
import ../rules/ids { ItemId, MemberId }
import ../rules/refusal { Refusal }
import ../rules/withdrawal { Withdrawal }
import ../state
import ../state/calendar
import ../state/changes
import ../words

pub fn withdraw_item(id: ItemId) {
  remove(:keeps_item(id), "Took {words.owned_item(state.club, id)} off offer.")
}

pub fn leave(id: MemberId) {
  remove(:leaves(id), "{state.club.member(id).name} left the club.")
}

action remove(withdrawal: Withdrawal, news: Text) {
  skip if running

  before = copy state.club
  rings = match withdrawal.preview(before, calendar.today) {
    :possible(_, called_off) => called_off
    :refused(refusal) => return toasts.show(refusal.message, kind: :error)
  }

  if not rings.is_empty() {
    detail = rings.map(
      id => "The ring of {words.people_in(before, before.ring(id).circle)} depends on this."
    )
    title = "Call off {rings.size.with_noun("ring", "rings")}?"
    if not await dialog.confirm(
      title,
      detail: detail.join(" "),
      accept: "Call off",
      is_destructive: true,
    ) {
      return
    }
  }

  is_saved = changes.attempt(news, (edit club, today) => {
    if club != before { fail Refusal.out_of_date }
    withdrawal.apply(edit club, today)
  })

  if is_saved {
    toasts.show(news, kind: :success)
    if not rings.is_empty() { router.push("#rings") }
  }
}
