// Taking an item or a member out of the club, from the register's screens. If that would call off a
// ring, the volunteer is asked first, and is then shown the replacements.
import router
import time { Date }
import widgets/dialog
import widgets/toasts
import ../rules/club { Club }
import ../rules/ids { ItemId, MemberId }
import ../rules/refusal { Refusal }
import ../rules/standing
import ../state
import ../state/calendar
import ../state/changes
import ../words

type Removal = item(ItemId) | member(MemberId)

pub fn withdraw_item(id: ItemId) {
  remove(:item(id), "Took {words.owned_item(state.club, id)} off offer.")
}

pub fn leave(id: MemberId) {
  remove(:member(id), "{state.club.member(id).name} left the club.")
}

fn apply(edit club: Club, removal: Removal, today: Date) {
  match removal {
    :item(id) => club.withdraw_item(id, today)
    :member(id) => club.leave(id, today)
  }
}

action remove(removal: Removal, news: Text) {
  skip if running

  before = copy state.club
  var after = copy before
  apply(edit after, removal, calendar.today) catch refusal {
    return toasts.show(refusal.message, kind: :error)
  }

  rings = standing.called_off_between(before, after)
  if not rings.is_empty() {
    detail = rings.map(
      id => "The ring of {words.people_in(after, after.ring(id).circle)} depends on this."
    )
    title = "Call off {rings.size.with_noun("ring", "rings")}?"
    if not await dialog.confirm(
      title,
      detail: detail.join(" "),
      accept: "Call off",
      is_destructive: true,
    ) {
      return
    }
  }

  is_saved = changes.attempt(news, (edit club, today) => {
    if club != before { fail Refusal.out_of_date }
    apply(edit club, removal, today)
  })

  if is_saved {
    toasts.show(news, kind: :success)
    if not rings.is_empty() { router.push("#rings") }
  }
}
