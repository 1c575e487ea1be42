// Every change to the club goes through here. Each has its `news`, a sentence that describes it.
import time { Date }
import widgets/toasts
import ./calendar
import ./history
import ./saved { Saved }
import ./store
import ./unreadable
import ../rules/club { Club }
import ../rules/ids { RingId }
import ../rules/refusal { Refusal }
import ../rules/standing

var latest_called_off = List<RingId>()

// These are the rings that the latest withdrawal called off, unless it has been undone.
pub live just_called_off = @latest_called_off.filter(id => {
  store.saved.club.rings.get(id) is some(ring) and ring.had_withdrawal()
})

pub fn forget_called_off() { @latest_called_off = [] }

// This comes before every write to the store. It's false if one would erase another tab's work.
pub fn begin_save() -> Bool {
  store.catch_up()
  if store.is_overtaken { return false }
  unreadable.make_room()
  true
}

// Saves a change, or fails and saves none of it.
pub fn save(news: Str, make_change: pure fn(edit Club, Date) fails Refusal) {
  if not begin_save() { fail Refusal.overtaken }

  today = calendar.today
  before = store.change((edit club) => make_change(edit club, today))
  called_off = standing.called_off_between(before.club, store.saved.club)
  history.record(before, news)
  if not called_off.is_empty() { @latest_called_off = called_off }
}

pub fn save_and_tell(news: Str, make_change: pure fn(edit Club, Date) fails Refusal) {
  save(news, make_change)
  toasts.show(news, kind: :success)
}

// These two are for a control that has no form in which to show a refusal.
pub fn attempt(news: Str, make_change: pure fn(edit Club, Date) fails Refusal) -> Bool {
  save(news, make_change) catch refusal {
    toasts.show(refusal.message, kind: :error)
    return false
  }

  true
}

pub fn attempt_and_tell(news: Str, make_change: pure fn(edit Club, Date) fails Refusal) {
  if attempt(news, make_change) { toasts.show(news, kind: :success) }
}

pub fn replace_all(replacement: Saved, news: Str) {
  if not begin_save() { return toasts.show(Refusal.overtaken.message, kind: :error) }

  history.record(store.saved, news)
  store.set(replacement)
  forget_called_off()
  toasts.show(news, kind: :success)
}

// The button is disabled while there's no history, so if it has gone, another tab has just saved.
pub fn undo() {
  if begin_save() and history.take_latest(store.saved) is some(version) {
    store.set(version.saved)
    toasts.show("Undone: {version.news}")
  } else {
    toasts.show("Another tab has changed the club, so nothing was undone.", kind: :error)
  }
}
