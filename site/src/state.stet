// The club as it's saved in this browser, and what follows from it. Every change goes through here.
import router
import storage
import time { Date }
import extra/undo { History }
import widgets/toasts
import ./rules/club { Club }
import ./rules/example
import ./rules/ids { RingId }
import ./rules/naming
import ./rules/plan
import ./rules/queue
import ./rules/refusal { Refusal }
import ./rules/standing
import ./state/calendar
import ./state/saved { Saved, read_saved }

const storage_key = "swap-circle"

// The slot copies text that it can't read to here, before it saves over it. If this key is taken,
// it uses the first that's free of ".2", ".3" and so on after it.
const set_aside_key = "swap-circle.unread"

// What was saved before a change, and what that change was.
data Version { saved: Saved, news: Text }

var set_aside_text = latest_set_aside()
var latest_called_off = List<RingId>()
var first_visit = example_saved()

var history = History<Version>.new(max_steps: 50)

// The saved text that this tab's club and history rest on. The slot can't say when another tab has
// replaced it, since it ignores other tabs while its own changes are unsaved.
var known_text = Storage.get(:local, storage_key)

// Another tab has saved while this one had unsaved changes, so saving those would erase its work.
pub var is_overtaken = false

live store = storage.slot(storage_key, @first_visit, from_text: read_saved)
live other_tabs = storage.watch(storage_key, on.outside_change: catch_up())

pub live saved = @store.value
pub live club = @saved.club
pub live item_names = naming.of(@club)
pub live places = queue.of(@club)
pub live proposal = plan.propose(@club)
pub live standings = standing.of_items(@club, @proposal)

// These are the trades that people would accept, by name or by kind, among the things on offer.
pub live trades = @club.accepted_trades().filter(wish => {
  not @standings[wish.gives].is_gone() and not @standings[wish.gets].is_gone()
})

pub live is_unreadable = @store.is_unreadable
pub live unreadable_text = if @is_unreadable { @known_text } else { @set_aside_text }
pub live is_unsaved = @store.has_failed
pub live can_undo = @history.can_undo()

// The newest comes first.
pub live active_rings = @club.rings.keys().filter(id => @club.ring(id).is_active()).reversed()

// These are the rings that the latest withdrawal called off, unless it has been undone.
pub live just_called_off =
  @latest_called_off.filter(id => { @club.rings.get(id) is some(ring) and ring.had_withdrawal() })

// These are in the order of their numbers. Only an earlier release leaves more than one.
fn set_aside_keys() -> List<Text> {
  Storage.keys(:local).filter(key => key.starts_with(set_aside_key)).sorted_by(key => key.size)
}

fn latest_set_aside() -> Text? { Storage.get(:local, try set_aside_keys().last()) }

fn clear_set_aside() {
  for key in set_aside_keys() { _ = Storage.set(:local, key, none) }
  @set_aside_text = latest_set_aside()
}

// A later one may have taken this text's place since the volunteer saw it, and is then kept.
pub fn delete_unreadable_text(text: Str) {
  catch_up()
  if @set_aside_text == text { clear_set_aside() }
}

task guard_unsaved_changes {
  run while @is_unsaved

  await router.ask_before_leaving("Your latest changes aren’t saved. Leave anyway?")
}

pub fn example_saved() -> Saved {
  Saved { club: example.club_as_of(calendar.local_date()), is_example: true }
}

// Takes in what other tabs have saved. Undo would erase that, so it clears the history.
fn catch_up() {
  @store.read_again()
  text = Storage.get(:local, storage_key)
  if text != @known_text { @history.clear() }
  @is_overtaken = @is_unsaved and text != @known_text
  if not @is_overtaken { @known_text = text }
  @set_aside_text = latest_set_aside()
}

// Every write to the slot is made in here. It catches up first, since a frozen tab hears nothing.
fn save(write: fn() fails Refusal) {
  catch_up()
  if @is_overtaken { fail Refusal.overtaken }

  // The text that's about to be set aside takes the place of any earlier one.
  if @is_unreadable { clear_set_aside() }
  write()
  @set_aside_text = latest_set_aside()
  if not @is_unsaved { @known_text = Storage.get(:local, storage_key) }
}

// Saves a change, or fails and saves none of it. `news` describes it in a sentence.
pub fn change(news: Str, make_change: pure fn(edit Club, Date) fails Refusal) {
  day = calendar.today
  save(() => {
    before = @store.change(latest => {
      var changed = copy latest.club
      make_change(edit changed, day)
      replace(edit latest, Saved { ..latest, club: changed })
    })

    called_off = standing.called_off_between(before.club, @club)
    @history.record(Version { saved: before, news })
    if not called_off.is_empty() { @latest_called_off = called_off }
  })
}

pub fn forget_called_off() { @latest_called_off = [] }

// This is for a control that has no form in which to show a refusal.
pub fn attempt(news: Str, make_change: pure fn(edit Club, Date) fails Refusal) -> Bool {
  change(news, make_change) catch refusal {
    toasts.show(refusal.message, kind: :error)
    return false
  }

  true
}

pub fn attempt_and_tell(news: Str, make_change: pure fn(edit Club, Date) fails Refusal) {
  if attempt(news, make_change) { toasts.show(news, kind: :success) }
}

pub fn has_work_to_lose() -> Bool {
  catch_up()
  @store.found is not none and not @club.members.is_empty()
}

pub fn replace_all(replacement: Saved, news: Str) {
  save(() => {
    @history.record(Version { saved: @saved, news })
    @store.set(replacement)
  }) catch refusal {
    return toasts.show(refusal.message, kind: :error)
  }

  forget_called_off()
  toasts.show(news, kind: :success)
}

pub fn undo() {
  save(() => {
    var version = Version { saved: @saved, news: "" }
    if not @history.undo(edit version) { fail Refusal.out_of_date }
    @store.set(version.saved)
    toasts.show("Undone: {version.news}")
  }) catch _ {
    toasts.show("Another tab has changed the club, so nothing was undone.", kind: :error)
  }
}
