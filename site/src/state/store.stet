// Keeps the club in the browser's storage, and notices when another tab has saved there. Only
// changes.stet writes to it.
import router
import storage
import ./calendar
import ./history
import ./saved { Saved, read_saved }
import ../rules/club { Club }
import ../rules/example
import ../rules/refusal { Refusal }

pub const storage_key = "swap-circle"

var first_visit = example_saved()

// The saved text that this tab's club and history rest on. The slot can't say when another tab has
// replaced it, since it ignores other tabs while its own changes are unsaved.
pub var known_text = Storage.get(:local, storage_key)

// Another tab has saved while this one had unsaved changes, so saving those would erase its work.
pub var is_overtaken = false

// This goes up in any event in which this tab hears from another, or may write to the storage.
pub var times_caught_up = 0

live slot = storage.slot(storage_key, @first_visit, from_text: read_saved)

// Nothing reads this, but a watch only listens while a live value holds it. It hears of every key
// that starts with the slot's, which includes the copies in unreadable.stet.
live other_tabs = storage.watch(storage_key, on.outside_change: catch_up())

pub live saved = @slot.value
pub live is_unreadable = @slot.is_unreadable
pub live is_unsaved = @slot.has_failed

task guard_unsaved_changes {
  run while @is_unsaved

  await router.ask_before_leaving("Your latest changes aren’t saved. Leave anyway?")
}

pub fn example_saved() -> Saved {
  Saved { club: example.club_as_of(calendar.local_date()), is_example: true }
}

// Takes in what other tabs have saved. Undo would erase that, so it clears the history. A frozen
// tab hears nothing, so this also comes before every write.
pub fn catch_up() {
  @slot.read_again()
  text = Storage.get(:local, storage_key)
  if text != @known_text { history.clear() }
  @is_overtaken = @is_unsaved and text != @known_text
  if not @is_overtaken { @known_text = text }
  @times_caught_up += 1
}

pub fn has_work_to_lose() -> Bool {
  catch_up()
  @slot.found is not none and not @saved.club.members.is_empty()
}

// Saves all of a change or none of it, and returns what was there before.
pub fn change(make_change: pure fn(edit Club) fails Refusal) -> Saved {
  before = @slot.change(latest => {
    var changed = copy latest.club
    make_change(edit changed)
    replace(edit latest, Saved { ..latest, club: changed })
  })

  note_own_save()
  before
}

pub fn set(replacement: Saved) {
  @slot.set(replacement)
  note_own_save()
}

fn note_own_save() {
  if not @is_unsaved { @known_text = Storage.get(:local, storage_key) }
}
