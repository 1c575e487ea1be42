// The latest saved club that couldn't be read, which is offered as a download until it's deleted.
import ./store

// The slot copies text that it can't read to here, before it saves over it. If this key is taken,
// it uses the first that's free of ".2", ".3" and so on after it.
const set_aside_key = "{store.storage_key}.unread"

var set_aside_text: Text? = none

pub live text = if store.is_unreadable { store.known_text } else { @set_aside_text }

// A live value can't read the storage. A task runs as its event ends, so it sees any write in that.
task follow_the_storage {
  restart on store.times_caught_up

  @set_aside_text = latest_set_aside()
}

// Only an earlier release leaves more than one. Sorting by length puts the key with no number
// first, and ".10" after ".9", where the order of their text wouldn't.
fn set_aside_keys() -> List<Text> {
  Storage.keys(:local).filter(key => key.starts_with(set_aside_key)).sorted_by(key => key.size)
}

fn latest_set_aside() -> Text? { Storage.get(:local, try set_aside_keys().last()) }

fn clear_set_aside() {
  for key in set_aside_keys() { _ = Storage.set(:local, key, none) }
}

// If the next save will set a club aside, that takes the place of any earlier one.
pub fn make_room() {
  if store.is_unreadable { clear_set_aside() }
}

// A later one may have taken this text's place since the volunteer saw it, and is then kept.
pub fn delete(seen: Str) {
  store.catch_up()
  if latest_set_aside() == seen { clear_set_aside() }
}
