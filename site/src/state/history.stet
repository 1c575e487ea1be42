// The changes that Undo can take back.
import extra/undo { History }
import ./saved { Saved }

// What was saved before a change, and what that change was.
pub data Version { saved: Saved, news: Text }

var versions = History<Version>.new(max_steps: 50)

pub live can_undo = @versions.can_undo()

pub fn record(take before: Saved, news: Str) { @versions.record(Version { saved: before, news }) }

// Removes the latest step and returns it. History asks for the current value, to keep for a redo.
pub fn take_latest(current: Saved) -> Version? {
  var version = Version { saved: current, news: "" }
  if @versions.undo(edit version) { version } else { none }
}

pub fn clear() { @versions.clear() }
