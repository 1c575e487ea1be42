// The club is open in two tabs. One may be frozen, so that it doesn't hear of the other's saves,
// and the browser's storage may be full.
import random
import test_tabs { BrowserTab, css, open_tab }
import ./page_helpers {
  enter_member, enter_new_name, expect_refusal, kinds_in, open_club, save_elsewhere, saved_in,
  saved_text, stored_text, tick,
}
import ./rules/club { Club }
import ./rules/helpers { club_in_a_ring, club_of, club_with_two_spellings }
import ./state/saved { Saved, read_saved }

with test_tabs

test "two tabs share one club, and neither can undo the other's work" {
  first = open_tab("/#rings")
  second = open_tab("/#rings")
  first.click("Lena Fischer agreed")
  second.click("Jo Campbell handed over")
  expect first.texts(css(".active .caption"))[0] == "1 of 3 handed over"
    and first.is_disabled("Undo")
}

fn other_club() -> Text { saved_text(club_of([("Uma", "wok", 3)], "")) }

test "a tab that still shows the example asks before it empties a club that it hasn't heard of" {
  tab = open_tab("/")
  theirs = other_club()
  save_elsewhere(tab, theirs, is_heard: false)
  tab.click("Start your own")
  expect tab.is_visible("Start an empty club?") and stored_text(tab) == theirs
}

type Change = nothing | tick | start_empty | load_example | restore

test "whatever a tab does and then undoes, a club that it hadn't heard of is left as it was" {
  (change, has_history) = (each(Change.all), each(false, true))
  tab = open_tab("/#rings")
  if has_history { tab.click("Lena Fischer agreed") }
  theirs = other_club()
  save_elsewhere(tab, theirs, is_heard: false)

  if change is not :nothing | :tick { tab.click("Club") }
  match change {
    :nothing => {}
    :tick => tab.click("Omar Aziz handed over")
    :start_empty => tab.click("Start an empty club")
    :load_example => tab.click("Load the example")
    :restore => {
      tab.add_file("backup.json", "application/json", saved_text(Club()).bytes)
      tab.type(css("input[type=file]"), "backup.json")
    }
  }

  expect stored_text(tab) == theirs
  if tab.is_visible("Replace") { tab.click("Replace") }
  while tab.is_enabled("Undo") { tab.click("Undo") }
  expect stored_text(tab) == theirs
}

test "Undo brings back what was replaced, even if it was saved while the question was open" {
  tab = open_tab("/#rings")
  tab.click("Lena Fischer agreed")
  tab.click("Start your own")
  theirs = other_club()
  save_elsewhere(tab, theirs, is_heard: false)
  tab.click("Replace")
  tab.click("Undo")
  expect stored_text(tab) == theirs and tab.is_disabled("Undo")
}

// Each is a dialog that's waiting to be accepted, and a change that's saved meanwhile.
table Pending    | screen: Str | clicks: Str                                | was: Str                            | now: Str {
  thing_renamed  | "things"    | "Film camera"                              | "Film camera"                       | "Tripod"
  thing_noted    | "things"    | "Film camera"                              | "two lenses"                        | "no lens"
  member_renamed | "people"    | "Actions for Ana Ruiz,Edit"                | "Ana Ruiz"                          | "Uma Shah"
  member_moved   | "people"    | "Actions for Ana Ruiz,Edit"                | "Leeds"                             | "York"
  office_renamed | "people"    | "Rename Leeds"                             | "Leeds"                             | "York"
  leaver_renamed | "people"    | "Actions for Lena Fischer,Leaves the club" | "Lena Fischer"                      | "Uma Shah"
  ring_agreed    | "things"    | "Actions for Cookbooks of Lena Fischer,Take off offer" | `"agreeing","agreed":[` | `"final","agreed":[26,`
}

fn open_dialog(pending: Pending) -> BrowserTab {
  tab = open_tab("/#rings")
  tab.click("Omar Aziz handed over")
  tab.visit("/#{pending.screen}")
  for target in pending.clicks.split(',') { tab.click(target) }
  tab
}

fn stored_with(tab: BrowserTab, was: Str, now: Str) -> Text {
  text = stored_text(tab) else panic("nothing has been saved")
  expect text.contains(was)
  text.replace(was, now)
}

test "a dialog saves nothing, and says why, if another tab has changed what it's about" {
  pending = each(Pending.all)
  tab = open_dialog(pending)
  theirs = stored_with(tab, pending.was, pending.now)
  save_elsewhere(tab, theirs, is_heard: each(true, false))
  tab.click(if tab.is_visible("Save") { "Save" } else { "Call off" })
  expect stored_text(tab) == theirs
  expect tab.has_text(css("body"), "Another tab has changed that")
}

test "a form is still saved if another tab has changed something else" {
  tab = open_dialog(each(Pending.thing_renamed, Pending.member_renamed, Pending.office_renamed))
  tab.type(css("dialog input[required][autocomplete=off]:not(#office)"), "Zed")
  save_elsewhere(tab, stored_with(tab, "Tom Becker", "Tom Baker"), is_heard: each(true, false))
  tab.click("Save")
  text = stored_text(tab) else ""
  expect text.contains("Zed") and text.contains("Tom Baker")
}

fn says_another_tab_saved(tab: BrowserTab) -> Bool {
  tab.texts(css(".notice p")).any(text => text.contains("Another tab has changed the club"))
}

fn unsaved_changes(tab: BrowserTab) -> Saved {
  tab.click("Download these changes")
  read_saved(tab.downloads().last()?.text() else "") else panic("this is a backup")
}

test "after a failed save, Undo leaves another tab's ring alone, and the tab says what happened" {
  a = open_club(club_with_two_spellings(), "proposals")
  opened_early = if each(true, false) { some(open_tab("/")) } else { none }
  a.set_storage_full(true)
  enter_new_name(a, "Tent", "Shelter")
  expect a.has_text(css(".notice"), "isn’t saving") and not says_another_tab_saved(a)
  a.set_storage_full(false)

  b = opened_early else open_tab("/")
  b.click("Start ring for Ana, Ben and Cy")
  tick(b, ["Ana", "Ben"], "agreed")
  theirs = saved_in(b)

  if each(false, true) {
    enter_new_name(a, "Tents", "Hut")
    expect a.value("New name") == "Hut"
    expect_refusal(a, "Another tab has changed the club")
  }

  if a.is_enabled("Undo") { a.click("Undo") }
  expect saved_in(a) == theirs
  expect says_another_tab_saved(a) and a.has_text(css(".notice"), "reload the page")
  expect unsaved_changes(a).club.kinds() == ["Shelter", "Tents"]

  for tab in [a, b] {
    tab.reload()
    tab.click("Rings")
    expect ["Ana", "Ben", "Cy"].map(name => tab.is_checked("{name} agreed")) == [true, true, false]
    expect kinds_in(tab) == ["Tent", "Tents"] and tab.count(css(".notice")) == 0
  }
}

test "with no other tab, an unsaved change can be undone, or is saved along with the next" {
  tab = open_club(club_with_two_spellings(), "proposals")
  tab.set_storage_full(true)
  enter_new_name(tab, "Tent", "Shelter")
  tab.click("Undo")
  expect kinds_in(tab) == ["Tent", "Tents"]

  enter_new_name(tab, "Tent", "Shelter")
  expect tab.has_text(css(".notice"), "isn’t saving")
  tab.set_storage_full(false)
  enter_new_name(tab, "Tents", "Hut")
  expect tab.count(css(".notice")) == 0
  tab.reload()
  expect kinds_in(tab) == ["Hut", "Shelter"]
}

test "a tab that's behind says so at once, and shows no tick that it couldn't save" {
  (a, b) = (open_club(club_in_a_ring(), "rings"), open_tab("/#rings"))
  a.set_storage_full(true)
  a.click("Ana agreed")
  a.set_storage_full(false)
  b.click("Ben agreed")
  expect says_another_tab_saved(a) and a.is_disabled("Undo")

  a.click("Cy agreed")
  expect ["Ana", "Ben", "Cy"].filter(name => a.is_checked("{name} agreed")) == ["Ana"]
  expect ["Ana", "Ben", "Cy"].filter(name => b.is_checked("{name} agreed")) == ["Ben"]
}

type Step = add | undo | empty_and_undo | reload | unheard_save

fn stored_names(tab: BrowserTab) -> List<Text> {
  saved_in(tab).members.values().map(member => member.name)
}

// Each member's name begins with the number of the tab that added them.
fn take_step(tab: BrowserTab, step: Step, name: Str) {
  match step {
    :add => {
      enter_member(tab, name, "Leeds")
      if tab.count(css("dialog")) > 0 { expect_refusal(tab, "Another tab has changed the club") }
    }
    :undo => if tab.is_enabled("Undo") { tab.click("Undo") }
    :empty_and_undo => {
      for target in ["Club", "Start an empty club", "Replace", "Undo", "People"] {
        if tab.is_visible(target) and tab.is_enabled(target) { tab.click(target) }
      }
    }
    :reload => tab.reload()
    :unheard_save => {
      var club = saved_in(tab)
      _ = club.add_member("Frozen out {name}", club.office_named("Leeds"))
      save_elsewhere(tab, saved_text(club), is_heard: false)
    }
  }
}

test "whatever two tabs do, neither erases the other's work or hides that it's behind" {
  set_time_limit(2m)
  var rng = random.new(u64(each(0..10)))
  tabs = [open_club(club_of([("Uma", "Wok", 3)], ""), "people"), open_tab("/#people")]
  steps = Step.all[..] + [Step.add, :add, :undo]
  for count in 0..20 {
    (which, step, is_full) = (rng.below(2), steps[rng.below(steps.size)], rng.below(3) == 0)
    tab = tabs[which]
    (before, name) = (stored_names(tab), "{which}-{count}")
    tab.set_storage_full(is_full and step is not :unheard_save)
    take_step(tab, step, name)

    after = stored_names(tab)
    expect before.filter(it => not after.has(it) and not it.starts_with("{which}-")) == []
    if step is not :add { continue }

    shown = tab.texts(css("tbody strong"))
    if says_another_tab_saved(tab) {
      expect after == before and not shown.has(name) and tab.is_disabled("Undo")
      expect unsaved_changes(tab).club.members.size == shown.size
    } else {
      expect after.all(it => shown.has(it) or it.starts_with("{which}-")) and shown.has(name)
      expect after.has(name) == not is_full
    }
  }
}

test "Undo doesn't write over what another tab has saved, even if this one can't read it" {
  tab = open_club(club_with_two_spellings(), "proposals")
  tab.set_storage_full(each(false, true))
  enter_new_name(tab, "Tent", "Shelter")
  tab.set_storage_full(false)
  save_elsewhere(tab, "from a later version", is_heard: each(true, false))
  if tab.is_enabled("Undo") { tab.click("Undo") }
  expect stored_text(tab) == "from a later version"
}
