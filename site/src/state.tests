import test_tabs { BrowserTab, css, open_tab }
import ./rules/helpers { club_of }

with test_tabs

// Saves a club as another tab would, while this one is frozen and hears nothing.
fn save_unheard(tab: BrowserTab) -> Text {
  text = json.encode(Saved { club: club_of([("Uma", "wok", 3)], "") })
  tab.store(:local, "swap-circle", text, is_heard: false)
  text
}

test "a tab that still shows the example asks before it empties a club that it hasn't heard of" {
  tab = open_tab("/")
  theirs = save_unheard(tab)
  tab.click("Start your own")
  expect tab.is_visible("Start an empty club?") and tab.stored(:local, "swap-circle") == theirs
}

type Step = nothing | tick | start_empty | load_example | restore

test "whatever a tab does and then undoes, a club that it hadn't heard of is left as it was" {
  (step, has_history) = (each(Step.all), each(false, true))
  tab = open_tab("/#rings")
  if has_history { tab.click("Lena Fischer agreed") }
  theirs = save_unheard(tab)

  if step is not :nothing | :tick { tab.click("Club") }
  match step {
    :nothing => {}
    :tick => tab.click("Omar Aziz handed over")
    :start_empty => tab.click("Start an empty club")
    :load_example => tab.click("Load the example")
    :restore => {
      tab.add_file("backup.json", "application/json", json.encode(Saved { club: Club() }).bytes)
      tab.type(css("input[type=file]"), "backup.json")
    }
  }

  expect tab.stored(:local, "swap-circle") == theirs
  if tab.is_visible("Replace") { tab.click("Replace") }
  while tab.is_enabled("Undo") { tab.click("Undo") }
  expect tab.stored(:local, "swap-circle") == theirs
}

test "Undo brings back what was replaced, even if it was saved while the question was open" {
  tab = open_tab("/#rings")
  tab.click("Lena Fischer agreed")
  tab.click("Start your own")
  theirs = save_unheard(tab)
  tab.click("Replace")
  tab.click("Undo")
  expect tab.stored(:local, "swap-circle") == theirs and tab.is_disabled("Undo")
}

// Each is a dialog that's waiting to be accepted, and a change that's saved meanwhile.
table Pending    | screen: Str | clicks: Str                                | was: Str                            | now: Str {
  thing_renamed  | "things"    | "Film camera"                              | "Film camera"                       | "Tripod"
  thing_noted    | "things"    | "Film camera"                              | "two lenses"                        | "no lens"
  member_renamed | "people"    | "Actions for Ana Ruiz,Edit"                | "Ana Ruiz"                          | "Uma Shah"
  member_moved   | "people"    | "Actions for Ana Ruiz,Edit"                | "Leeds"                             | "York"
  office_renamed | "people"    | "Rename Leeds"                             | "Leeds"                             | "York"
  leaver_renamed | "people"    | "Actions for Lena Fischer,Leaves the club" | "Lena Fischer"                      | "Uma Shah"
  ring_agreed    | "things"    | "Actions for Cookbooks of Lena Fischer,Take off offer" | `"agreeing","agreed":[` | `"final","agreed":[26,`
}

fn open_dialog(pending: Pending) -> BrowserTab {
  tab = open_tab("/#rings")
  tab.click("Omar Aziz handed over")
  tab.visit("/#{pending.screen}")
  for target in pending.clicks.split(',') { tab.click(target) }
  tab
}

fn save_elsewhere(tab: BrowserTab, was: Str, now: Str, is_heard: Bool) -> Text {
  text = tab.stored(:local, "swap-circle") else panic("nothing has been saved")
  expect text.contains(was)
  tab.store(:local, "swap-circle", text.replace(was, now), is_heard: is_heard)
  text.replace(was, now)
}

test "a dialog saves nothing, and says why, if another tab has changed what it's about" {
  pending = each(Pending.all)
  tab = open_dialog(pending)
  theirs = save_elsewhere(tab, pending.was, pending.now, each(true, false))
  tab.click(if tab.is_visible("Save") { "Save" } else { "Call off" })
  expect tab.stored(:local, "swap-circle") == theirs
  expect tab.has_text(css("body"), "Another tab has changed that")
}

test "a form is still saved if another tab has changed something else" {
  tab = open_dialog(each(Pending.thing_renamed, Pending.member_renamed, Pending.office_renamed))
  tab.type(css("dialog input[required][autocomplete=off]:not(#office)"), "Zed")
  _ = save_elsewhere(tab, "Tom Becker", "Tom Baker", each(true, false))
  tab.click("Save")
  text = tab.stored(:local, "swap-circle") else ""
  expect text.contains("Zed") and text.contains("Tom Baker")
}
