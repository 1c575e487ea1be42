import test_tabs { BrowserTab, css, open_tab }
import ./rules/helpers { club_of }

with test_tabs

// Saves a club as another tab would, while this one is frozen and hears nothing.
fn save_unheard(tab: BrowserTab) -> Text {
  text = json.encode(Saved { club: club_of([("Uma", "wok", 3)], "") })
  tab.store(:local, "swap-circle", text, is_heard: false)
  text
}

test "a tab that still shows the example asks before it empties a club that it hasn't heard of" {
  tab = open_tab("/")
  theirs = save_unheard(tab)
  tab.click("Start your own")
  expect tab.is_visible("Start an empty club?") and tab.stored(:local, "swap-circle") == theirs
}

type Step = nothing | tick | start_empty | load_example | restore

test "whatever a tab does and then undoes, a club that it hadn't heard of is left as it was" {
  (step, has_history) = (each(Step.all), each(false, true))
  tab = open_tab("/#rings")
  if has_history { tab.click("Lena Fischer agreed") }
  theirs = save_unheard(tab)

  if step is not :nothing | :tick { tab.click("Club") }
  match step {
    :nothing => {}
    :tick => tab.click("Omar Aziz handed over")
    :start_empty => tab.click("Start an empty club")
    :load_example => tab.click("Load the example")
    :restore => {
      tab.add_file("backup.json", "application/json", json.encode(Saved { club: Club() }).bytes)
      tab.type(css("input[type=file]"), "backup.json")
    }
  }

  expect tab.stored(:local, "swap-circle") == theirs
  if tab.is_visible("Replace") { tab.click("Replace") }
  while tab.is_enabled("Undo") { tab.click("Undo") }
  expect tab.stored(:local, "swap-circle") == theirs
}

test "Undo brings back what was replaced, even if it was saved while the question was open" {
  tab = open_tab("/#rings")
  tab.click("Lena Fischer agreed")
  tab.click("Start your own")
  theirs = save_unheard(tab)
  tab.click("Replace")
  tab.click("Undo")
  expect tab.stored(:local, "swap-circle") == theirs and tab.is_disabled("Undo")
}
