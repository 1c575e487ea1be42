import test_tabs { BrowserTab, css, open_tab }
import ./rules/helpers { club_of }

with test_tabs

// Saves a club as another tab would, while this one is frozen and hears nothing.
fn save_unheard(tab: BrowserTab) -> Text {
  text = json.encode(Saved { club: club_of([("Uma", "wok", 3)], "") })
  tab.store(:local, "swap-circle", text, is_heard: false)
  text
}

test "a tab that still shows the example asks before it empties a club that it hasn't heard of" {
  tab = open_tab("/")
  theirs = save_unheard(tab)
  tab.click("Start your own")
  expect tab.is_visible("Start an empty club?") and tab.stored(:local, "swap-circle") == theirs
}
