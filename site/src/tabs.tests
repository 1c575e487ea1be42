// Puts a club that a test has made into a tab, and reads back what the tab has saved.
import json
import test_tabs { BrowserTab, css, open_tab }
import ./rules/club { Club }
import ./state { Saved }

pub fn open_club(club: Club, screen: Str) -> BrowserTab {
  tab = open_tab("/#{screen}")
  tab.store(:local, "swap-circle", json.encode(Saved { club }))
  tab
}

pub fn saved_in(tab: BrowserTab) -> Club {
  saved = state.read_saved(tab.stored(:local, "swap-circle") else "")
  (saved else panic("no club has been saved")).club
}

// Lists what the register shows as accepted for a thing.
pub fn accepted_for(tab: BrowserTab, thing: Str) -> List<Text> {
  tab.click("Things")
  tab.type(css("input[type=search]"), thing)
  expect tab.texts(css("tbody .title")) == [thing]
  tab.texts(css("tbody .wishes li"))
}
