// The club is open in two tabs, and the browser's storage is sometimes full.
import test_tabs { BrowserTab, css, open_tab }
import ./rules/helpers { club_with_two_spellings }
import ./state { Saved }
import ./tabs { enter_new_name, expect_refusal, kinds_in, open_club, saved_in }

with test_tabs

fn says_another_tab_saved(tab: BrowserTab) -> Bool {
  tab.texts(css(".notice p")).any(text => text.contains("Another tab has changed the club"))
}

fn unsaved_changes(tab: BrowserTab) -> Saved {
  tab.click("Download these changes")
  state.read_saved(tab.downloads().last()?.text() else "") else panic("this is a backup")
}

test "after a failed save, Undo leaves another tab's ring alone, and the tab says what happened" {
  a = open_club(club_with_two_spellings(), "proposals")
  opened_early = if each(true, false) { some(open_tab("/")) } else { none }
  a.set_storage_full(true)
  enter_new_name(a, "Tent", "Shelter")
  expect a.has_text(css(".notice"), "isn’t saving") and not says_another_tab_saved(a)
  a.set_storage_full(false)

  b = opened_early else open_tab("/")
  b.click("Start ring for Ana, Ben and Cy")
  b.click("Rings")
  for name in ["Ana", "Ben"] { b.click("{name} agreed") }
  theirs = saved_in(b)

  if each(false, true) {
    enter_new_name(a, "Tents", "Hut")
    expect a.value("New name") == "Hut"
    expect_refusal(a, "Another tab has changed the club")
  }

  if a.is_enabled("Undo") { a.click("Undo") }
  expect saved_in(a) == theirs
  expect says_another_tab_saved(a) and a.has_text(css(".notice"), "reload the page")
  expect unsaved_changes(a).club.kinds() == ["Shelter", "Tents"]

  for tab in [a, b] {
    tab.reload()
    tab.click("Rings")
    expect ["Ana", "Ben", "Cy"].map(name => tab.is_checked("{name} agreed")) == [true, true, false]
    expect kinds_in(tab) == ["Tent", "Tents"] and tab.count(css(".notice")) == 0
  }
}

test "with no other tab, an unsaved change can be undone, or is saved along with the next" {
  tab = open_club(club_with_two_spellings(), "proposals")
  tab.set_storage_full(true)
  enter_new_name(tab, "Tent", "Shelter")
  tab.click("Undo")
  expect kinds_in(tab) == ["Tent", "Tents"]

  enter_new_name(tab, "Tent", "Shelter")
  expect tab.has_text(css(".notice"), "isn’t saving")
  tab.set_storage_full(false)
  enter_new_name(tab, "Tents", "Hut")
  expect tab.count(css(".notice")) == 0
  tab.reload()
  expect kinds_in(tab) == ["Hut", "Shelter"]
}
