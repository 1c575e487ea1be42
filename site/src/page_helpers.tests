// The steps that tests of the page share: putting a club into a tab, filling in forms, and reading
// back what the tab shows and has saved.
import json
import test_tabs { BrowserTab, css, open_tab }
import ./rules/club { Club }
import ./state/saved { Saved, read_saved }

// This isn't taken from the page's code, so that the tests notice if that changes its key.
pub const storage_key = "swap-circle"

pub fn saved_text(club: Club) -> Text { json.encode(Saved { club }) }

// Saves this text as another tab would. A tab that's frozen doesn't hear of it.
pub fn save_elsewhere(tab: BrowserTab, text: Str, is_heard: Bool = true) {
  tab.store(:local, storage_key, text, is_heard: is_heard)
}

pub fn stored_text(tab: BrowserTab) -> Text? { tab.stored(:local, storage_key) }

pub fn open_club(club: Club, screen: Str) -> BrowserTab {
  tab = open_tab("/#{screen}")
  save_elsewhere(tab, saved_text(club))
  tab
}

pub fn saved_in(tab: BrowserTab) -> Club {
  saved = read_saved(stored_text(tab) else "")
  (saved else panic("no club has been saved")).club
}

// Lists what the register shows as accepted for a thing.
pub fn accepted_for(tab: BrowserTab, thing: Str) -> List<Text> {
  tab.click("Things")
  tab.type(css("input[type=search]"), thing)
  expect tab.texts(css("tbody .title")) == [thing]
  tab.texts(css("tbody .wishes li"))
}

// Chooses the one option that a picker offers for what's typed.
pub fn pick_in(tab: BrowserTab, field: Str, typed: Str) {
  tab.type(field, typed)
  tab.click(css("[role=option]"))
}

pub fn enter_member(tab: BrowserTab, name: Str, office: Str) {
  tab.click("People")
  tab.click("Add a member")
  tab.type("Name", name)
  tab.type(css("#office"), office)
  tab.press("enter")
}

pub fn enter_request(tab: BrowserTab, member: Str, kind: Str, gives: Str) {
  tab.click("Wanted")
  tab.click("Add a request")
  tab.type("Member", member)
  tab.type("Kind of thing wanted", kind)
  for thing in gives.words() { pick_in(tab, "Would give for it", thing) }
  tab.click("Save")
}

// Chooses Edit or Remove for Ana's request for any Tent.
pub fn act_on_request(tab: BrowserTab, choice: Str) {
  tab.click("Wanted")
  tab.click("Actions for any Tent for Ana")
  tab.click(choice)
}

pub fn enter_new_name(tab: BrowserTab, kind: Str, typed: Str) {
  tab.click("Wanted")
  tab.click("Rename {kind}")
  tab.type("New name", typed)
  tab.click("Save")
}

pub fn kinds_in(tab: BrowserTab) -> List<Text> {
  tab.click("Wanted")
  tab.texts(css(".kinds .name"))
}

pub fn proposed(tab: BrowserTab) -> List<Text> {
  tab.click("Proposals")
  List.filled_by(tab.count(css(".proposal")), i => {
    tab.texts(css(".proposal:nth-of-type({i + 1}) .gives .item-name")).join(" ")
  })
}

pub fn wanted(tab: BrowserTab) -> List<Text> {
  tab.click("Wanted")
  tab.texts(css(".wanted li :is(strong, small, .badge)")).chunks(3).map(line => line.join(", "))
}

pub fn open_thing(tab: BrowserTab, thing: Str) {
  tab.click("Things")
  tab.click(thing)
}

pub fn begin_thing(tab: BrowserTab, owner: Str, name: Str) {
  tab.click("Things")
  tab.click("Add a thing")
  tab.type("Owner", owner)
  tab.type("What is it?", name)
}

pub fn enter_thing(tab: BrowserTab, owner: Str, name: Str) {
  begin_thing(tab, owner, name)
  tab.click("Save")
}

pub fn enter_kind(tab: BrowserTab, thing: Str, kind: Str) {
  open_thing(tab, thing)
  tab.type("Kind (optional)", kind)
  tab.press("enter")
}

// The step is "agreed" or "handed over".
pub fn tick(tab: BrowserTab, people: [Str], step: Str) {
  tab.click("Rings")
  for name in people { tab.click("{name} {step}") }
}

// Checks that the open form gives this reason, and then cancels it.
pub fn expect_refusal(tab: BrowserTab, reason: Str) {
  expect tab.has_text(css("dialog .alert"), reason)
  tab.click("Cancel")
}

pub fn backup_of(tab: BrowserTab) -> Text {
  tab.click("Club")
  tab.click("Download a backup")
  (tab.downloads().last() else panic("nothing was downloaded")).text()
}

pub fn restore_from(tab: BrowserTab, text: Str) {
  tab.add_file("backup.json", "application/json", text.bytes)
  tab.click("Club")
  tab.type(css("input[type=file]"), "backup.json")
}
