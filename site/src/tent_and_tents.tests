// The Dome's kind is Tent and the Tipi's is Tents. These rename them through the page, from end to
// end.
import test_tabs { BrowserTab, css, open_tab }
import ./page_helpers {
  act_on_request, backup_of, enter_kind, enter_new_name, enter_request, enter_thing, expect_refusal,
  kinds_in, open_club, open_thing, proposed, restore_from, saved_in, tick, wanted,
}
import ./rules/helpers { club_with_two_spellings }

with test_tabs

const swap = "Lamp Tipi"
const ring_of_three = "Bike Dome Guitar"

fn open_page() -> BrowserTab { open_club(club_with_two_spellings(), "proposals") }

fn row_of(thing: Str, owner: Str) -> Text {
  "tr:has([aria-label='Actions for {thing} of {owner}'])"
}

test "a new name needs no confirming, shows everywhere, and leaves the proposals alone" {
  tab = open_page()
  expect proposed(tab) == [ring_of_three]
  enter_new_name(tab, "Tent", "Shelter")
  expect tab.count(css("dialog")) == 0 and tab.is_visible("Renamed Tent to Shelter.")
  expect proposed(tab) == [ring_of_three]
  expect tab.has_text(css(".proposal"), "Ana asked for any Shelter")
  expect wanted(tab) == ["Shelter, Ana, 1 free"] and kinds_in(tab) == ["Shelter", "Tents"]
  tab.click("Copy the list")
  expect tab.copied() == "Wanted in the swap club:\n\n• Shelter (Ana, 1 free)"

  open_thing(tab, "Bike")
  tab.press_in("Kind (optional)", "down")
  expect tab.texts(css("[role=option]")) == ["Shelter", "Tents"]
}

test "a merge waits for a yes, and outlasts a reload and a restore" {
  tab = open_page()
  enter_new_name(tab, "Tents", " tent ")
  expect tab.has_text(css("dialog.confirm"), "so 1 thing and no open requests would move")
  tab.click("Keep editing")
  tab.click("Cancel")
  expect saved_in(tab) == club_with_two_spellings() and tab.is_disabled("Undo")

  enter_new_name(tab, "Tents", " tent ")
  tab.click("Merge")
  home = open_tab("/", browser: "home")
  restore_from(home, backup_of(tab))
  if each(false, true) { tab.reload() }
  for shown in [tab, home] {
    expect proposed(shown) == [swap] and wanted(shown) == ["Tent, Ana, 2 free"]
    expect kinds_in(shown) == ["Tent"]
  }
}

test "a merge moves a request too, and one Undo takes it all back" {
  tab = open_page()
  enter_new_name(tab, "Tent", "Tents")
  expect tab.has_text(css("dialog.confirm"), "so 1 thing and 1 open request would move")
  tab.click("Merge")
  expect proposed(tab) == [swap] and wanted(tab) == ["Tents, Ana, 2 free"]

  tab.click("Undo")
  expect kinds_in(tab) == ["Tent", "Tents"] and wanted(tab) == ["Tent, Ana, 1 free"]
  expect proposed(tab) == [ring_of_three] and saved_in(tab) == club_with_two_spellings()
}

test "a blank name stays in the form, and just the capitals can change" {
  tab = open_page()
  enter_new_name(tab, "Tent", "   ")
  expect tab.has_text(css("dialog .alert"), "A name can't be left blank.")
  tab.type("New name", "TENT")
  tab.click("Save")
  expect tab.count(css("dialog")) == 0 and tab.texts(css("tbody td"))[1] == "TENT"
  tab.click("Things")
  expect tab.texts(css("{row_of("Dome", "Ben")} .kind")) == ["TENT"]
}

test "a new name reaches a ring that's under way, a swapped thing and a met request" {
  tab = open_page()
  tab.click("Start ring for Ana, Ben and Cy")
  tab.click("Rings")
  tab.click("Ana agreed")
  enter_new_name(tab, "Tent", "Shelter")
  tab.click("Rings")
  tab.click("Copy message for Ana, Ben and Cy")
  expect tab.is_checked("Ana agreed")
    and tab.copied()?.contains("Ana asked for any Shelter") == true
  enter_kind(tab, "Dome", "Hut")
  expect_refusal(tab, "its kind can't change")

  tick(tab, ["Ben", "Cy"], "agreed")
  tick(tab, ["Ana", "Ben", "Cy"], "handed over")
  enter_new_name(tab, "Shelter", "Camping")
  expect tab.texts(css("tbody td"))[1] == "Camping" and tab.texts(css("tbody .badge")) == ["Met"]
  tab.reload()
  tab.click("Things")
  expect tab.texts(css("{row_of("Dome", "Ben")} .badge")) == ["Camping", "Swapped"]
}

test "the old name is forgotten, so typing it makes a new kind" {
  tab = open_page()
  enter_request(tab, "Cy", "Kayk", "Guitar")
  enter_new_name(tab, "Kayk", "Kayak")
  enter_thing(tab, "Dev", "Canoe")
  enter_kind(tab, "Canoe", "Kayk")
  expect tab.texts(css("{row_of("Canoe", "Dev")} td"))[3] == "0"
  expect wanted(tab) == ["Kayak, Cy, none free", "Tent, Ana, 1 free"]
  expect kinds_in(tab) == ["Kayak", "Kayk", "Tent", "Tents"]
}

test "her no to a trade outlasts a merge" {
  tab = open_page()
  expect tab.texts(css(".question")).has("Would Ana take Dev’s Tipi for their Lamp?")
  tab.click("Ana said no to Tipi")
  enter_new_name(tab, "Tents", "Tent")
  tab.click("Merge")
  expect wanted(tab) == ["Tent, Ana, 2 free"] and proposed(tab) == [ring_of_three]
}

test "a kind that another tab has renamed can't be renamed again by its old name" {
  tab = open_page()
  tab.click("Wanted")
  tab.click("Rename Tent")
  tab.type("New name", "Shelter")
  enter_new_name(open_tab("/"), "Tent", "Camping")
  tab.click("Save")
  expect tab.value("New name") == "Shelter"
  expect_refusal(tab, "Another tab has changed")
  expect kinds_in(tab) == ["Camping", "Tents"]
}

test "a thing's or a request's form can't bring back a name that another tab has changed" {
  tab = open_page()
  if each(false, true) { open_thing(tab, "Dome") } else { act_on_request(tab, "Edit") }
  enter_new_name(open_tab("/"), "Tent", "Camping")
  tab.click("Save")
  expect_refusal(tab, "Another tab has changed")
  expect kinds_in(tab) == ["Camping", "Tents"]
}
