// Ana would like a tent, any tent. These follow her request through the page, from end to end.
import test_tabs { BrowserTab, css, open_tab }
import ./page_helpers {
  act_on_request, backup_of, enter_kind, enter_member, enter_request, enter_thing, expect_refusal,
  open_club, open_thing, pick_in, proposed, restore_from, saved_in, wanted,
}
import ./rules/helpers { club_with_a_request, tent_club }

with test_tabs

const swap = "Lamp Tipi"
const ring_of_three = "Bike Dome Guitar"

fn enter_wish(tab: BrowserTab, gives: Str, gets: Str) {
  open_thing(tab, gives)
  pick_in(tab, "Would accept for it", gets)
  tab.click("Save")
}

fn start_swap(tab: BrowserTab) {
  tab.click("Proposals")
  tab.click("Start ring for Ana and Dev")
  tab.click("Rings")
}

test "her request brings the swap alone, or the ring of three if the Tipi can't travel" {
  tab = open_club(tent_club(), "proposals")
  expect proposed(tab) == []
  enter_request(tab, "Ana", "Tent", "Bike Lamp")
  expect proposed(tab) == [swap] and tab.has_text(css(".proposal"), "Ana asked for any Tent")
  expect tab.texts(css(".question")) == ["Would Cy take Ben’s Dome for their Guitar?"]
  tab.click("Things")
  expect tab.texts(css("tbody tr:has([aria-label='Actions for Dome of Ben']) td"))[3] == "1"

  tab.click("Tipi")
  tab.click("Too bulky to send to another office")
  tab.click("Save")
  tab.click("People")
  tab.click("Actions for Dev")
  tab.click("Edit")
  tab.type(css("#office"), "York")
  tab.press("enter")
  expect proposed(tab) == [ring_of_three]
}

test "a request limits her named wishes too, and a second for the same kind is refused" {
  tab = open_club(tent_club(), "things")
  enter_wish(tab, "Bike", "Dome")
  enter_wish(tab, "Lamp", "Tipi")
  expect proposed(tab) == [ring_of_three, swap]
  enter_request(tab, "Ana", "Tent", "Bike")
  expect proposed(tab) == [swap]
  enter_request(tab, "Ana", "tent", "Lamp")
  expect_refusal(tab, "already has an open request")
  expect tab.texts(css("h1")) == ["1 open request"]
}

test "while the swap is under way, no other tent can start, and what it rests on is held" {
  tab = open_club(club_with_a_request(), "map")
  tab.type("Thing to look at", "Ana’s Bike")
  expect tab.is_visible("Start ring for Ana, Ben and Cy")
  start_swap(tab)
  started = saved_in(tab)
  expect proposed(tab) == []
  tab.click("Map")
  tab.type("Thing to look at", "Ana’s Bike")
  expect tab.count(css(".possible li")) == 0 and tab.has_text(css(".possible"), "a second thing")

  act_on_request(tab, "Remove")
  expect tab.has_text(css(".toasts"), "A ring depends on that request.")
  act_on_request(tab, "Edit")
  tab.click(css(".chip:nth-of-type(2) .chip-remove"))
  tab.click("Save")
  expect_refusal(tab, "A ring depends on that request.")
  enter_kind(tab, "Tipi", "Yurt")
  expect_refusal(tab, "its kind can't change")
  expect saved_in(tab) == started

  act_on_request(tab, "Edit")
  tab.click(css(".chip:nth-of-type(1) .chip-remove"))
  tab.click("Save")
  expect tab.texts(css("tbody td"))[2] == "Lamp"
  tab.click("Rings")
  tab.click("Cancel ring for Ana and Dev")
  expect proposed(tab) == [swap]
}

test "the swap meets her request, Undo opens it again, and a new one outlasts a restore" {
  tab = open_club(club_with_a_request(), "proposals")
  start_swap(tab)
  for step in ["Ana agreed", "Dev agreed", "Ana handed over", "Dev handed over"] { tab.click(step) }
  expect proposed(tab) == [] and wanted(tab) == []
  expect tab.texts(css("tbody td :is(.badge, small)")) == ["Met", "by Dev’s Tipi"]

  tab.click("Undo")
  expect wanted(tab) == ["Tent, Ana, 1 free"] and tab.texts(css("tbody .badge")) == ["Open"]
  tab.click("Rings")
  tab.click("Dev handed over")
  enter_request(tab, "Ana", "Tent", "Bike")
  expect tab.texts(css("tbody .badge")) == ["Open", "Met"]

  // The swap restarted Ana's wait, so the ring of three now begins with Ben.
  expect proposed(tab) == ["Dome Guitar Bike"]
  tab.reload()
  expect proposed(tab) == ["Dome Guitar Bike"]

  home = open_tab("/", browser: "home")
  restore_from(home, backup_of(tab))
  expect proposed(home) == ["Dome Guitar Bike"] and saved_in(home) == saved_in(tab)
}

test "once she has withdrawn over the Tipi, only a wish that names it brings it back" {
  tab = open_club(club_with_a_request(), "proposals")
  start_swap(tab)
  tab.click("Ana withdraws")
  tab.click("Ana no longer wants Dev’s Tipi")
  expect tab.is_visible("Ana’s request for any Tent: a new ring with Ben and Cy.")
  tab.click("Record withdrawal")
  expect proposed(tab) == [ring_of_three]

  enter_thing(tab, "Ana", "Kettle")
  act_on_request(tab, "Edit")
  pick_in(tab, "Would give for it", "Kettle")
  tab.click("Save")
  expect tab.is_visible("Bike or Lamp or Kettle")
  enter_wish(tab, "Tipi", "Kettle")
  expect proposed(tab) == [ring_of_three]
  enter_wish(tab, "Kettle", "Tipi")
  expect proposed(tab) == ["Kettle Tipi"]
}

test "her no to a trade outranks a later request" {
  tab = open_club(tent_club(), "proposals")
  expect tab.texts(css(".question")).has("Would Ana take Dev’s Tipi for their Lamp?")
  tab.click("Ana said no to Tipi")
  enter_request(tab, "Ana", "Tent", "Bike Lamp")
  expect proposed(tab) == [ring_of_three]
}

test "a request waits for a thing of its kind, and a thing's name isn't its kind" {
  tab = open_club(club_with_a_request(), "proposals")
  enter_request(tab, "Cy", "Kayak", "Guitar")
  expect wanted(tab) == ["Kayak, Cy, none free", "Tent, Ana, 2 free"]
  tab.click("Copy the list")
  expect tab.copied() == "Wanted in the swap club:\n\n• Kayak (Cy, none free)\n• Tent (Ana, 2 free)"

  enter_member(tab, "Eve", "Leeds")
  enter_thing(tab, "Eve", "Kayak")
  enter_wish(tab, "Kayak", "Guitar")
  expect proposed(tab) == [swap]

  enter_kind(tab, "Kayak", " kayak ")
  expect proposed(tab) == [swap, "Guitar Kayak"]
  expect wanted(tab) == ["Kayak, Cy, 1 free", "Tent, Ana, 2 free"]
}
