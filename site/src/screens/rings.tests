import test_tabs { BrowserTab, css, open_tab }
import ../page_helpers { open_club }
import ../rules/club { Listing }
import ../rules/helpers { club_with_a_request, item_id }

with test_tabs

fn captions(tab: BrowserTab) -> List<Text> { tab.texts(css(".active .caption")) }

test "a ring is final only when everyone has agreed, and then it's handed over" {
  tab = open_tab("/")
  tab.click("Start ring for Ana, Ben and Chloe")
  tab.click("Rings")
  expect tab.texts(css("h1")) == ["3 rings under way"] and tab.texts(css("nav .count")) == ["3"]
  expect captions(tab) == ["0 of 3 agreed", "2 of 3 agreed", "1 of 3 handed over"]

  for name in ["Ana Ruiz", "Ben Okafor", "Ana Ruiz", "Chloe Martin"] { tab.click("{name} agreed") }
  expect tab.is_visible("Waiting for Ana to agree.") and tab.is_disabled("Ben Okafor handed over")
  expect tab.texts(css(".active .badge")) == ["Not final yet", "Not final yet", "Final"]
  expect tab.texts(css(`[aria-label="Ana, Ben and Chloe"] .person.agreed`)) == ["Ben", "Chloe"]

  tab.click("Ana Ruiz agreed")
  expect tab.texts(css(".active .badge"))[0] == "Final" and tab.is_disabled("Ana Ruiz agreed")
  tab.click("Ben Okafor handed over")
  expect tab.is_visible("Waiting for Ana and Chloe to hand over.")
  expect tab.texts(css(".delivery.done")) == ["⛺", "🧘"]

  for name in ["Ana Ruiz", "Chloe Martin"] { tab.click("{name} handed over") }
  expect captions(tab) == ["2 of 3 agreed", "1 of 3 handed over"]
  expect tab.is_visible("6 things have found a new home.")
  expect tab.texts(css(".history li p")) == [
    "Ana got Two-person tent, Ben got Acoustic guitar, Chloe got Road bike.",
    "Hana got Desk lamp, Ivan got Hiking backpack, Gus got E-reader.",
  ]
}

test "Undo takes back one step at a time, and says which" {
  tab = open_tab("/#rings")
  expect tab.is_disabled("Undo")
  tab.click("Lena Fischer agreed")
  tab.click("Lena Fischer handed over")
  tab.click("Undo")
  expect captions(tab)[0] == "0 of 3 handed over" and tab.is_visible("Undone: Lena handed over.")
  tab.click("Undo")
  expect captions(tab)[0] == "2 of 3 agreed" and not tab.is_checked("Lena Fischer agreed")
  expect tab.is_disabled("Undo")
}

test "Undo takes back the latest 50 changes, and no more" {
  tab = open_tab("/#rings")
  tab.click("Omar Aziz handed over")
  for _ in 0..50 { tab.click("Jo Campbell agreed") }

  for undone in 1..=50 {
    expect not tab.is_disabled("Undo")
    tab.click("Undo")
    expect tab.is_checked("Jo Campbell agreed") == (undone % 2 == 0)
  }

  expect tab.is_disabled("Undo") and tab.is_checked("Omar Aziz handed over")
}

test "what Undo took back stays undone after a reload, which ends the history" {
  tab = open_tab("/#rings")
  tab.click("Lena Fischer agreed")
  tab.click("Lena Fischer handed over")
  tab.click("Undo")
  tab.reload()
  expect captions(tab)[0] == "0 of 3 handed over" and tab.is_disabled("Undo")
}

test "a double click starts one ring" {
  tab = open_tab("/")
  tab.double_click("Start ring for Hana and Ivan")
  expect tab.texts(css("nav .count")) == ["3"] and tab.count(css(".toast")) == 1
}

test "the message to copy says who gives what, and what to do next" {
  tab = open_tab("/#rings")
  tab.click("Copy message for Jo, Kofi and Lena")
  expect tab.copied() == """
    Hi Jo, Kofi and Lena, here is your swap:

    • Jo Campbell gives Roller skates to Lena Fischer (Leeds).
    • Kofi Mensah gives Record player to Jo Campbell (Leeds).
    • Lena Fischer gives Cookbooks to Kofi Mensah (Glasgow).

    Please tell me if you agree, and keep hold of your things until everyone has.
    """
}

test "the message asks for the handovers once the last person has agreed" {
  tab = open_tab("/#rings")
  tab.click("Lena Fischer agreed")
  tab.click("Copy message for Jo, Kofi and Lena")
  expect tab.copied() == """
    Hi Jo, Kofi and Lena, here is your swap:

    • Jo Campbell gives Roller skates to Lena Fischer (Leeds).
    • Kofi Mensah gives Record player to Jo Campbell (Leeds).
    • Lena Fischer gives Cookbooks to Kofi Mensah (Glasgow).

    Everyone has agreed, so please hand your things over.
    """
}

test "a ring goes on if someone moves away from a bulky thing, but warns until it's handed over" {
  warning = "Ana’s Road bike is too bulky to send from Leeds to York."
  tab = open_tab("/")
  tab.click("Start ring for Ana, Ben and Chloe")
  tab.click("Rings")
  expect tab.count(css(".active .alert")) == 0

  tab.click("People")
  tab.click("Actions for Chloe Martin")
  tab.click("Edit")
  tab.type(css("#office"), "York")
  tab.press("enter")
  tab.click("Rings")
  expect tab.texts(css(".active .alert")) == [warning]

  for name in ["Ana Ruiz", "Ben Okafor", "Chloe Martin"] { tab.click("{name} agreed") }
  tab.click("Chloe Martin handed over")
  tab.click("Copy message for Ana, Ben and Chloe")
  expect (tab.copied() else "").contains(warning)
  tab.click("Ana Ruiz handed over")
  expect tab.count(css(".active .alert")) == 0
}

test "a ring warns too if one of its things is marked as bulky after it has started" {
  tab = open_tab("/#things")
  tab.click("Record player")
  tab.click("Too bulky to send to another office")
  tab.click("Save")
  tab.click("Rings")
  expect tab.texts(css(".active .alert"))
    == ["Kofi’s Record player is too bulky to send from Glasgow to Leeds."]
}

// A test's clock starts on the first of March.
test "each ring shows the day on which it started or ended" {
  tab = open_tab("/#rings")
  expect tab.texts(css(".active header small")) == ["Started Feb 27, 2027", "Started Feb 21, 2027"]
  expect tab.texts(css(".history small")) == ["Feb 9, 2027"]
}

test "a trade that rests on a request alone says so, with the thing's note, until it's named" {
  var club = club_with_a_request()
  tipi = item_id(club, "Tipi")
  club.change_item(tipi, Listing { ..club.item(tipi).listing, note: "No pegs" }, helpers.today)
  is_named = each(false, true)
  if is_named { club.add_wish(helpers.wish(club, "Lamp>Tipi")) }
  notice = "Ana asked for any Tent, and hasn’t picked out Dev’s Tipi. Its note says “No pegs”"
  notices: List<Text> = if is_named { [] } else { [notice] }

  tab = open_club(club, "proposals")
  expect tab.texts(css(".proposal .by-request")) == notices
  tab.click("Start ring for Ana and Dev")
  tab.click("Rings")
  expect tab.texts(css(".active .by-request")) == notices
  tab.click("Copy message for Ana and Dev")
  expect (tab.copied() else "").lines().filter(line => line.contains("asked for")).join("\n")
    == notices.join("\n")
}
