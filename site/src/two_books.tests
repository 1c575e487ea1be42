// Ana has two things called Book, which only their notes tell apart.
import test_tabs { BrowserTab, css, in_row }
import ./page_helpers { open_club, open_thing }
import ./rules/club { Club, Wish }
import ./rules/helpers { add_noted, add_request, club_of, complete_ring, item_id, set_kind, today }

with test_tabs

// Ben would take Emma for his Mug, and Ana would take the Mug for it.
fn book_club() -> Club {
  var club = Club()
  office = club.add_office("Leeds")
  for name in ["Ana", "Ben"] { _ = club.add_member(name, office) }
  _ = add_noted(edit club, "Ana", "Book", "Dune")
  emma = add_noted(edit club, "Ana", "Book", "Emma")
  mug = add_noted(edit club, "Ben", "Mug", "Chipped")
  club.add_wish(Wish { gives: mug, gets: emma })
  club.add_wish(Wish { gives: emma, gets: mug })
  club
}

fn act_on_dune(tab: BrowserTab, choice: Str) {
  tab.click("Things")
  tab.click(in_row("Dune", css("[aria-label^='Actions for']")))
  tab.click(choice)
}

fn expect_ring_names(tab: BrowserTab, book: Str) {
  tab.click("Rings")
  expect tab.texts(css(".active .item-name")) == [book, "Mug", "Mug", book]
  tab.click("Copy message for Ana and Ben")
  lines = (tab.copied() else "").lines().filter(line => line.starts_with("•"))
  expect lines == ["• Ana gives {book} to Ben (Leeds).", "• Ben gives Mug to Ana (Leeds)."]
}

test "a form, a proposal, a ring and its message say which book, for as long as there are two" {
  tab = open_club(book_club(), "proposals")
  open_thing(tab, "Mug")
  expect tab.count(css("[aria-label='Remove: 📦 Ana’s Book (Emma)']")) == 2
  tab.type("Would accept for it", "book")
  expect tab.texts(css("[role=option]")) == ["📦 Ana’s Book (Dune)"]
  tab.click("Cancel")

  tab.click("Proposals")
  expect tab.texts(css(".proposal .item-name")) == ["Book (Emma)", "Mug", "Mug", "Book (Emma)"]
  tab.click("Start ring for Ana and Ben")
  expect_ring_names(tab, "Book (Emma)")
  act_on_dune(tab, "Take off offer")
  expect_ring_names(tab, "Book (Emma)")

  for (name, shown) in [("BOOK", "Book (Emma)"), ("Paperback", "Book")] {
    act_on_dune(tab, "Edit")
    tab.type("What is it?", name)
    tab.click("Save")
    expect_ring_names(tab, shown)
  }
}

test "a question says which book" {
  tab = open_club(book_club(), "proposals")
  open_thing(tab, "Mug")
  tab.press_in("Would accept for it", "backspace")
  tab.click("Save")
  tab.click("Proposals")
  expect tab.texts(css(".question")) == ["Would Ben take Ana’s Book (Emma) for their Mug?"]
}

type Namesake = on_offer | off_offer | swapped

// Ana would give Emma for any Cup, such as Ben's Mug. Her other book's name isn't spelled "Book".
fn club_with_a_namesake(namesake: Namesake, spelling: Str) -> Club {
  var club = club_of([("Ana", "Hat", 1), ("Ben", "Wok", 1), ("Cy", "Kite", 1)], "")
  _ = add_noted(edit club, "Ana", "Book", "Emma")
  _ = add_noted(edit club, "Ben", "Mug", "Chipped")
  set_kind(edit club, "Mug", "Cup")
  add_request(edit club, "Ana", "Cup", "Book")

  other = add_noted(edit club, "Ana", spelling, "Dune")
  match namesake {
    :on_offer => {}
    :off_offer => club.withdraw_item(other, today)
    :swapped => {
      kite = item_id(club, "Kite")
      for (gives, gets) in [(other, kite), (kite, other)] { club.add_wish(Wish { gives, gets }) }
      circle = club.circle_through([other, kite]) else panic("these two make a circle")
      complete_ring(edit club, club.start_ring(circle, today))
    }
  }

  club
}

fn expect_told_apart(tab: BrowserTab) {
  // The book's own row and form already have its note beside its name.
  var shown = "{tab.screen()} {tab.copied() else ""}"
  for own in ["[Book] Emma", "[Book, disabled] Emma", `"Book">`] { shown = shown.replace(own, "") }
  expect shown.split_text("Book").list()[1..].filter(rest => not rest.starts_with(" (Emma)")) == []
  expect not shown.contains("(Chipped)")
}

test "from a question to the last handover, the page never names the book without its note" {
  set_time_limit(2m)
  (namesake, spelling) = each(
    (Namesake.on_offer, "BOOK"),
    (Namesake.off_offer, "book"),
    (Namesake.swapped, "Bo\u{200b}ok"),
  )
  tab = open_club(club_with_a_namesake(namesake, spelling), "proposals")
  actions = in_row("Emma", css("[aria-label^='Actions for Book']"))
  stages: List<List<Text>> = [
    ["Things", actions, "Take off offer", actions, "Offer again", "Book", "Save", "Undo"],
    ["Proposals", css(".questions [aria-label^='Ben said yes']")],
    ["Things", "Mug", "Cancel", "Wanted", "Actions for any Cup for Ana", "Edit", "Cancel"],
    ["Map", css(".node[aria-label^='Ana’s Book']"), "Start ring for Ana and Ben"],
    ["Rings", "Copy message for Ana and Ben", "Ana withdraws", "Keep the ring"],
    ["Rings", "Ben withdraws", "Record withdrawal", "Undo"],
    ["Rings", "Ana agreed", "Ben agreed", "Ana handed over", "Ben handed over"],
  ]

  for clicks in stages {
    for target in clicks + ["Proposals", "Rings", "Things", "Wanted", "People", "Map"] {
      tab.click(target)
      expect_told_apart(tab)
    }
  }

  tab.click("Rings")
  expect tab.texts(css(".history li p")).has("Ana got Mug, Ben got Book (Emma).")
}
