// Ana has two things called Book, which only their notes tell apart.
import test_tabs { BrowserTab, css, in_row }
import ./rules/club { Club, Wish }
import ./rules/helpers { add_noted }
import ./tabs { open_club, open_thing }

with test_tabs

// Ben would take Emma for his Mug, and Ana would take the Mug for it.
fn book_club() -> Club {
  var club = Club()
  office = club.add_office("Leeds")
  for name in ["Ana", "Ben"] { _ = club.add_member(name, office) }
  _ = add_noted(edit club, "Ana", "Book", "Dune")
  emma = add_noted(edit club, "Ana", "Book", "Emma")
  mug = add_noted(edit club, "Ben", "Mug", "Chipped")
  club.add_wish(Wish { gives: mug, gets: emma })
  club.add_wish(Wish { gives: emma, gets: mug })
  club
}

fn act_on_dune(tab: BrowserTab, choice: Str) {
  tab.click("Things")
  tab.click(in_row("Dune", css("[aria-label^='Actions for']")))
  tab.click(choice)
}

fn expect_ring_names(tab: BrowserTab, book: Str) {
  tab.click("Rings")
  expect tab.texts(css(".active .item-name")) == [book, "Mug", "Mug", book]
  tab.click("Copy message for Ana and Ben")
  lines = (tab.copied() else "").lines().filter(line => line.starts_with("•"))
  expect lines == ["• Ana gives {book} to Ben (Leeds).", "• Ben gives Mug to Ana (Leeds)."]
}

test "a form, a proposal, a ring and its message say which book, for as long as there are two" {
  tab = open_club(book_club(), "proposals")
  open_thing(tab, "Mug")
  expect tab.count(css("[aria-label='Remove: 📦 Ana’s Book (Emma)']")) == 2
  tab.type("Would accept for it", "book")
  expect tab.texts(css("[role=option]")) == ["📦 Ana’s Book (Dune)"]
  tab.click("Cancel")

  tab.click("Proposals")
  expect tab.texts(css(".proposal .item-name")) == ["Book (Emma)", "Mug", "Mug", "Book (Emma)"]
  tab.click("Start ring for Ana and Ben")
  expect_ring_names(tab, "Book (Emma)")
  act_on_dune(tab, "Take off offer")
  expect_ring_names(tab, "Book (Emma)")

  for (name, shown) in [("BOOK", "Book (Emma)"), ("Paperback", "Book")] {
    act_on_dune(tab, "Edit")
    tab.type("What is it?", name)
    tab.click("Save")
    expect_ring_names(tab, shown)
  }
}

test "a question says which book" {
  tab = open_club(book_club(), "proposals")
  open_thing(tab, "Mug")
  tab.press_in("Would accept for it", "backspace")
  tab.click("Save")
  tab.click("Proposals")
  expect tab.texts(css(".question")) == ["Would Ben take Ana’s Book (Emma) for their Mug?"]
}
