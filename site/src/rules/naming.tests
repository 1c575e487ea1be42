import ./helpers { add_noted, club_of, listing, member_id }

table Spelling | text: Str          | means: Str {
  plain        | "Old book"         | "old book"
  capitals     | "OLD BOOK"         | "old book"
  spaced       | "Old \u{a0} book"  | "old book"
  invisible    | "Old bo\u{200b}ok" | "old book"
  joined       | "Oldbook"          | "oldbook"
  plural       | "Old books"        | "old books"
}

table Note  | text: Str  | suffix: Str {
  emma      | "Emma"     | " (Emma)"
  dune      | "Dune"     | " (Dune)"
  empty     | ""         | ""
  invisible | "\u{200b}" | ""
}

type Owner = ana | ben
data Thing { owner: Owner, spelling: Spelling, note: Note }

test "a note is added just when its owner has another thing of that name" (things: List<Thing>) {
  var club = club_of([("ana", "Hat", 1), ("ben", "Hat", 1)], "")
  ids = things.map(it => add_noted(edit club, it.owner.name, it.spelling.text, it.note.text))
  names = of(club)
  for position, thing in things {
    alike =
      things.count(it => it.owner == thing.owner and it.spelling.means == thing.spelling.means)
    item = club.item(ids[position])
    expect names.name_for(ids[position], item.owner, item.listing)
      == "{thing.spelling.text}{if alike > 1 { thing.note.suffix } else { "" }}"
  }
}

test "a thing that's being added is told apart from one that's there" {
  club = club_of([("Ana", "Book", 1), ("Ben", "Mug", 1)], "")
  emma = Listing { ..listing("Book"), note: "Emma" }
  expect ["Ana", "Ben"].map(owner => of(club).name_for(none, member_id(club, owner), emma))
    == ["Book (Emma)", "Book"]
}
