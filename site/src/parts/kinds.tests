import test_tabs { BrowserTab, css, role, wait }
import ../page_helpers { enter_new_name, kinds_in, open_club, save_elsewhere, saved_in, saved_text }
import ../rules/helpers {
  add_request, club_of, club_with_two_spellings, club_with_two_tents_coming, item_id, member_id,
  set_kind, today,
}

with test_tabs

test "every kind in use is listed in order, even if it's off offer or its asker has left" {
  expect open_club(club_of([], ""), "wanted").is_visible("No thing or request has a kind yet.")

  var club = club_with_two_spellings()
  set_kind(edit club, "Bike", "bike")
  club.withdraw_item(item_id(club, "Bike"), today)
  add_request(edit club, "Cy", "Drum", "Guitar")
  club.leave(member_id(club, "Cy"), today)
  expect kinds_in(open_club(club, "wanted")) == ["bike", "Drum", "Tent", "Tents"]
}

test "a merge counts all that moves, and names whoever asked for both" {
  var club = club_with_two_spellings()
  set_kind(edit club, "Guitar", "Tents")
  for (member, gives) in [("Ana", "Lamp"), ("Ben", "Dome"), ("Cy", "Guitar")] {
    add_request(edit club, member, "Tents", gives)
  }

  club.leave(member_id(club, "Cy"), today)
  tab = open_club(club, "wanted")
  enter_new_name(tab, "Tents", "tent")
  expect tab.has_text(css("dialog.confirm"), "2 things and 3 open requests would move")
  expect tab.has_text(css("dialog.confirm"), "it. Ana asked for both")
  tab.click("Merge")
  expect tab.texts(css("tbody td:nth-child(-n+3)")).chunks(3).map(row => row.join("|"))
    == ["Ana|Tent|Bike or Lamp", "Ben|Tent|Dome", "Cy|Tent|Nothing left on offer"]
  tab.click("Undo")
  expect saved_in(tab) == club
}

test "a merge that would bring someone two tents is refused without asking" {
  tab = open_club(club_with_two_tents_coming(), "wanted")
  enter_new_name(tab, "Tents", "Tent")
  expect tab.has_text(css("dialog .alert"), "a request only brings one at a time")
  expect tab.value("New name") == "Tent" and saved_in(tab) == club_with_two_tents_coming()
}

type Elsewhere = renamed | name_reused | thing_added | request_added | emptied

test "the form saves nothing if another tab has changed the kind, even while it's asking" {
  var club = club_with_two_spellings()
  tab = open_club(club, "wanted")
  (typed, is_asking) = each(("Yurt", false), ("Tent", false), ("Tent", true))
  tab.click("Rename Tents")
  tab.type("New name", typed)
  if is_asking { tab.click("Save") }

  match each(Elsewhere.all) {
    :renamed => club.rename_kind("Tents", "Tipis")
    :name_reused => {
      club.rename_kind("Tents", "Tipis")
      set_kind(edit club, "Guitar", "Tents")
    }
    :thing_added => set_kind(edit club, "Guitar", "Tents")
    :request_added => add_request(edit club, "Cy", "Tents", "Guitar")
    :emptied => club = club_of([], "")
  }

  save_elsewhere(tab, saved_text(club), is_heard: each(true, false))
  if not is_asking { tab.click("Save") }
  if tab.is_visible("Merge") { tab.click("Merge") }
  expect tab.has_text(css("dialog .alert"), "Another tab has changed")
  expect tab.value("New name") == typed and saved_in(tab) == club
}

test "a yes to a merge doesn't count once the other kind has been renamed" {
  var club = club_with_two_spellings()
  tab = open_club(club, "wanted")
  enter_new_name(tab, "Tents", "Tent")
  club.rename_kind("Tent", "Shelter")
  save_elsewhere(tab, saved_text(club), is_heard: each(true, false))
  tab.click("Merge")
  expect tab.has_text(css("dialog .alert"), "Another tab has changed") and saved_in(tab) == club
}

test "a name that another tab has just taken isn't merged without asking" {
  var club = club_with_two_spellings()
  tab = open_club(club, "wanted")
  tab.click("Rename Tents")
  tab.type("New name", "Yurt")
  set_kind(edit club, "Guitar", "Yurt")
  is_heard = each(true, false)
  save_elsewhere(tab, saved_text(club), is_heard: is_heard)
  tab.click("Save")
  expect saved_in(tab) == club
  expect tab.is_visible("Merge Tents into Yurt?") == is_heard
  expect tab.count(css("dialog .alert")) == if is_heard { 0 } else { 1 }
}

test "another tab's change to something else is kept, and doesn't stop a rename" {
  var club = club_with_two_spellings()
  tab = open_club(club, "wanted")
  tab.click("Rename Tents")
  tab.type("New name", "Yurt")
  add_request(edit club, "Cy", "Kayak", "Guitar")
  save_elsewhere(tab, saved_text(club), is_heard: each(true, false))
  tab.click("Save")
  club.rename_kind("Tents", "Yurt")
  expect saved_in(tab) == club and tab.count(role(:dialog)) == 0
}

test "Escape or Back at the question merges nothing, and keeps what was typed" {
  tab = open_club(club_with_two_spellings(), "things")
  enter_new_name(tab, "Tents", "Tent")
  if each(false, true) {
    tab.back()
    wait(1s)  // The form asks its own question a moment after Back has answered this one.
    expect tab.is_visible("Discard what you’ve entered?")
    tab.click("Keep editing")
  } else {
    tab.press("escape")
  }

  expect tab.count(css("dialog.confirm")) == 0 and tab.value("New name") == "Tent"
  expect tab.has_text(css("dialog .alert"), "Another kind has that name, so nothing was saved.")
  expect saved_in(tab) == club_with_two_spellings()
}

test "pressing Enter twice doesn't confirm a merge" {
  tab = open_club(club_with_two_spellings(), "wanted")
  tab.click("Rename Tents")
  tab.type("New name", "Tent")
  for _ in 0..2 { tab.press("enter") }
  expect saved_in(tab) == club_with_two_spellings()
}
