import json
import test_tabs { BrowserTab, css, open_tab, role }
import ../page_helpers { enter_member, open_club, saved_in }
import ../rules/club { Club, Listing }
import ../rules/helpers { club_in_a_ring, item_id, listing, member_id, today }

with test_tabs

fn figures(tab: BrowserTab, name: Str) -> List<Text> {
  tab.type(css("input[type=search]"), name)
  tab.texts(css("tbody td"))[1..5]
}

test "each member's row counts their things, their wait and their swaps" {
  tab = open_tab("/#people")
  expect tab.texts(css("h1")) == ["18 members"]
  expect tab.texts(css(".offices li .muted")) == ["5 members", "5 members", "8 members"]
  expect figures(tab, "Ana Ruiz") == ["Leeds", "1", "64", "0"]
  expect figures(tab, "Hana") == ["Bristol", "1", "15", "1"]
  expect figures(tab, "Kofi") == ["Glasgow", "1", "", "0"]
}

test "a member can bring a new office, but a refused one leaves nothing behind" {
  tab = open_tab("/#people")
  enter_member(tab, "Uma Shah", "York")
  enter_member(tab, "Vic Young", "york")
  enter_member(tab, " ana ruiz", "Hull")
  expect tab.texts(css("dialog .alert"))
    == ["Another member has that name. Add an initial or a nickname."]
  tab.click("Cancel")
  expect tab.texts(css(".offices .name")) == ["Bristol", "Glasgow", "Leeds", "York"]
  expect tab.texts(css(".offices li .muted"))[3] == "2 members"
}

test "a half-filled form isn't lost to Escape" {
  tab = open_tab("/#people")
  tab.click("Add a member")
  tab.type(css("dialog input[maxlength='60']"), "Uma")
  tab.press("escape")
  tab.click("Keep editing")
  expect tab.value(css("dialog input[maxlength='60']")) == "Uma"
  tab.press("escape")
  tab.click("Discard")
  expect tab.count(role(:dialog)) == 0 and tab.is_disabled("Undo")
}

test "an office can be renamed, and removed once it's empty" {
  tab = open_tab("/#people")
  enter_member(tab, "Uma Shah", "Yrok")
  tab.click("Rename Yrok")
  tab.type(css("dialog input"), "York")
  tab.click("Save")
  expect not tab.is_visible("Remove York")

  tab.click("Actions for Uma Shah")
  tab.click("Edit")
  tab.type(css("#office"), "Leeds")
  tab.press("enter")
  tab.click("Remove York")
  expect tab.texts(css(".offices .name")) == ["Bristol", "Glasgow", "Leeds"]
}

test "leaving asks before it calls off a ring, and then shows the replacement" {
  tab = open_tab("/#people")
  tab.click("Actions for Lena Fischer")
  tab.click("Leaves the club")
  expect tab.is_visible("The ring of Jo, Kofi and Lena depends on this.")
  tab.click("Call off")
  expect tab.texts(css(".replacements h3")) == ["Jo, Kofi and Marco"]

  tab.click("People")
  expect tab.texts(css("h1")) == ["17 members"]
  tab.click("Actions for Lena Fischer")
  tab.click("Rejoins the club")
  expect tab.texts(css("h1")) == ["18 members"]
}

test "someone who owes a handover can't leave" {
  tab = open_tab("/#people")
  tab.click("Actions for Omar Aziz")
  tab.click("Leaves the club")
  expect tab.has_text(css(".toast"), "Handovers have begun") and tab.is_disabled("Undo")
}

// Ana, Ben and Cy are in the second of two New Yorks, and could swap a bulky tent. The page no
// longer takes lookalikes, so they're put into the saved text.
fn older_club() -> Club {
  var club = club_in_a_ring()
  club.cancel_ring(club.rings.keys()[0], today)
  club.change_item(item_id(club, "Tent"), Listing { ..listing("Tent"), is_bulky: true }, today)
  (first, second) = (club.add_office("New York"), club.add_office("Newark"))
  for name in ["Ana", "Ben", "Cy"] { club.change_member(member_id(club, name), name, second) }
  for name in ["Ana Ruiz", "Ana Silva"] { _ = club.add_member(name, first) }

  text = json.encode(club).replace("Newark", "New  York").replace("Ana Silva", "Ana  Ruiz")
  json.try_decode<Club>(text) else panic("an older club can still be read")
}

fn begin_editing(tab: BrowserTab, name: Str) {
  tab.click(css("[aria-label='Actions for {name}']"))
  tab.click("Edit")
}

test "a member who is saved unchanged, or renamed, stays in the second of two lookalike offices" {
  tab = open_club(older_club(), "people")
  begin_editing(tab, "Ana")
  tab.click("Save")
  expect saved_in(tab) == older_club()

  begin_editing(tab, "Ben")
  tab.type(css("dialog input[maxlength='60']"), "Benjamin")
  tab.click("Save")
  saved = saved_in(tab)
  expect saved.office_name(member_id(saved, "Benjamin")) == "New  York"
  tab.click("Proposals")
  expect tab.count(css(".proposal")) == 1
}

test "a member with a lookalike twin can be moved without being renamed" {
  tab = open_club(older_club(), "people")
  begin_editing(tab, "Ana  Ruiz")
  tab.type(css("#office"), "Leeds")
  tab.press("enter")
  saved = saved_in(tab)
  expect saved.office_name(member_id(saved, "Ana  Ruiz")) == "Leeds"
  expect saved.office_name(member_id(saved, "Ana Ruiz")) == "New York"
}

test "either of two lookalike offices can be picked from the list" {
  tab = open_club(older_club(), "people")
  tab.click("Add a member")
  tab.type(css("dialog input[maxlength='60']"), "Di")
  tab.type(css("#office"), "York")
  position = each(0, 1)
  tab.click(css("[role=option]:nth-child({position + 1})"))
  tab.click("Save")
  saved = saved_in(tab)
  expect saved.office_name(member_id(saved, "Di")) == ["New York", "New  York"][position]
}
