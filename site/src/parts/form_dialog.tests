import json
import test_tabs { BrowserTab, css, open_tab, role }
import ../page_helpers {
  act_on_request, begin_thing, enter_member, open_club, saved_in, storage_key, stored_text,
}
import ../rules/club { Club, Listing }
import ../rules/helpers {
  club_in_a_ring, club_with_two_spellings, item_id, listing, member_id, today,
}

with test_tabs

test "a half-entered thing isn't lost to Back" {
  tab = open_tab("/")
  tab.click("Things")
  tab.click("Add a thing")
  tab.type("What is it?", "Snare drum")
  tab.back()
  tab.click("Keep editing")
  expect tab.value("What is it?") == "Snare drum"
}

const forms = [
  "Things,Add a thing", "Things,Road bike", "People,Add a member",
  "People,Actions for Ana Ruiz,Edit", "People,Rename Leeds", "Wanted,Rename Tent",
]

const name_field = "dialog input[required][autocomplete=off]:not(#office)"

fn open_form(clicks: Str) -> BrowserTab {
  tab = open_tab("/#rings")
  for target in clicks.split(',') { tab.click(target) }
  tab
}

test "every form asks before Escape or Back loses its typing, and does as it's told" {
  tab = open_form(forms[each(0..forms.size)])
  (goes_back, address) = (each(false, true), tab.address())
  tab.type(css(name_field), "Zed")

  for answer in ["Keep editing", "Keep editing", "Discard"] {
    expect tab.value(css(name_field)) == "Zed" and tab.address() == address
    if goes_back { tab.back() } else { tab.press("escape") }
    tab.click(answer)
  }

  expect tab.count(role(:dialog)) == 0 and tab.is_disabled("Undo")
  expect tab.is_visible("2 rings under way") == goes_back
}

test "every form has the browser ask before a reload, if something has been typed" {
  tab = open_form(forms[each(0..forms.size)])
  has_typed = each(false, true)
  if has_typed { tab.type(css(name_field), "Zed") }
  tab.reload()
  expect tab.browser_messages().has("Leave site?") == has_typed
}

// Each of these opens with a record that could be saved as it is.
const filled_forms = [
  "Things,Road bike",
  "People,Actions for Ana Ruiz,Edit",
  "People,Rename Leeds",
  "Wanted,Rename Tent",
  "Wanted,Actions for any Tent for Ana Ruiz,Edit",
]

// The fields are found by Tab, so that one that's added to a form is tried too.
test "whatever is typed in any field is saved or stays in its form, and isn't left without asking" {
  set_time_limit(2m)
  clicks = filled_forms[each(0..filled_forms.size)]
  field = css("dialog input:focus:not([type=checkbox], [type=date])")
  var tried = 0
  loop {
    tab = open_form(clicks)
    fields = tab.count(css("dialog input:not([type=checkbox], [type=date], [type=hidden])"))
    tab.focus("Save")
    for _ in 0..=tried {
      tab.press("shift+tab")
      while tab.count(field) == 0 { tab.press("shift+tab") }
    }

    typed = "Zed {tried}"
    tab.type(field, typed)
    tab.back()
    tab.click("Keep editing")
    tab.click("Save")
    is_saved = stored_text(tab)?.contains(typed) == true
    expect is_saved or (tab.screen().contains(typed) and tab.count(css("dialog .alert")) == 1)

    tab.store(:local, storage_key, none)
    tab.close()
    tried += 1
    if tried == fields { break }
  }
}

test "Back leaves a form that's untouched or saved at once" {
  tab = open_form("Things,Road bike")
  if each(false, true) {
    tab.type(css(name_field), "Zed")
    tab.click("Save")
  }

  tab.back()
  expect tab.is_visible("2 rings under way") and tab.count(role(:dialog)) == 0
}

// Ana, her office, her Bike and its note all have this text, which the page would now tidy or
// refuse. An earlier office and another member are called New York, and Cy has agreed to the Bike.
fn club_with(odd: Str) -> Club {
  var club = club_in_a_ring()
  office = club.add_office("New York")
  _ = club.add_member("New York", office)
  club.change_member(member_id(club, "Ana"), "ODD", club.add_office("ODD"))
  club.change_item(item_id(club, "Bike"), Listing { ..listing("ODD"), note: "ODD" }, today)
  club.set_agreed(club.rings.keys()[0], member_id(club, "Cy"), true)
  json.try_decode<Club>(json.encode(club).replace(`"ODD"`, json.quote(odd)))
    else panic("an older club can still be read")
}

const long_name = "Longer than a field allows, since it came from a backup that was edited"

table Edit     | screen: Str | opener: Str {
  same_member  | "people"    | "Actions for"
  member_name  | "people"    | "Actions for"
  member_moved | "people"    | "Actions for"
  same_office  | "people"    | "Rename"
  same_thing   | "things"    | "Actions for"
  thing_note   | "things"    | "Actions for"
  thing_bulk   | "things"    | "Actions for"
}

test "saving a form changes only what was changed in it, however odd the rest is" {
  set_time_limit(2m)
  odd = each("New  York", "New \u{200b}York", " Hull ", "\u{200b}", "Hu\nll", long_name)
  change = each(Edit.all)
  club = club_with(odd)
  var members = copy club.members, items = copy club.items
  (ana, bike) = (member_id(club, odd), item_id(club, odd))

  tab = open_club(club, change.screen)
  label = "{change.opener} {if change.screen == "things" { "{odd} of {odd}" } else { odd }}"
  tab.click(css("[aria-label='{label.replace("\n", `\a `)}']"))
  if change is not :same_office { tab.click("Edit") }
  match change {
    :member_name => {
      tab.type(css(name_field), "Zed")
      members[ana].name = "Zed"
    }
    :member_moved => {
      tab.type(css("#office"), "Leeds")
      tab.click(role(:option))
      members[ana].office = club.offices.keys()[0]
    }
    :thing_note => {
      tab.type("Note (optional)", "Red")
      items[bike].listing.note = "Red"
    }
    :thing_bulk => {
      tab.click("Too bulky to send to another office")
      items[bike].listing.is_bulky = true
    }
    :same_member | :same_office | :same_thing => {}
  }

  tab.click("Save")
  expect tab.count(role(:dialog)) == 0
  saved = saved_in(tab)
  expect saved.offices == club.offices and saved.members == members and saved.items == items
  expect saved.wishes == club.wishes and saved.rings == club.rings
}

fn expect_told_and_undone(tab: BrowserTab, news: Str) {
  expect tab.is_visible(news)
  tab.click("Undo")
  expect tab.is_visible("Undone: {news}") and saved_in(tab) == club_with_two_spellings()
}

test "a form says what it saved, and Undo says the same, but an office is renamed without a word" {
  tab = open_club(club_with_two_spellings(), "people")
  enter_member(tab, " Uma ", "Leeds")
  expect_told_and_undone(tab, "Added Uma.")

  begin_thing(tab, "Ana", "lamp")
  tab.type("Note (optional)", " Brass ")
  tab.click("Save")
  expect_told_and_undone(tab, "Added lamp (Brass).")

  act_on_request(tab, "Edit")
  tab.type("Kind of thing wanted", "tents")
  tab.press("enter")
  expect_told_and_undone(tab, "Changed Ana’s request for any Tents.")

  tab.reload()  // This clears the earlier messages.
  tab.click("People")
  tab.click("Rename Leeds")
  tab.type("Name", "Hull")
  tab.click("Save")
  expect tab.count(role(:dialog)) == 0 and tab.count(css(".toast")) == 0
  expect tab.texts(css(".offices .name")) == ["Hull"]
  tab.click("Undo")
  expect tab.is_visible("Undone: Renamed Leeds.")
}
