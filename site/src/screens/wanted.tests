import test_tabs { BrowserTab, css, role }
import ../page_helpers {
  act_on_request, enter_request, open_club, proposed, save_elsewhere, saved_in, saved_text, wanted,
}
import ../rules/helpers {
  circle_of, club_with_a_request, complete_ring, item_id, item_ids, member_id, request, tent_club,
  today,
}

with test_tabs

fn cells(tab: BrowserTab) -> List<Text> {
  tab.texts(css("tbody td")).filter(it => not it.is_empty())
}

test "a request is added, changed and removed, and Undo takes back each step" {
  tab = open_club(tent_club(), "wanted")
  expect tab.is_visible("Nobody has made a request yet.")
  enter_request(tab, "Ana", " tent", "Bike Lamp")
  expect saved_in(tab) == club_with_a_request() and tab.texts(css("h1")) == ["1 open request"]
  expect cells(tab) == ["Ana", "Tent", "Bike or Lamp", "Open"]

  act_on_request(tab, "Edit")
  tab.type("Kind of thing wanted", "Kayak")
  tab.press_in("Would give for it", "backspace")
  tab.click("Save")
  expect cells(tab) == ["Ana", "Kayak", "Bike", "Open"]
  tab.click("Undo")
  act_on_request(tab, "Remove")
  expect saved_in(tab) == tent_club()
  tab.click("Undo")
  expect saved_in(tab) == club_with_a_request()
}

test "a refused request stays in its form, and only offers its member's own things" {
  tab = open_club(tent_club(), "wanted")
  tab.click("Add a request")
  tab.type("Member", "Ana")
  tab.type("Would give for it", "i")
  expect tab.texts(role(:option, "📦 Ana’s Bike")).size == 1
    and tab.count(css("[role=option]")) == 1
  tab.click(css("[role=option]"))

  tab.type("Member", "Ben")
  tab.type("Kind of thing wanted", "Kayak")
  tab.click("Save")
  expect tab.has_text(css("dialog .alert"), "Choose one or more of their own things")
  expect tab.value("Kind of thing wanted") == "Kayak" and saved_in(tab) == tent_club()
}

test "a thing that's off offer stays in a request through an edit" {
  var club = club_with_a_request()
  for thing in ["Bike", "Lamp"] { club.withdraw_item(item_id(club, thing), today) }
  tab = open_club(club, "wanted")
  expect cells(tab) == ["Ana", "Tent", "Nothing left on offer", "Open"]
  act_on_request(tab, "Edit")
  tab.click("Save")
  expect saved_in(tab) == club and tab.count(role(:dialog)) == 0
}

fn act_on_ana(tab: BrowserTab, choice: Str) {
  for target in ["People", "Actions for Ana", choice, "Wanted"] { tab.click(target) }
}

test "a request counts again when its member rejoins, and brings a ring once a thing is on offer" {
  tab = open_club(helpers.club_with_two_spellings(), "people")
  act_on_ana(tab, "Leaves the club")
  expect tab.texts(css("h1")) == ["0 open requests"]
  expect tab.is_visible("Nobody is asking for a kind of thing.")
  expect cells(tab) == ["Ana", "Tent", "Nothing left on offer", "Member left"]

  act_on_ana(tab, "Rejoins the club")
  expect tab.texts(css("h1")) == ["1 open request"]
  expect cells(tab) == ["Ana", "Tent", "Nothing left on offer", "Open"]
  expect wanted(tab) == ["Tent, Ana, 1 free"] and proposed(tab) == []

  for target in ["Things", "Actions for Bike of Ana", "Offer again", "Proposals"] {
    tab.click(target)
  }

  expect tab.texts(css(".proposal h3")) == ["Ben, Cy and Ana"]
  expect tab.texts(css(".reason")) == ["Ben has waited 20 days."]
}

type Elsewhere = changed | removed | met | started | emptied

test "a request's form saves nothing if another tab has changed, met or started to use it" {
  var club = club_with_a_request()
  tab = open_club(club, "wanted")
  act_on_request(tab, "Edit")
  tab.press_in("Would give for it", "backspace")

  (tent, swap) = (request(club, "Ana", "Tent"), circle_of(club, "Lamp Tipi"))
  change = each(Elsewhere.all)
  match change {
    :changed => club.change_request(tent, "Tent", item_ids(club, "Lamp"))
    :removed => club.remove_request(tent)
    :met => complete_ring(edit club, club.start_ring(swap, today))
    :started => _ = club.start_ring(swap, today)
    :emptied => club = helpers.club_of([], "")
  }

  save_elsewhere(tab, saved_text(club), is_heard: each(true, false))
  tab.click("Save")
  reason = if change is :started {
    "A ring depends on that request."
  } else {
    "Another tab has changed"
  }

  expect saved_in(tab) == club and tab.has_text(css("dialog .alert"), reason)
}

type Exit = escape | back | reload

test "a request's form asks before Escape, Back or a reload loses what's typed" {
  tab = open_club(tent_club(), "things")
  tab.click("Wanted")
  tab.click("Add a request")
  tab.type("Kind of thing wanted", "Kayak")
  tab.press("escape")  // This one closes the list of kinds.
  match each(Exit.all) {
    :escape => tab.press("escape")
    :back => tab.back()
    :reload => {
      tab.reload()
      expect tab.browser_messages() == ["Leave site?"]
      return
    }
  }

  tab.click("Keep editing")
  expect tab.value("Kind of thing wanted") == "Kayak"
}
