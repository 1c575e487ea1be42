import test_tabs { BrowserTab, css, open_tab, role, wait }
import text_search
import ../page_helpers { open_club, open_thing, pick_in, proposed, saved_in }
import ../rules/helpers { club_of, club_with_two_spellings }

with test_tabs

const accepts = "Would accept for it"
const takers = "Others would give for it"

fn open_lamp() -> BrowserTab {
  tab = open_club(club_with_two_spellings(), "proposals")
  open_thing(tab, "Lamp")
  tab
}

fn expect_unpicked(tab: BrowserTab, field: Str, typed: Str) {
  expect tab.count(role(:dialog)) == 1
  expect tab.has_text(css("dialog .alert"), field) and tab.value(field) == typed
}

test "a wish that's typed but not picked stops the save, until it's picked or cleared" {
  tab = open_lamp()
  tab.type(accepts, "Tipi")
  tab.press("tab")
  tab.click("Save")
  expect_unpicked(tab, accepts, "Tipi")
  expect saved_in(tab) == club_with_two_spellings() and not tab.has_text(css(".alert"), takers)

  tab.press_in(accepts, "down")
  if each(true, false) { tab.click(css("[role=option]")) } else { tab.press("enter") }
  tab.click("Save")
  expect proposed(tab).sorted() == ["Bike Dome Guitar", "Lamp Tipi"]

  open_thing(tab, "Lamp")
  tab.type(takers, "Kayak")
  tab.press("enter")
  expect_unpicked(tab, takers, "Kayak")
  tab.type(takers, each("", "  ", "\u{a0}"))
  tab.click("Save")
  expect tab.count(role(:dialog)) == 0 and saved_in(tab) == club_with_two_spellings("Lamp>Tipi")
}

test "a request isn't saved with text that wasn't picked, even if its member then changes" {
  tab = open_club(club_with_two_spellings(), "wanted")
  tab.click("Add a request")
  tab.type("Member", "Ana")
  tab.type("Kind of thing wanted", "Kayak")
  pick_in(tab, "Would give for it", "Bike")
  tab.type("Would give for it", "Lamp")
  if each(false, true) { tab.type("Member", "Ben") }
  tab.click("Save")
  expect_unpicked(tab, "Would give for it", "Lamp")
  expect saved_in(tab) == club_with_two_spellings()

  // The text goes with its form, and doesn't hold up the next.
  tab.click("Cancel")
  open_thing(tab, "Lamp")
  tab.click("Save")
  expect tab.count(role(:dialog)) == 0
}

test "a form names each field that wasn't picked, and only gives its latest problem" {
  tab = open_lamp()
  tab.type(accepts, "Tipi")
  tab.type(takers, "Dome")
  tab.click("Save")
  rest = "hasn’t been picked. Pick a thing from the list, or clear the text."
  expect tab.texts(css("dialog .alert"))
    == ["What you typed under “{accepts}” and “{takers}” {rest}"]

  tab.type(accepts, " ")
  tab.click("Save")
  expect tab.texts(css("dialog .alert")) == ["What you typed under “{takers}” {rest}"]

  for field in [takers, "What is it?"] { tab.type(field, "  ") }
  tab.click("Save")
  expect tab.texts(css("dialog .alert")) == ["A name can't be left blank."]
}

type Exit = escape | back | reload

test "text that wasn't picked counts as typing when the form is left, unless it's only spaces" {
  (tab, exit, typed) = (open_lamp(), each(Exit.all), each("Tipi", " "))
  tab.type(accepts, typed)
  tab.press("tab")
  match exit {
    :escape => tab.press("escape")
    :back => tab.back()
    :reload => tab.reload()
  }

  wait(10ms)  // A form asks just after Back.
  has_asked = tab.is_visible("Keep editing") or tab.browser_messages().has("Leave site?")
  expect has_asked == (typed == "Tipi")
  if has_asked and exit is not :reload {
    tab.click("Keep editing")
    expect tab.value(accepts) == "Tipi"
  }
}

fn found(tab: BrowserTab, field: Str, typed: Str) -> List<Text> {
  tab.type(field, typed)
  tab.texts(css("[role=option]"))
}

test "a thing is found by its owner's full name" {
  tab = open_tab("/")
  open_thing(tab, "Road bike")
  for typed in ["Ben Okafor", "okafor", "Okafor tent", "Ben"] {
    expect found(tab, accepts, typed) == ["⛺ Ben’s Two-person tent"]
  }

  expect found(tab, accepts, "Okafor guitar") == []
}

// Two owners share a first name, so their labels differ from the third's.
const offers = [("Ana Ruiz", "Bike", 1), ("Ana Silva", "Lamp", 1), ("Zoë van Dijk", "Old wok", 1)]

test "every picker finds just the things whose name or owner has each word that's typed" {
  set_time_limit(2m)
  tab = open_club(club_of(offers, ""), "things")
  field = each(accepts, takers, "Would give for it")
  var offered = offers[..]
  if field == "Would give for it" {
    for target in ["Wanted", "Add a request"] { tab.click(target) }
    tab.type("Member", "Zoë van Dijk")
    offered = offers[2..]
  } else {
    tab.click("Add a thing")
  }

  words = ["ana", "RUIZ", "zoe", "van", "dij", "wok", "lamp"]
  for first in words {
    for second in words {
      expected = offered.filter(((owner, name, _)) => {
        [first, second].all(word => text_search.contains("{owner} {name}", word))
      })

      names = found(tab, field, "{first} {second}").map(label => label.cut_text("’s ").1 else "")
      expect names == expected.map(offer => offer.1)
    }
  }
}
