import test_tabs { BrowserTab, css, open_tab, role }

with test_tabs

fn figures(tab: BrowserTab, name: Str) -> List<Text> {
  tab.type(css("input[type=search]"), name)
  tab.texts(css("tbody td"))[1..5]
}

fn add_member(tab: BrowserTab, name: Str, office: Str) {
  tab.click("Add a member")
  tab.type(css("dialog input[maxlength='60']"), name)
  tab.type(css("#office"), office)
  tab.press("enter")
}

test "each member's row counts their things, their wait and their swaps" {
  tab = open_tab("/#people")
  expect tab.texts(css("h1")) == ["18 members"]
  expect tab.texts(css(".offices li .muted")) == ["5 members", "5 members", "8 members"]
  expect figures(tab, "Ana Ruiz") == ["Leeds", "1", "64", "0"]
  expect figures(tab, "Hana") == ["Bristol", "1", "15", "1"]
  expect figures(tab, "Kofi") == ["Glasgow", "1", "", "0"]
}

test "a member can bring a new office, but a refused one leaves nothing behind" {
  tab = open_tab("/#people")
  add_member(tab, "Uma Shah", "York")
  add_member(tab, "Vic Young", "york")
  add_member(tab, " ana ruiz", "Hull")
  expect tab.texts(css("dialog .alert"))
    == ["Another member has that name. Add an initial or a nickname."]
  tab.click("Cancel")
  expect tab.texts(css(".offices .name")) == ["Bristol", "Glasgow", "Leeds", "York"]
  expect tab.texts(css(".offices li .muted"))[3] == "2 members"
}

test "a half-filled form isn't lost to Escape" {
  tab = open_tab("/#people")
  tab.click("Add a member")
  tab.type(css("dialog input[maxlength='60']"), "Uma")
  tab.press("escape")
  tab.click("Keep editing")
  expect tab.value(css("dialog input[maxlength='60']")) == "Uma"
  tab.press("escape")
  tab.click("Discard")
  expect tab.count(role(:dialog)) == 0 and tab.is_disabled("Undo")
}

test "an office can be renamed, and removed once it's empty" {
  tab = open_tab("/#people")
  add_member(tab, "Uma Shah", "Yrok")
  tab.click("Rename Yrok")
  tab.type(css("dialog input"), "York")
  tab.click("Save")
  expect not tab.is_visible("Remove York")

  tab.click("Actions for Uma Shah")
  tab.click("Edit")
  tab.type(css("#office"), "Leeds")
  tab.press("enter")
  tab.click("Remove York")
  expect tab.texts(css(".offices .name")) == ["Bristol", "Glasgow", "Leeds"]
}

test "leaving asks before it calls off a ring, and then shows the replacement" {
  tab = open_tab("/#people")
  tab.click("Actions for Lena Fischer")
  tab.click("Leaves the club")
  expect tab.is_visible("The ring of Jo, Kofi and Lena depends on this.")
  tab.click("Call off")
  expect tab.texts(css(".replacements h3")) == ["Jo, Kofi and Marco"]

  tab.click("People")
  expect tab.texts(css("h1")) == ["17 members"]
  tab.click("Actions for Lena Fischer")
  tab.click("Rejoins the club")
  expect tab.texts(css("h1")) == ["18 members"]
}

test "someone who owes a handover can't leave" {
  tab = open_tab("/#people")
  tab.click("Actions for Omar Aziz")
  tab.click("Leaves the club")
  expect tab.has_text(css(".toast"), "Handovers have begun") and tab.is_disabled("Undo")
}
