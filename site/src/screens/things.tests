import test_tabs { BrowserTab, css, open_tab }
import ../page_helpers {
  expect_refusal, open_club, open_thing, pick_in, save_elsewhere, saved_in, saved_text, tick,
}
import ../rules/helpers { club_in_a_ring }

with test_tabs

fn row(tab: BrowserTab, search: Str) -> List<Text> {
  tab.type(css("input[type=search]"), search)
  tab.texts(css("tbody :is(.title, .wishes li, .warning, [data-standing])"))
}

test "a row shows a thing's wishes, how many people want it, and where it stands" {
  tab = open_tab("/#things")
  expect tab.texts(css("h1")) == ["19 things on offer"]
  expect row(tab, "Road bike")
    == ["Road bike", "Any Tent", "📷 Elin’s Film camera", "Ring proposed"]
  expect row(tab, "Roller") == ["Roller skates", "💿 Kofi’s Record player", "In a ring"]
  expect tab.texts(css("tbody td"))[3] == "2"
  expect row(tab, "Desk lamp") == ["Desk lamp", "Swapped"]
}

test "a new thing, with wishes both ways, makes a new proposal" {
  tab = open_tab("/#things")
  tab.click("Add a thing")
  tab.type("Owner", "Nia Williams")
  tab.type("What is it?", "Snare drum")
  pick_in(tab, "Would accept for it", "rosa rod")
  pick_in(tab, "Others would give for it", "piano")
  tab.click("Save")
  expect row(tab, "drum") == ["Snare drum", "🎣 Rosa’s Fishing rod", "Ring proposed"]
  expect tab.texts(css("tbody .picture")) == ["🥁"]

  tab.click("Proposals")
  expect tab.texts(css(".proposal h3")).has("Rosa, Tom and Nia")
  expect tab.texts(css(".queue li:last-child :is(.name, .badge)")) == ["Nia Williams", "In a ring"]
}

test "marking a thing as bulky stops it from going to another office" {
  tab = open_tab("/#things")
  tab.click("Film camera")
  tab.click("Too bulky to send to another office")
  tab.click("Save")
  expect row(tab, "Espresso")
    == ["Espresso machine", "📷 Elin’s Film camera (too bulky to send)", "Waiting"]
}

test "a wish that a ring depends on can't be removed, and the rest of that edit isn't saved" {
  tab = open_tab("/#things")
  tab.click("Roller skates")
  tab.type("What is it?", "Ice skates")
  tab.press_in("Would accept for it", "backspace")
  tab.click("Save")
  expect_refusal(tab, "A ring depends on that wish.")
  expect row(tab, "skates") == ["Roller skates", "💿 Kofi’s Record player", "In a ring"]
}

test "wishes for a withdrawn thing come back with it, even after an edit" {
  tab = open_tab("/#things")
  tab.click("Actions for Stage piano of Tom Becker")
  tab.click("Take off offer")
  expect row(tab, "Fishing") == ["Fishing rod", "⛺ Ben’s Two-person tent", "Waiting"]
  tab.click("Fishing rod")
  tab.press_in("Would accept for it", "backspace")
  tab.click("Save")
  expect row(tab, "Fishing") == ["Fishing rod", "No wishes yet", "Waiting"]

  expect row(tab, "piano") == ["Stage piano", "Withdrawn"]
  tab.click("Actions for Stage piano of Tom Becker")
  tab.click("Offer again")
  expect row(tab, "Fishing") == ["Fishing rod", "🎹 Tom’s Stage piano", "Waiting"]
}

test "taking a thing off offer asks before it calls off a ring, and then shows what follows" {
  tab = open_club(helpers.club_with_two_spellings(), "proposals")
  tab.click("Start ring for Ana, Ben and Cy")
  started = saved_in(tab)
  tab.click("Things")
  for answer in ["Cancel", "Call off"] {
    expect saved_in(tab) == started
    tab.click("Actions for Guitar of Cy")
    tab.click("Take off offer")
    expect tab.is_visible("Call off 1 ring?")
    expect tab.is_visible("The ring of Ana, Ben and Cy depends on this.")
    tab.click(answer)
  }

  expect tab.address().ends_with("#rings") and tab.is_visible("No replacement ring for now")
  expect tab.texts(css(".outlook li"))
    == ["Ana’s Bike: back to waiting.", "Ben’s Dome: back to waiting.", "Cy’s Guitar: off offer."]
}

test "a thing needs an owner and a name, and may have a picture of its own" {
  tab = open_tab("/#things")
  tab.click("Add a thing")
  tab.type("What is it?", "   ")
  tab.click("Save")
  tab.type("Owner", "Ana Ruiz")
  tab.click("Save")
  expect tab.texts(css("dialog .alert")) == ["A name can't be left blank."]

  tab.click("Picture: 📦")
  tab.click("🧸")
  tab.type("What is it?", "Old friend's guitar")
  tab.click("Save")
  expect row(tab, "friend")[0] == "Old friend's guitar"
    and tab.texts(css("tbody .picture")) == ["🧸"]
}

test "a form that was left open doesn't take back another tab's bulky mark" {
  (first, second) = (open_tab("/#things"), open_tab("/#things"))
  for tab in [first, second] { tab.click("Film camera") }
  second.click("Too bulky to send to another office")
  second.click("Save")

  first.type("Note (optional)", "No film")
  first.click("Save")
  expect row(second, "Espresso")
    == ["Espresso machine", "📷 Elin’s Film camera (too bulky to send)", "Waiting"]
}

const everyone = ["Ana", "Ben", "Cy"]

fn begin_renaming(tab: BrowserTab, name: Str, new_name: Str) {
  open_thing(tab, name)
  tab.type("What is it?", new_name)
}

fn expect_renamed(tab: BrowserTab, name: Str, new_name: Str) {
  rings = saved_in(tab).rings
  begin_renaming(tab, name, new_name)
  tab.click("Save")
  expect tab.texts(css("tbody .title")).has(new_name) and saved_in(tab).rings == rings
}

// Saves the open form, in which a thing has been renamed to Umbrella, and then closes it.
fn expect_new_name_refused(tab: BrowserTab, reason: Str) {
  before = saved_in(tab)
  tab.type("Note (optional)", "Folds up")
  tab.click("Save")
  expect saved_in(tab) == before
  expect tab.value("What is it?") == "Umbrella" and tab.value("Note (optional)") == "Folds up"
  expect_refusal(tab, reason)
}

test "a thing can be renamed until the person who would get it has agreed" {
  tab = open_club(club_in_a_ring(), "rings")
  tick(tab, ["Ben", "Cy"], "agreed")
  expect_renamed(tab, "Tent", "Dome tent")
}

test "Ana's agreement holds the name of what she'd get, and not of her own, until it's unticked" {
  tab = open_club(club_in_a_ring(), "rings")
  tick(tab, ["Ana"], "agreed")
  begin_renaming(tab, "Tent", "Umbrella")
  expect_new_name_refused(tab, "has agreed")
  expect_renamed(tab, "Bike", "Road bike")

  tick(tab, ["Ana"], "agreed")
  expect_renamed(tab, "Tent", "Dome tent")
}

test "a thing in a final ring takes a note, but no new name unless the ring is called off" {
  tab = open_club(club_in_a_ring(), "rings")
  tick(tab, everyone, "agreed")
  begin_renaming(tab, "Tent", "Umbrella")
  expect_new_name_refused(tab, "has agreed")

  tab.click("Tent")
  tab.type("Note (optional)", "No pegs")
  tab.click("Save")
  expect tab.is_visible("No pegs")
  tab.click("Rings")
  expect tab.is_visible("Final")

  if each(true, false) {
    tick(tab, everyone, "handed over")
    begin_renaming(tab, "Tent", "Umbrella")
    expect_new_name_refused(tab, "has been swapped")
  } else {
    tab.click("Cancel ring for Ana, Ben and Cy")
    expect_renamed(tab, "Tent", "Umbrella")
  }
}

test "an agreement that's ticked in another tab holds the name against a form that was open" {
  tab = open_club(club_in_a_ring(), "things")
  begin_renaming(tab, "Tent", "Umbrella")
  if each(true, false) {
    tick(open_tab("/"), ["Ana"], "agreed")
  } else {
    var agreed = saved_in(tab)
    agreed.set_agreed(agreed.rings.keys()[0], helpers.member_id(agreed, "Ana"), true)
    save_elsewhere(tab, saved_text(agreed), is_heard: false)
  }

  expect_new_name_refused(tab, "has agreed")
}

test "a kind is typed or picked from those in use, and is found by the search" {
  tab = open_club(
    helpers.club_of([("Ana", "Dome", 1), ("Ben", "Tipi", 1), ("Cy", "Wok", 1)], ""),
    "things",
  )
  tab.click("Dome")
  tab.type("Kind (optional)", "Tent")
  tab.click("Save")
  tab.click("Tipi")
  pick_in(tab, "Kind (optional)", "te")
  tab.click("Save")
  expect row(tab, "tent").filter(text => text is "Dome" | "Tipi" | "Wok") == ["Dome", "Tipi"]
  expect tab.texts(css("tbody .kind")) == ["Tent", "Tent"]

  tab.click("Tipi")
  tab.type("Kind (optional)", "")
  tab.click("Save")
  expect tab.texts(css("tbody .title")) == ["Dome"]
}

test "a request is shown once, counts as wanting each thing, and isn't saved as wishes" {
  club = helpers.club_with_a_request("Bike>Dome Guitar>Dome")
  tab = open_club(club, "things")
  expect row(tab, "Bike") == ["Bike", "Any Tent", "📦 Ben’s Dome", "Waiting"]
  expect row(tab, "Lamp") == ["Lamp", "Any Tent", "Ring proposed"]
  for (thing, wanted_by) in [("Dome", "2"), ("Tipi", "1")] {
    expect row(tab, thing)[0] == thing and tab.texts(css("tbody td"))[3] == wanted_by
  }

  for thing in ["Lamp", "Tipi"] {
    _ = row(tab, thing)
    tab.click(thing)
    expect tab.has_text(css("dialog"), "so would any Tent, by request.") == (thing == "Lamp")
    tab.click("Save")
  }

  expect saved_in(tab) == club
}
