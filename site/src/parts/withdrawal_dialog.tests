import test_tabs { BrowserTab, css, open_tab, role }
import ../page_helpers { accepted_for, open_club, open_thing, pick_in, saved_in }
import ../rules/helpers { circle_of, club_in_a_ring, club_of }
import ../rules/random_clubs { act, random_club }

with test_tabs

const after_lena: List<Text> = [
  "Jo’s Roller skates: a new ring with Kofi and Marco.",
  "Kofi’s Record player: a new ring with Jo and Marco.",
  "Lena’s Cookbooks: off offer.",
]

test "a withdrawal is previewed, and then brings up its replacement" {
  tab = open_tab("/#rings")
  tab.click("Lena Fischer withdraws")
  expect tab.texts(css(".preview li"))[2] == "Lena’s Cookbooks: back to waiting."
  tab.click("Lena is taking Cookbooks off offer")
  expect tab.texts(css(".preview li")) == after_lena

  tab.click("Record withdrawal")
  expect tab.is_visible("1 replacement ring found") and tab.is_focused(css(".replacements"))
  expect tab.texts(css(".outlook li")) == after_lena
  expect tab.texts(css(".history li p"))[0] == "Lena took their thing off offer."
  expect tab.is_visible("3 things have found a new home.")

  tab.click("Proposals")
  expect tab.texts(css(".proposal:has(.badge) h3")) == ["Jo, Kofi and Marco"]

  // Jo and Kofi had agreed to the old ring, which doesn't count for the new one.
  tab.click("Rings")
  tab.click("Start ring for Jo, Kofi and Marco")
  expect tab.texts(css(".active .caption"))[0] == "0 of 3 agreed"
  expect tab.is_visible("A replacement has started")
}

test "a trade that was turned down isn't proposed again" {
  tab = open_tab("/#rings")
  tab.click("Jo Campbell withdraws")
  tab.click("Record withdrawal")
  expect tab.is_visible("No replacement ring for now")
  expect tab.is_visible("The ring of Jo, Kofi and Lena is off. Jo turned the trade down.")
  tab.click("Close replacements")
  expect tab.count(css(".replacements")) == 0
  tab.click("Proposals")
  expect tab.texts(css("h1")) == ["9 of the 15 people waiting can swap"]
}

test "closing the dialog records nothing, and Undo brings a ring back with its agreements" {
  tab = open_tab("/#rings")
  tab.click("Lena Fischer withdraws")
  tab.press("escape")
  expect tab.is_disabled("Undo")

  tab.click("Lena Fischer withdraws")
  tab.click("Record withdrawal")
  tab.click("Undo")
  expect tab.texts(css(".active .caption"))[0] == "2 of 3 agreed"
  expect tab.count(css(".replacements")) == 0
}

test "nobody can withdraw while a thing is out of its owner's hands" {
  tab = open_tab("/#rings")
  expect not tab.is_visible("Omar Aziz withdraws")
  tab.click("Nia Williams handed over")
  tab.click("Omar Aziz withdraws")

  open_tab("/#rings").click("Nia Williams handed over")
  expect tab.is_disabled("Record withdrawal")
  expect tab.has_text(role(:dialog), "Handovers have begun")
}

test "a canceled ring goes back among the proposals" {
  tab = open_tab("/#rings")
  tab.click("Cancel ring for Jo, Kofi and Lena")
  expect tab.texts(css(".history li p"))[0] == "You canceled it."
  tab.click("Proposals")
  expect tab.texts(css(".proposal h3")).has("Jo, Kofi and Lena")
}

test "the preview of someone's leaving shows their other ring too" {
  offers = [("Ana", "bike", 9), ("Ana", "lamp", 9), ("Ben", "tent", 5), ("Cy", "wok", 1)]
  var club = club_of(offers, "bike>tent tent>bike lamp>wok wok>lamp tent>wok wok>tent")
  for items in ["bike tent", "lamp wok"] {
    _ = club.start_ring(circle_of(club, items), helpers.today)
  }

  tab = open_club(club, "rings")
  tab.click(css(`[aria-label="Ana and Ben"] [aria-label="Ana withdraws"]`))
  tab.click("Ana is leaving the club, and any other rings")
  expect tab.texts(css(".preview li")).has("Cy’s wok: a new ring with Ben.")
}

test "whoever withdraws, and for whatever reason, what follows is just what was previewed" {
  // Three people share these things, so they're in several rings each.
  var club = random_club(u64(each(0..3)), 3, 9, 60)
  act(edit club, :start, 0, helpers.today)
  expect club.rings.size >= 2

  tab = open_club(club, "rings")
  tab.click(css(".active:first-of-type .trade:nth-child({each(1, 2)}) button"))
  tab.click(css("dialog label:nth-of-type({each(1, 2, 3)}) input"))
  previewed = tab.texts(css(".preview li"))
  tab.click("Record withdrawal")
  expect tab.texts(css(".replacements .outlook li")) == previewed
}

fn ana_declines(tab: BrowserTab) {
  tab.click("Ana withdraws")
  tab.click("Ana no longer wants Ben’s Tent")
  tab.click("Record withdrawal")
}

test "a thing that Ana has refused isn't proposed for her other thing, until Undo" {
  club = club_in_a_ring("Lamp>Tent")
  tab = open_club(club, "rings")
  tab.click("Ana withdraws")
  expect tab.texts(css(".preview li"))
    == ["Ana’s Bike", "Ben’s Tent", "Cy’s Guitar"].map(thing => "{thing}: back to waiting.")

  tab.click("Record withdrawal")
  tab.click("Proposals")
  expect tab.texts(css("h1")) == ["No ring closes yet"]
  expect accepted_for(tab, "Bike").is_empty() and accepted_for(tab, "Lamp").is_empty()
  expect accepted_for(tab, "Tent") == ["📦 Cy’s Guitar"]
  expect accepted_for(tab, "Guitar") == ["📦 Ana’s Bike", "📦 Ana’s Lamp"]

  tab.click("Undo")
  expect saved_in(tab) == club and tab.is_disabled("Undo")
}

test "Ana isn't asked about a thing that she has refused, and a new wish lifts only its own no" {
  club = club_in_a_ring()
  tab = open_club(club, "rings")
  ana_declines(tab)
  tab.click("Proposals")
  for _ in 0..2 {
    expect tab.texts(css(".question")) == ["Would Cy take Ben’s Tent for their Guitar?"]
    tab.reload()
  }

  open_thing(tab, "Lamp")
  pick_in(tab, "Would accept for it", "tent")
  tab.click("Save")
  expect accepted_for(tab, "Bike").is_empty()
  expect saved_in(tab).turned_down.keys() == [helpers.wish(club, "Bike>Tent")]
  tab.click("Proposals")
  expect tab.texts(css(".proposal .gives"))
    == ["gives Lamp to Cy", "gives Tent to Ana", "gives Guitar to Ben"]
}

test "a refusal leaves Ana's wishes for other things, and other people's for that one" {
  tab = open_club(club_in_a_ring("Guitar>Tent Bike>Guitar"), "rings")
  ana_declines(tab)
  expect accepted_for(tab, "Bike") == ["📦 Cy’s Guitar"]
  expect accepted_for(tab, "Guitar") == ["📦 Ana’s Bike", "📦 Ana’s Lamp", "📦 Ben’s Tent"]
}

test "a ring that shares only a request with the one that's called off is its replacement" {
  var club = helpers.club_with_a_request()
  _ = club.start_ring(circle_of(club, "Lamp Tipi"), helpers.today)
  outlook: List<Text> = [
    "Ana’s Lamp: back to waiting.",
    "Dev’s Tipi: back to waiting.",
    "Ana’s request for any Tent: a new ring with Ben and Cy.",
  ]

  tab = open_club(club, "rings")
  tab.click(each("Ana withdraws", "Dev withdraws"))
  expect tab.texts(css(".preview li")) == outlook
  tab.click("Record withdrawal")
  expect tab.texts(css(".outlook li")) == outlook and tab.is_visible("1 replacement ring found")
  expect tab.texts(css(".proposal .badge")) == ["Replacement"]
  tab.click("Start ring for Ana, Ben and Cy")
  expect tab.is_visible("A replacement has started")
}
