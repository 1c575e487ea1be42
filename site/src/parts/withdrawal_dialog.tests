import json
import test_tabs { BrowserTab, css, open_tab, role }
import ../rules/helpers { circle_of, club_of }
import ../rules/random_clubs { act, random_club }

with test_tabs

const after_lena: List<Text> = [
  "Jo’s Roller skates: a new ring with Kofi and Marco.",
  "Kofi’s Record player: a new ring with Jo and Marco.",
  "Lena’s Cookbooks: off offer.",
]

test "a withdrawal is previewed, and then brings up its replacement" {
  tab = open_tab("/#rings")
  tab.click("Lena Fischer withdraws")
  expect tab.texts(css(".preview li"))[2] == "Lena’s Cookbooks: back to waiting."
  tab.click("Lena is taking Cookbooks off offer")
  expect tab.texts(css(".preview li")) == after_lena

  tab.click("Record withdrawal")
  expect tab.is_visible("1 replacement ring found") and tab.is_focused(css(".replacements"))
  expect tab.texts(css(".outlook li")) == after_lena
  expect tab.texts(css(".history li p"))[0] == "Lena took their thing off offer."
  expect tab.is_visible("3 things have found a new home.")

  tab.click("Proposals")
  expect tab.texts(css(".proposal:has(.badge) h3")) == ["Jo, Kofi and Marco"]

  // Jo and Kofi had agreed to the old ring, which doesn't count for the new one.
  tab.click("Rings")
  tab.click("Start ring for Jo, Kofi and Marco")
  expect tab.texts(css(".active .caption"))[0] == "0 of 3 agreed"
  expect tab.is_visible("A replacement has started")
}

test "a trade that was turned down isn't proposed again" {
  tab = open_tab("/#rings")
  tab.click("Jo Campbell withdraws")
  tab.click("Record withdrawal")
  expect tab.is_visible("No replacement ring for now")
  expect tab.is_visible("The ring of Jo, Kofi and Lena is off. Jo turned the trade down.")
  tab.click("Close replacements")
  expect tab.count(css(".replacements")) == 0
  tab.click("Proposals")
  expect tab.texts(css("h1")) == ["9 of the 15 people waiting can swap"]
}

test "closing the dialog records nothing, and Undo brings a ring back with its agreements" {
  tab = open_tab("/#rings")
  tab.click("Lena Fischer withdraws")
  tab.press("escape")
  expect tab.is_disabled("Undo")

  tab.click("Lena Fischer withdraws")
  tab.click("Record withdrawal")
  tab.click("Undo")
  expect tab.texts(css(".active .caption"))[0] == "2 of 3 agreed"
  expect tab.count(css(".replacements")) == 0
}

test "nobody can withdraw while a thing is out of its owner's hands" {
  tab = open_tab("/#rings")
  expect not tab.is_visible("Omar Aziz withdraws")
  tab.click("Nia Williams handed over")
  tab.click("Omar Aziz withdraws")

  open_tab("/#rings").click("Nia Williams handed over")
  expect tab.is_disabled("Record withdrawal")
  expect tab.has_text(role(:dialog), "Handovers have begun")
}

test "a canceled ring goes back among the proposals" {
  tab = open_tab("/#rings")
  tab.click("Cancel ring for Jo, Kofi and Lena")
  expect tab.texts(css(".history li p"))[0] == "You canceled it."
  tab.click("Proposals")
  expect tab.texts(css(".proposal h3")).has("Jo, Kofi and Lena")
}

fn open_rings(club: Club) -> BrowserTab {
  tab = open_tab("/#rings")
  tab.store(:local, "swap-circle", json.encode(state.Saved { club }))
  tab
}

test "the preview of someone's leaving shows their other ring too" {
  offers = [("Ana", "bike", 9), ("Ana", "lamp", 9), ("Ben", "tent", 5), ("Cy", "wok", 1)]
  var club = club_of(offers, "bike>tent tent>bike lamp>wok wok>lamp tent>wok wok>tent")
  for items in ["bike tent", "lamp wok"] {
    _ = club.start_ring(circle_of(club, items), helpers.today)
  }

  tab = open_rings(club)
  tab.click(css(`[aria-label="Ana and Ben"] [aria-label="Ana withdraws"]`))
  tab.click("Ana is leaving the club, and any other rings")
  expect tab.texts(css(".preview li")).has("Cy’s wok: a new ring with Ben.")
}

test "whoever withdraws, and for whatever reason, what follows is just what was previewed" {
  // Three people share these things, so they're in several rings each.
  var club = random_club(u64(each(0..3)), 3, 9, 60)
  act(edit club, :start, 0, helpers.today)
  expect club.rings.size >= 2

  tab = open_rings(club)
  tab.click(css(".active:first-of-type .trade:nth-child({each(1, 2)}) button"))
  tab.click(css("dialog label:nth-of-type({each(1, 2, 3)}) input"))
  previewed = tab.texts(css(".preview li"))
  tab.click("Record withdrawal")
  expect tab.texts(css(".replacements .outlook li")) == previewed
}
