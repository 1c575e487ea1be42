import test_tabs { css, open_tab, wait }
import ../page_helpers { open_club, save_elsewhere, saved_text }
import ../rules/helpers { club_of }
import ../rules/random_clubs { random_club }

with test_tabs

test "the example's proposals are listed with the longest wait first" {
  tab = open_tab("/")
  expect tab.texts(css("h1")) == ["9 of the 12 people waiting can swap"]
  expect tab.texts(css(".proposal h3"))
    == ["Ana, Ben and Chloe", "Dev, Elin, Farah and Gus", "Hana and Ivan"]
  expect tab.texts(css(".proposal .caption")) == ["Ring of three", "Ring of four", "Direct swap"]
  expect tab.texts(css(".reason"))
    == ["Ana has waited 64 days.", "Dev has waited 52 days.", "Hana has waited 15 days."]
}

test "a proposal says who gives what to whom, and where it has to go" {
  tab = open_tab("/")
  card = `[aria-label="Dev, Elin, Farah and Gus"]`
  expect tab.texts(css("{card} .gives")) == [
    "gives Espresso machine to Gus in Glasgow",
    "gives Film camera to Dev in Bristol",
    "gives Sewing machine to Elin in Glasgow",
    "gives Telescope to Farah in Bristol",
  ]
  expect tab.texts(css(`[aria-label="Ana, Ben and Chloe"] .gets`)) == [
    "gets Two-person tent from Ben",
    "gets Acoustic guitar from Chloe",
    "gets Road bike from Ana",
  ]
}

test "the drawing sends each item from its owner to the person who wants it" {
  tab = open_tab("/")
  card = `[aria-label="Dev, Elin, Farah and Gus"]`
  for (part, text, place) in [
    (".person", "Dev", "0.0 -104.0"),
    (".parcel", "☕", "73.5 -73.5"),
    (".person", "Gus", "104.0 0.0"),
    (".parcel", "🔭", "73.5 73.5"),
    (".person", "Farah", "0.0 104.0"),
  ] {
    expect tab.attribute(css("{card} {part}", text: text), "transform") == "translate({place})"
  }

  // Dev's arrow ends just above Gus, pointing down at him.
  arrowhead = css("{card} .delivery:first-of-type .arrowhead")
  expect tab.attribute(arrowhead, "transform") == "translate(97.2 -37.1) rotate(69.1)"
}

test "the queue gives each wait, and marks those who have no ring" {
  tab = open_tab("/")
  expect tab.texts(css(".queue .name"))[..4] == ["Ana Ruiz", "Dev Patel", "Ben Okafor", "Rosa Lind"]
  expect tab.texts(css(".queue .wait"))[..4] == ["64 days", "52 days", "41 days", "33 days"]
  expect tab.texts(css(".queue li:has(.warning) .name"))
    == ["Rosa Lind", "Marco Rossi", "Tom Becker"]
}

test "a started ring leaves the proposals, for good, and waits grow overnight" {
  tab = open_tab("/")
  tab.click("Start ring for Ana, Ben and Chloe")
  tab.reload()
  expect tab.texts(css("h1")) == ["6 of the 9 people waiting can swap"]
  wait(24h)
  expect tab.texts(css(".reason")) == ["Dev has waited 53 days.", "Hana has waited 16 days."]
}

test "a yes to the suggested question closes its ring" {
  tab = open_tab("/")
  expect tab.texts(css(".questions p")) == [
    "Would Marco take Rosa’s Fishing rod for their Studio headphones?",
    "That would make a ring of three for Rosa, Tom and Marco.",
  ]
  tab.click("Marco said yes to Fishing rod")
  expect tab.texts(css("h1")) == ["Everyone who’s waiting can swap"]
  expect tab.texts(css(".proposal h3"))[2] == "Rosa, Tom and Marco"
  expect tab.count(css(".questions")) == 0
}

test "only the first three questions are asked, and a yes brings up the fourth" {
  offers = [
    ("Ana", "Axe", 80), ("Ben", "Bike", 70), ("Cy", "Cup", 60), ("Dev", "Drum", 50),
    ("Eve", "Easel", 40), ("Flo", "Fan", 30), ("Gus", "Gong", 20), ("Hal", "Hat", 10),
  ]
  questions: List<Text> = [
    "Would Ben take Ana’s Axe for their Bike?",
    "Would Dev take Cy’s Cup for their Drum?",
    "Would Flo take Eve’s Easel for their Fan?",
    "Would Hal take Gus’s Gong for their Hat?",
  ]

  tab = open_club(club_of(offers, "Axe>Bike Cup>Drum Easel>Fan Gong>Hat"), "proposals")
  expect tab.texts(css(".question")) == questions[..3]
  tab.click("Ben said yes to Axe")
  expect tab.texts(css(".proposal h3")) == ["Ana and Ben"]
  expect tab.texts(css(".question")) == questions[1..]
}

test "a no is remembered, and brings the next question" {
  tab = open_tab("/")
  tab.click("Marco said no to Fishing rod")
  tab.reload()
  expect tab.texts(css(".question")) == ["Would Tom take Rosa’s Fishing rod for their Stage piano?"]
}

test "the page says when a fairer set of rings may exist, and only then" {
  tab = open_tab("/")
  expect not tab.has_text(css(".cards"), "a fairer set may exist")

  tangled = random_club(1, 13, 13, 600)
  save_elsewhere(tab, saved_text(tangled))
  expect tab.has_text(css(".cards"), "a fairer set may exist")
}
