import test_tabs { BoundingBox, css, open_tab, role }
import ../page_helpers { open_club }
import ../rules/club { Wish }
import ../rules/helpers { add_noted, club_of, club_with_a_request, item_id, member_id, set_kind }
import ../rules/random_clubs { random_club }

with test_tabs

test "the map has a node for each thing on offer, and an arrow for each of their wishes" {
  tab = open_tab("/#map")
  expect tab.texts(css("h1")) == ["26 wishes on the map"]
  expect tab.count(css(".node")) == 19 and tab.count(css(".wish")) == 26
  expect tab.count(css(".wish[data-standing=proposed]")) == 9
  expect tab.count(css(".wish[data-standing=in_ring]")) == 6
}

test "an arrow leaves the thing that's offered, and points at the one that's wanted" {
  tab = open_tab("/#map")
  tab.type("Thing to look at", "Priya’s Power drill")
  wanted = tab.bounding_box(css(`[aria-label="Nia’s Yoga mat"] circle`))
  offered = tab.bounding_box(css(`[aria-label="Omar’s Chess set"] circle`))
  heads = tab.bounding_boxes(css(".wish.lit .head"))
  expect heads.count(head => are_near(head, wanted)) == 1
  expect heads.count(head => are_near(head, offered)) == 0
}

fn are_near(head: BoundingBox, node: BoundingBox) -> Bool {
  dx = head.x + head.width / 2.0 - node.x - node.width / 2.0
  dy = head.y + head.height / 2.0 - node.y - node.height / 2.0
  (dx * dx + dy * dy).sqrt() < node.width * 0.8
}

test "a chosen thing lists its wishes and its rings, and another ring can be started instead" {
  tab = open_tab("/#map")
  tab.click(role(:button, "Ana’s Road bike"))
  expect tab.count(css(".wish.lit")) == 4
  expect tab.texts(css(`[aria-label="Would accept"] li`)) == ["Any Tent", "📷 Elin’s Film camera"]
  expect tab.texts(css(`[aria-label="Others would give"] li`)) == ["🎸 Chloe’s Acoustic guitar"]
  expect tab.texts(css(".possible li p")) == [
    "Road bike → Film camera → Acoustic guitar",
    "It would displace 2 proposals.",
    "Road bike → Two-person tent → Acoustic guitar",
    "Ana asked for any Tent, and hasn’t picked out Ben’s Two-person tent. Its note says “Used for three weekends”",
    "This one is proposed.",
  ]

  tab.click("Start ring for Ana, Elin and Chloe")
  tab.click("Proposals")
  expect tab.texts(css(".proposal h3")) == ["Farah, Ivan and Hana"]
}

test "a chosen thing lists eight rings at most, and says so only if there are more" {
  mugs = each(8, 9)
  var club = club_of([("Ana", "Bike", 1)], "")
  bike = item_id(club, "Bike")
  for n in 0..mugs {
    _ = club.add_member("Member {n}", club.office_named("Leeds"))
    mug = add_noted(edit club, "Member {n}", "Mug", "")
    for (gives, gets) in [(bike, mug), (mug, bike)] { club.add_wish(Wish { gives, gets }) }
  }

  tab = open_club(club, "map")
  tab.type("Thing to look at", "Ana’s Bike")
  expect tab.count(css(".possible li")) == 8
  below: List<Text> = if mugs == 9 { ["These are the 8 shortest."] } else { [] }
  expect tab.texts(css(".possible > p")) == below
}

test "the map counts each trade that a request covers once, and says what a ring would displace" {
  tab = open_club(club_with_a_request("Lamp>Tipi"), "map")
  expect tab.texts(css("h1")) == ["7 wishes on the map"] and tab.count(css(".wish")) == 7
  tab.type("Thing to look at", "Ben’s Dome")
  expect tab.texts(css(`[aria-label="Others would give"] li`)) == ["📦 Ana’s Bike", "📦 Ana’s Lamp"]

  tab.type("Thing to look at", "Ana’s Bike")
  expect tab.texts(css(`[aria-label="Would accept"] li`)) == ["Any Tent"]
  expect tab.texts(css(".possible li p")) == [
    "Bike → Dome → Guitar",
    "Ana asked for any Tent, and hasn’t picked out Ben’s Dome.",
    "It would displace 1 proposal.",
  ]
}

test "where requests cover thousands of trades, all are counted, and a chosen thing's are drawn" {
  var club = random_club(1, 46, 46, 0)
  for n in 0..46 {
    set_kind(edit club, "Item {n}", "Tent")
    club.add_request(member_id(club, "Member {n}"), "Tent", Set.of([item_id(club, "Item {n}")]))
  }

  tab = open_club(club, "map")
  expect tab.texts(css("h1")) == ["2,070 wishes on the map"]
    and tab.has_text(css("main"), "too many")
  expect tab.count(css(".wish")) == tab.count(css(".wish[data-standing=proposed]"))
  tab.type("Thing to look at", "Member 7’s Item 7")
  expect tab.count(css(".wish.lit")) == 90
}
