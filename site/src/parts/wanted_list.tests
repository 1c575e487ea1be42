import test_tabs { css }
import ../page_helpers { open_club }
import ../rules/helpers { add_request, circle_of, club_with_a_request, member_id, set_kind, today }

with test_tabs

test "kinds with nothing free come first, each group is alphabetical, and leavers are left out" {
  var club = club_with_a_request()
  for (thing, kind) in [("Bike", "bike"), ("Guitar", "Guitar")] { set_kind(edit club, thing, kind) }
  for kind in ["Zither", "Tent", "éclair tin", "bike"] {
    add_request(edit club, "Ben", kind, "Dome")
  }

  for kind in ["Drum", "Tent"] { add_request(edit club, "Cy", kind, "Guitar") }
  add_request(edit club, "Dev", "Guitar", "Tipi")
  club.leave(member_id(club, "Cy"), today)
  _ = club.start_ring(circle_of(club, "Lamp Tipi"), today)

  tab = open_club(club, "wanted")
  expect tab.texts(css("h1")) == ["6 open requests"]
  expect tab.texts(css(".wanted li :is(strong, small, .badge)")).chunks(3).map(it => it.join("|"))
    == [
      "éclair tin|Ben|none free",
      "Guitar|Dev|none free",
      "Zither|Ben|none free",
      "bike|Ben|1 free",
      "Tent|Ana and Ben|1 free",
    ]

  tab.click("Copy the list")
  expect tab.copied() == """
    Wanted in the swap club:

    • éclair tin (Ben, none free)
    • Guitar (Dev, none free)
    • Zither (Ben, none free)
    • bike (Ben, 1 free)
    • Tent (Ana and Ben, 1 free)
    """
}
