import test_tabs { css, open_tab }
import ../page_helpers { restore_from, saved_in }
import ../rules/helpers { circle_of }
import ../rules/random_clubs { club_with_a_past }

with test_tabs

test "a club that lacks any of its lists isn't read, even if that list would be empty" {
  whole = Saved { club: each(Club(), club_with_a_past(1)) }
  list = each(
    "offices",
    "members",
    "items",
    "wishes",
    "turned_down",
    "rings",
    "requests",
    "met_requests",
  )
  var tree = json.decode<json.Tree>(json.encode(whole))
  expect read_saved(tree.json()) == whole

  expect tree.remove_at(["club", list]) is not none
  if each(false, true) { expect tree.put_at(["club", list], :null) }
  expect read_saved(tree.json()) is none
}

// An earlier release saved this after Ana declined the Tent, when that was a no for her Bike alone.
const earlier_save = [
  `{"club":{"offices":[[1,"Leeds"]],`,
  `"members":[[2,{"name":"Ana","office":1,"has_left":false}],[5,{"name":"Ben","office":1,"has_left":false}],`,
  `[7,{"name":"Cy","office":1,"has_left":false}]],`,
  `"items":[[3,{"owner":2,"listing":{"name":"Bike","picture":"📦","offered_on":"2026-12-30",`,
  `"note":"","is_bulky":false},"is_withdrawn":false}],`,
  `[4,{"owner":2,"listing":{"name":"Lamp","picture":"📦","offered_on":"2026-12-30",`,
  `"note":"","is_bulky":false},"is_withdrawn":false}],`,
  `[6,{"owner":5,"listing":{"name":"Tent","picture":"📦","offered_on":"2027-01-03",`,
  `"note":"","is_bulky":false},"is_withdrawn":false}],`,
  `[8,{"owner":7,"listing":{"name":"Guitar","picture":"📦","offered_on":"2027-01-07",`,
  `"note":"","is_bulky":false},"is_withdrawn":false}]],`,
  `"wishes":[{"gives":8,"gets":4},{"gives":4,"gets":6},{"gives":6,"gets":8},{"gives":8,"gets":3}],`,
  `"turned_down":[{"gives":3,"gets":6}],`,
  `"rings":[[9,{"circle":{"trades":[{"member":2,"gives":3,"gets":6},{"member":5,"gives":6,"gets":8},`,
  `{"member":7,"gives":8,"gets":3}]},`,
  `"started_on":"2027-01-08","stage":{"called_off":["2027-01-08",{"declined":2}]},`,
  `"agreed":[],"handed_over":[]}]],"next_id":10},"is_example":false}`,
]

test "a club that an earlier release saved is read just as it was" {
  earlier = read_saved(earlier_save.join("")) else panic("this club is sound")
  no_requests = `"requests":[],"met_requests":[],"next_id"`
  expect json.encode(earlier) == earlier_save.join("").replace(`"next_id"`, no_requests)
  expect earlier.club.can_start(circle_of(earlier.club, "Lamp Tent Guitar"))
}

test "a backup from before there were requests opens with none, and with all else as it was" {
  tab = open_tab("/")
  restore_from(tab, earlier_save.join(""))
  restored = saved_in(tab)
  expect restored.kinds().is_empty() and restored.requests.is_empty()
  expect restored.turned_down.keys() == [helpers.wish(restored, "Bike>Tent")]
  expect tab.texts(css(".proposal .gives .item-name")) == ["Lamp", "Tent", "Guitar"]
  tab.click("Rings")
  expect tab.texts(css(".history li p")) == ["Ana turned the trade down."]
  tab.click("Wanted")
  expect tab.texts(css("h1")) == ["0 open requests"] and tab.count(css(".wanted li")) == 0
}
