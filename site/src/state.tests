import test_tabs { BrowserTab, css, open_tab }
import ./page_helpers { restore_from, save_elsewhere, saved_in, saved_text, stored_text }
import ./rules/helpers { circle_of, club_of }
import ./rules/random_clubs { club_with_a_past }

with test_tabs

fn other_club() -> Text { saved_text(club_of([("Uma", "wok", 3)], "")) }

test "a tab that still shows the example asks before it empties a club that it hasn't heard of" {
  tab = open_tab("/")
  theirs = other_club()
  save_elsewhere(tab, theirs, is_heard: false)
  tab.click("Start your own")
  expect tab.is_visible("Start an empty club?") and stored_text(tab) == theirs
}

type Step = nothing | tick | start_empty | load_example | restore

test "whatever a tab does and then undoes, a club that it hadn't heard of is left as it was" {
  (step, has_history) = (each(Step.all), each(false, true))
  tab = open_tab("/#rings")
  if has_history { tab.click("Lena Fischer agreed") }
  theirs = other_club()
  save_elsewhere(tab, theirs, is_heard: false)

  if step is not :nothing | :tick { tab.click("Club") }
  match step {
    :nothing => {}
    :tick => tab.click("Omar Aziz handed over")
    :start_empty => tab.click("Start an empty club")
    :load_example => tab.click("Load the example")
    :restore => {
      tab.add_file("backup.json", "application/json", saved_text(Club()).bytes)
      tab.type(css("input[type=file]"), "backup.json")
    }
  }

  expect stored_text(tab) == theirs
  if tab.is_visible("Replace") { tab.click("Replace") }
  while tab.is_enabled("Undo") { tab.click("Undo") }
  expect stored_text(tab) == theirs
}

test "Undo brings back what was replaced, even if it was saved while the question was open" {
  tab = open_tab("/#rings")
  tab.click("Lena Fischer agreed")
  tab.click("Start your own")
  theirs = other_club()
  save_elsewhere(tab, theirs, is_heard: false)
  tab.click("Replace")
  tab.click("Undo")
  expect stored_text(tab) == theirs and tab.is_disabled("Undo")
}

// Each is a dialog that's waiting to be accepted, and a change that's saved meanwhile.
table Pending    | screen: Str | clicks: Str                                | was: Str                            | now: Str {
  thing_renamed  | "things"    | "Film camera"                              | "Film camera"                       | "Tripod"
  thing_noted    | "things"    | "Film camera"                              | "two lenses"                        | "no lens"
  member_renamed | "people"    | "Actions for Ana Ruiz,Edit"                | "Ana Ruiz"                          | "Uma Shah"
  member_moved   | "people"    | "Actions for Ana Ruiz,Edit"                | "Leeds"                             | "York"
  office_renamed | "people"    | "Rename Leeds"                             | "Leeds"                             | "York"
  leaver_renamed | "people"    | "Actions for Lena Fischer,Leaves the club" | "Lena Fischer"                      | "Uma Shah"
  ring_agreed    | "things"    | "Actions for Cookbooks of Lena Fischer,Take off offer" | `"agreeing","agreed":[` | `"final","agreed":[26,`
}

fn open_dialog(pending: Pending) -> BrowserTab {
  tab = open_tab("/#rings")
  tab.click("Omar Aziz handed over")
  tab.visit("/#{pending.screen}")
  for target in pending.clicks.split(',') { tab.click(target) }
  tab
}

fn stored_with(tab: BrowserTab, was: Str, now: Str) -> Text {
  text = stored_text(tab) else panic("nothing has been saved")
  expect text.contains(was)
  text.replace(was, now)
}

test "a dialog saves nothing, and says why, if another tab has changed what it's about" {
  pending = each(Pending.all)
  tab = open_dialog(pending)
  theirs = stored_with(tab, pending.was, pending.now)
  save_elsewhere(tab, theirs, is_heard: each(true, false))
  tab.click(if tab.is_visible("Save") { "Save" } else { "Call off" })
  expect stored_text(tab) == theirs
  expect tab.has_text(css("body"), "Another tab has changed that")
}

test "a form is still saved if another tab has changed something else" {
  tab = open_dialog(each(Pending.thing_renamed, Pending.member_renamed, Pending.office_renamed))
  tab.type(css("dialog input[required][autocomplete=off]:not(#office)"), "Zed")
  save_elsewhere(tab, stored_with(tab, "Tom Becker", "Tom Baker"), is_heard: each(true, false))
  tab.click("Save")
  text = stored_text(tab) else ""
  expect text.contains("Zed") and text.contains("Tom Baker")
}

test "a club that lacks any of its lists isn't read, even if that list would be empty" {
  whole = Saved { club: each(Club(), club_with_a_past(1)) }
  list = each(
    "offices",
    "members",
    "items",
    "wishes",
    "turned_down",
    "rings",
    "requests",
    "met_requests",
  )
  var tree = json.decode<json.Tree>(json.encode(whole))
  expect read_saved(tree.json()) == whole

  expect tree.remove_at(["club", list]) is not none
  if each(false, true) { expect tree.put_at(["club", list], :null) }
  expect read_saved(tree.json()) is none
}

// An earlier release saved this after Ana declined the Tent, when that was a no for her Bike alone.
const earlier_save = [
  `{"club":{"offices":[[1,"Leeds"]],`,
  `"members":[[2,{"name":"Ana","office":1,"has_left":false}],[5,{"name":"Ben","office":1,"has_left":false}],`,
  `[7,{"name":"Cy","office":1,"has_left":false}]],`,
  `"items":[[3,{"owner":2,"listing":{"name":"Bike","picture":"📦","offered_on":"2026-12-30",`,
  `"note":"","is_bulky":false},"is_withdrawn":false}],`,
  `[4,{"owner":2,"listing":{"name":"Lamp","picture":"📦","offered_on":"2026-12-30",`,
  `"note":"","is_bulky":false},"is_withdrawn":false}],`,
  `[6,{"owner":5,"listing":{"name":"Tent","picture":"📦","offered_on":"2027-01-03",`,
  `"note":"","is_bulky":false},"is_withdrawn":false}],`,
  `[8,{"owner":7,"listing":{"name":"Guitar","picture":"📦","offered_on":"2027-01-07",`,
  `"note":"","is_bulky":false},"is_withdrawn":false}]],`,
  `"wishes":[{"gives":8,"gets":4},{"gives":4,"gets":6},{"gives":6,"gets":8},{"gives":8,"gets":3}],`,
  `"turned_down":[{"gives":3,"gets":6}],`,
  `"rings":[[9,{"circle":{"trades":[{"member":2,"gives":3,"gets":6},{"member":5,"gives":6,"gets":8},`,
  `{"member":7,"gives":8,"gets":3}]},`,
  `"started_on":"2027-01-08","stage":{"called_off":["2027-01-08",{"declined":2}]},`,
  `"agreed":[],"handed_over":[]}]],"next_id":10},"is_example":false}`,
]

test "a club that an earlier release saved is read just as it was" {
  earlier = read_saved(earlier_save.join("")) else panic("this club is sound")
  no_requests = `"requests":[],"met_requests":[],"next_id"`
  expect json.encode(earlier) == earlier_save.join("").replace(`"next_id"`, no_requests)
  expect earlier.club.can_start(circle_of(earlier.club, "Lamp Tent Guitar"))
}

test "a backup from before there were requests opens with none, and with all else as it was" {
  tab = open_tab("/")
  restore_from(tab, earlier_save.join(""))
  restored = saved_in(tab)
  expect restored.kinds().is_empty() and restored.requests.is_empty()
  expect restored.turned_down.keys() == [helpers.wish(restored, "Bike>Tent")]
  expect tab.texts(css(".proposal .gives .item-name")) == ["Lamp", "Tent", "Guitar"]
  tab.click("Rings")
  expect tab.texts(css(".history li p")) == ["Ana turned the trade down."]
  tab.click("Wanted")
  expect tab.texts(css("h1")) == ["0 open requests"] and tab.count(css(".wanted li")) == 0
}
