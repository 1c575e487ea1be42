import random
import test_tabs { BrowserTab, css, open_blank_tab, open_tab, wait }
import ../page_helpers {
  backup_of, open_club, restore_from, save_elsewhere, saved_in, saved_text, storage_key,
  stored_text,
}
import ../rules/helpers { club_in_a_ring, club_with_two_spellings }

with test_tabs

test "a backup carries the club to another browser" {
  office = open_tab("/#rings")
  office.click("Lena Fischer agreed")
  home = open_tab("/#rings", browser: "home")
  restore_from(home, backup_of(office))
  expect home.texts(css(".active .caption")) == ["0 of 3 handed over", "1 of 3 handed over"]
}

type Damage = cut_short | final_too_soon | no_wishes | everyone_left | two_anas

test "a file that breaks a rule is refused" {
  damage = each(Damage.all)
  tab = open_tab("/")
  backup = backup_of(tab)
  damaged = match damage {
    :cut_short => backup.first_bytes(200)
    :final_too_soon => backup.replace(`"agreeing"`, `"final"`)
    :no_wishes => backup.replace(`"wishes"`, `"whims"`)
    :everyone_left => backup.replace(`"has_left":false`, `"has_left":true`)
    :two_anas => backup.replace("Ben Okafor", "Ana Ruiz")
  }

  expect damaged != backup
  restore_from(tab, damaged)
  expect tab.is_visible("That file isn’t a backup, or it has been damaged.")
    and tab.is_disabled("Undo")
}

test "a club with no list of rings, or a wish for one's own thing, isn't restored or loaded" {
  club = club_in_a_ring()
  tab = open_club(club, "rings")
  backup = backup_of(tab)
  (some(rings), some(next)) =
    (backup.find_bytes(`"rings"`), backup.find_bytes(`"next_id"`)) else panic("a backup has these")
  no_rings = backup[..rings] + backup[next..]
  lamp_for_bike = backup.replace(`"wishes":[`, `"wishes":[{"gives":3,"gets":4},`)
  expect ["Bike", "Lamp"].map(name => Int(helpers.item_id(club, name))) == [3, 4]
  damaged = each(no_rings, lamp_for_bike)
  _ = json.parse(damaged)

  restore_from(tab, damaged)
  expect tab.is_visible("That file isn’t a backup, or it has been damaged.")
  expect saved_in(tab) == club

  save_elsewhere(tab, damaged)
  tab.reload()
  tab.click("Download it")
  expect tab.downloads().last()?.text() == damaged
}

test "work is only replaced after a yes, and Undo brings it back" {
  tab = open_tab("/")
  tab.click("Start ring for Hana and Ivan")
  tab.click("Start your own")
  tab.click("Cancel")
  expect tab.count(css(".proposal")) == 2

  tab.click("Start your own")
  tab.click("Replace")
  expect tab.texts(css("h1")) == ["Nobody is waiting for a swap"]
    and not tab.is_visible("Start your own")
  tab.click("Undo")
  expect tab.count(css(".proposal")) == 2
}

test "an empty club says how to begin, and a restore only asks once there's work to lose" {
  tab = open_tab("/")
  tab.click("Start your own")
  tab.click("Wanted")
  expect tab.is_visible("Add a thing first")
  tab.click("Map")
  expect tab.is_visible("The map fills in as you add things and wishes.")

  backup = saved_text(club_with_two_spellings())
  restore_from(tab, backup)
  expect tab.count(css("dialog")) == 0 and tab.is_visible("Restored a backup.")
  expect saved_in(tab) == club_with_two_spellings()
  restore_from(tab, backup)
  expect tab.is_visible("Restore this backup of 4 members?")
}

test "a saved club that can't be read can still be rescued" {
  tab = open_tab("/")
  save_elsewhere(tab, "not a club")
  tab.reload()
  tab.click("Download it")
  expect tab.downloads().map(file => file.text()) == ["not a club"]
}

test "a club that can't be read can still be rescued after a click on the example" {
  tab = open_tab("/")
  save_elsewhere(tab, "not a club")
  tab.click("Start ring for Hana and Ivan")
  tab.click("Download it")
  expect tab.downloads().map(file => file.text()) == ["not a club"]
}

test "whatever is saved in its place, an unreadable club is offered until it's deleted" {
  tab = open_tab("/")
  tab.click("Start ring for Hana and Ivan")
  backup = backup_of(tab)
  save_elsewhere(tab, "not a club")
  tab.reload()
  clicks = each(
    "Marco said no to Fishing rod,Undo",
    "Club,Start an empty club",
    "Club,Load the example,Marco said no to Fishing rod",
    "",
  )
  if clicks.is_empty() {
    restore_from(tab, backup)
  } else {
    for target in clicks.split(',') { tab.click(target) }
  }

  if each(false, true) { tab.reload() }
  for answer in ["Cancel", "Delete"] {
    tab.click("Download it")
    tab.click("Delete it")
    tab.click(answer)
  }

  expect tab.downloads().count(file => file.text() == "not a club") == 2
  expect not tab.is_visible("Download it")
  tab.reload()
  expect not tab.is_visible("Download it")
}

fn offered(tab: BrowserTab) -> Text? {
  if not tab.is_visible("Download it") { return none }
  wait(1s)  // A browser drops downloads that come too fast.
  count = tab.downloads().size
  tab.click("Download it")
  tab.downloads()[count].text()
}

fn delete_offered(tab: BrowserTab) {
  tab.click("Delete it")
  tab.click("Delete")
}

test "a later unreadable club takes the place of an earlier one, and Delete leaves none" {
  tab = open_tab("/#rings")
  for text in [`{first`, `{second`, `{third`] {
    save_elsewhere(tab, text)
    tab.reload()
    tab.click("Lena Fischer agreed")
    expect offered(tab) == text
    tab.reload()
    expect offered(tab) == text
  }

  delete_offered(tab)
  expect offered(tab) is none
  tab.reload()
  expect offered(tab) is none
}

type Event = damage | unheard_damage | change | reload | delete | damage_while_deleting

test "whatever happens, every tab offers the latest unreadable club until that one is deleted" {
  set_time_limit(2m)
  var rng = random.new(u64(each(0..8))), latest: Text? = none
  tabs = [open_tab("/#rings"), open_tab("/#rings")]
  for _ in 0..20 {
    (tab, event) = (tabs[rng.below(2)], Event.all[rng.below(Event.all.size)])
    damaged = "damaged {rng.below(3)}"
    match event {
      :damage | :unheard_damage => {
        save_elsewhere(tab, damaged, is_heard: event is :damage)
        if event is :unheard_damage { tab.click("Omar Aziz handed over") }
        latest = damaged
      }
      :change => tab.click("Omar Aziz handed over")
      :reload => tab.reload()
      :delete => if tab.is_visible("Delete it") {
        delete_offered(tab)
        latest = none
      }
      :damage_while_deleting => if tab.is_visible("Delete it") and latest != damaged {
        tab.click("Delete it")
        other = open_tab("/#rings")
        save_elsewhere(other, damaged)
        other.click("Omar Aziz handed over")
        other.close()
        tab.click("Delete")
        latest = damaged
      }
    }

    expect tabs.map(offered) == [latest, latest]
  }
}

test "the latest of the clubs that an earlier release set aside is offered" {
  tab = open_blank_tab()
  if each(true, false) { tab.store(:local, "{storage_key}.unread", "club 1") }
  last = each(2, 10)
  for number in 2..=last {
    tab.store(:local, "{storage_key}.unread.{number}", "club {number}")
  }

  tab.visit("/")
  expect offered(tab) == "club {last}"
  delete_offered(tab)
  expect tab.stored_keys(:local).is_empty()
}

test "the browser asks before a reload loses an agreement that couldn't be saved" {
  tab = open_tab("/#rings")
  tab.set_storage_full(true)
  tab.click("Lena Fischer agreed")
  tab.reload()
  expect tab.browser_messages() == ["Leave site?"]
}

test "whichever change can't be saved, the page warns and offers a backup until one is" {
  tab = open_tab("/")
  tab.click("Start ring for Hana and Ivan")
  tab.set_storage_full(true)
  clicks = each("Marco said no to Fishing rod", "Undo", "Start your own,Replace")
  for target in clicks.split(',') { tab.click(target) }

  tab.click("Download these changes")
  rescued = json.decode<Saved>(tab.downloads()[0].text())
  expect rescued != json.decode<Saved>(stored_text(tab) else "")

  is_still_full = each(true, false)
  tab.set_storage_full(is_still_full)
  if tab.is_enabled("Undo") { tab.click("Undo") }
  tab.click("Start ring for Ana, Ben and Chloe")
  expect tab.is_visible("Download these changes") == is_still_full
  tab.reload()
  expect tab.browser_messages().has("Leave site?") == is_still_full
}
