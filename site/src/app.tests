import test_tabs { css, open_blank_tab, open_tab }
import ./page_helpers { begin_thing, enter_member, enter_thing, open_thing, pick_in, tick }

with test_tabs

test "the example in README.md runs as it's shown" {
  tab = open_tab("/")
  tab.click("Start your own")
  expect tab.is_visible("Nobody is waiting for a swap")

  people = ["Ana", "Ben", "Cy"]
  for name in people {
    enter_member(tab, name, "Leeds")
    expect tab.is_visible("Added {name}.")
  }

  for (owner, thing) in [("Ana", "Bike"), ("Ben", "Tent"), ("Cy", "Guitar")] {
    enter_thing(tab, owner, thing)
    expect tab.is_visible("Added {thing}.")
  }

  for (thing, accepted) in [("Bike", "Tent"), ("Tent", "Guitar"), ("Guitar", "Bike")] {
    open_thing(tab, thing)
    pick_in(tab, "Would accept for it", accepted)
    tab.click("Save")
    expect tab.is_visible("Changed {thing}.")
  }

  tab.click("Proposals")
  expect tab.is_visible("Everyone who’s waiting can swap") and tab.is_visible("Ring of three")
  tab.click("Start ring for Ana, Ben and Cy")
  expect tab.is_visible("Started a ring for Ana, Ben and Cy.")

  tick(tab, people, "agreed")
  expect tab.is_visible("Everyone has agreed, so the ring is final.")
  tick(tab, people, "handed over")
  expect tab.is_visible("🎉 Everything has changed hands. The ring is complete.")
  expect tab.texts(css(".history li p")) == ["Ana got Tent, Ben got Guitar, Cy got Bike."]
}

test "a volunteer goes from an empty club to a completed ring" {
  tab = open_tab("/")
  tab.click("Start your own")
  tab.click("Things")
  tab.click("Add a member first")
  expect tab.texts(css("h1")) == ["0 members"]
  people = ["Ana Ruiz", "Ben Okafor", "Ana Silva"]
  for name in people { enter_member(tab, name, "Leeds") }

  enter_thing(tab, "Ana Ruiz", "Bike")
  begin_thing(tab, "Ben Okafor", "Tent")
  pick_in(tab, "Others would give for it", "bike")
  tab.click("Save")
  tab.click("Proposals")
  expect tab.texts(css("h1")) == ["No ring closes yet"]

  begin_thing(tab, "Ana Silva", "Guitar")
  pick_in(tab, "Would accept for it", "bike")
  pick_in(tab, "Others would give for it", "tent")
  tab.click("Save")
  tab.click("Proposals")
  tab.click("Start ring for Ana Ruiz, Ben and Ana Silva")

  tick(tab, people, "agreed")
  tick(tab, people, "handed over")
  tab.reload()
  expect tab.texts(css(".history li p"))
    == ["Ana Ruiz got Tent, Ben got Guitar, Ana Silva got Bike."]
}

test "every screen has something to say when the club is emptied in another tab" {
  screen = each(Screen.all)
  tab = open_tab("/#{screen.name}")
  before = tab.texts(css("h1"))
  open_tab("/").click("Start your own")
  expect tab.count(css("h1")) == 1 and tab.texts(css("h1")) != before
}

test "Back returns to the screen before, and an unknown address shows the proposals" {
  tab = open_tab("/#nowhere")
  tab.click("Map")
  expect tab.title() == "Map · Staff Swap Circle"
  tab.back()
  expect tab.title() == "Proposals · Staff Swap Circle"
}

test "every screen fits a phone" {
  screen = each(Screen.all)
  tab = open_blank_tab()
  tab.resize(360, 740)
  tab.visit("/#{screen.name}")
  expect not tab.overflows_horizontally(css("html"))
}

test "the top bar stays on one line in a narrow window" {
  tab = open_blank_tab()
  tab.resize(each(700, 710, 800, 1000, 1125), 800)
  tab.visit("/")
  expect tab.bounding_box(css(".brand")).height < 50.0
    and not tab.overflows_horizontally(css("html"))
  expect not tab.overflows_horizontally(css("nav"))
}

test "nothing that's done at random makes the page panic" {
  set_time_limit(5m)
  screen = each(Screen.all)
  open_tab("/#{screen.name}").run_random_steps(60)
}
