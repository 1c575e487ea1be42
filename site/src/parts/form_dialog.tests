import test_tabs { BrowserTab, css, open_tab, role }

with test_tabs

test "a half-entered thing isn't lost to Back" {
  tab = open_tab("/")
  tab.click("Things")
  tab.click("Add a thing")
  tab.type("What is it?", "Snare drum")
  tab.back()
  tab.click("Keep editing")
  expect tab.value("What is it?") == "Snare drum"
}

const forms = [
  "Things,Add a thing", "Things,Road bike", "People,Add a member",
  "People,Actions for Ana Ruiz,Edit", "People,Rename Leeds",
]

const name_field = "dialog input[required][autocomplete=off]:not(#office)"

fn open_form(clicks: Str) -> BrowserTab {
  tab = open_tab("/#rings")
  for target in clicks.split(',') { tab.click(target) }
  tab
}

test "every form asks before Escape or Back loses its typing, and does as it's told" {
  tab = open_form(forms[each(0..forms.size)])
  (goes_back, address) = (each(false, true), tab.address())
  tab.type(css(name_field), "Zed")

  for answer in ["Keep editing", "Keep editing", "Discard"] {
    expect tab.value(css(name_field)) == "Zed" and tab.address() == address
    if goes_back { tab.back() } else { tab.press("escape") }
    tab.click(answer)
  }

  expect tab.count(role(:dialog)) == 0 and tab.is_disabled("Undo")
  expect tab.is_visible("2 rings under way") == goes_back
}

test "every form has the browser ask before a reload, if something has been typed" {
  tab = open_form(forms[each(0..forms.size)])
  has_typed = each(false, true)
  if has_typed { tab.type(css(name_field), "Zed") }
  tab.reload()
  expect tab.browser_messages().has("Leave site?") == has_typed
}

test "Back leaves a form that's untouched or saved at once" {
  tab = open_form("Things,Road bike")
  if each(false, true) {
    tab.type(css(name_field), "Zed")
    tab.click("Save")
  }

  tab.back()
  expect tab.is_visible("2 rings under way") and tab.count(role(:dialog)) == 0
}
