import test_tabs { open_tab }

with test_tabs

test "a half-entered thing isn't lost to Back" {
  tab = open_tab("/")
  tab.click("Things")
  tab.click("Add a thing")
  tab.type("What is it?", "Snare drum")
  tab.back()
  tab.click("Keep editing")
  expect tab.value("What is it?") == "Snare drum"
}
