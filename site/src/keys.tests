import test_tabs { css, open_tab }

with test_tabs

test "the keys play and step, and stop at the first moment" {
  tab = open_tab("/")
  tab.press("k")
  expect tab.is_visible("Pause")
  for pressed in ["j", "j", "l"] { tab.press(pressed) }
  expect tab.texts(css(".caption")) == ["Wave 1 · 2 new copies starting."]
  tab.press_in("Number of copies", "k")
  expect tab.is_visible("Play")
}

test "the keys undo and redo" {
  tab = open_tab("/")
  tab.click("Allow 1 missing")
  tab.press("ctrl+z")
  tab.press("ctrl+z")
  expect tab.value("Missing") == "0"
  tab.press("ctrl+shift+z")
  expect tab.value("Missing") == "1"
}
