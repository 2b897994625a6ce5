import test_tabs { css, open_tab }

import ./tab_helpers { enter }

with test_tabs

test "the keys play and step, and stop at the first moment" {
  tab = open_tab("/")
  tab.press("k")
  expect tab.is_visible("Pause")
  for pressed in ["j", "j", "l"] { tab.press(pressed) }
  expect tab.texts(css(".caption")) == ["Wave 1 · 2 new copies starting."]
  tab.press_in("Number of copies", "k")
  expect tab.is_visible("Play")
}

test "the keys undo and redo" {
  tab = open_tab("/")
  tab.click("Allow 1 missing")
  tab.press("ctrl+z")
  tab.press("ctrl+z")
  expect tab.value("Missing") == "0"
  tab.press("ctrl+shift+z")
  expect tab.value("Missing") == "1"
}

test "in a field, Ctrl+Z takes back the last change, and not an earlier entry elsewhere" {
  tab = open_tab("/")
  enter(tab, "Number of copies", "9")
  tab.press_in("Missing", "up")
  tab.press("ctrl+z")
  expect (tab.value("Number of copies"), tab.value("Missing")) == ("9", "0")
}
