// What an undo or a redo does to a machine's form that's open.
import test_tabs { css, open_tab }

import ./tab_helpers { shown_today }

with test_tabs

const numbered =
  "/?copies=6&old=1024&new=1024&machines=a-8-0-2-0_b-8-0-2-0-1_b-16-0-2-0-2&extra=1&missing=0"

test "after undoing an added machine, the next key doesn't change another machine" {
  tab = open_tab(numbered)
  tab.click("Add a machine to zone A")
  tab.click("Edit B1")
  tab.click("Copies today")
  tab.press("ctrl+z")
  tab.press("up")
  expect tab.count(css(".machine-form")) == 0
  expect shown_today(tab, "B1") == "1" and shown_today(tab, "B2") == "2"
}

test "undoing and redoing a machine's own value leaves its form open" {
  tab = open_tab(numbered)
  tab.click("Edit B1")
  tab.press_in("Copies today", "up")
  for (key, shown) in [("ctrl+z", "1"), ("ctrl+shift+z", "2")] {
    tab.press(key)
    expect tab.is_visible("Machine B1") and tab.value("Copies today") == shown
  }
}

// This stalls, and has the zones of "A small zone that holds back the rest". Each machine has a
// number of its own, by which a test knows it whatever it's called.
const tagged =
  "/?copies=6&old=1024&new=1024&machines=a-1-0-1-0-1_b-2-0-1-0-2_c-3-0-1-0-3&extra=1&missing=0"

// Each way to change the settings, as the things to click, and whether it keeps the same machines.
const ways_to_change: List<(List<Text>, Bool)> = [
  (["Add a machine to zone A"], false),
  (["Add a machine to zone C"], false),
  (["Add a zone"], false),
  (["Edit A1", "Remove"], false),
  (["Edit B1", "Remove"], false),
  (["Add 1 machine like C1 to zone A"], false),
  (["Examples", "Room to spare"], false),
  (["Examples", "A small zone that holds back the rest"], false),
  (["Edit B1", "Raise: Cores"], true),
  (["Edit C1", "Make all like this"], true),
  (["Grow small machines to 2 GiB"], true),
  (["Raise: Extra"], true),
]

test "after any undo or redo, an open form is still its own machine's, or has closed" {
  set_time_limit(120s)
  ((clicks, keeps_machines), is_redo) = (each(ways_to_change), each(false, true))
  tab = open_tab(tagged)
  for target in clicks { tab.click(target) }
  tab.press("escape")
  if is_redo { tab.click("Undo") }

  for name in tab.texts(css(".chips button b")) {
    tab.click("Edit {name}")
    tag = tab.value("Copies today")
    tab.press_in("Copies today", if is_redo { "ctrl+shift+z" } else { "ctrl+z" })
    if keeps_machines or tab.count(css(".machine-form")) > 0 {
      expect tab.is_visible("Machine {name}") and tab.value("Copies today") == tag
      tab.press("escape")
    }

    // The keys are still heard when the form has closed.
    tab.press(if is_redo { "ctrl+z" } else { "ctrl+shift+z" })
    expect tab.is_disabled(if is_redo { "Undo" } else { "Redo" })
  }
}
