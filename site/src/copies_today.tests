// Where today's copies start, once machines are given numbers on the page.
import test_tabs { BrowserTab, css, open_tab }

import ./tab_helpers {
  enter, lopsided_with_cpu, part_of, reload_once_saved, shown_today, too_many_given,
}

with test_tabs

// The new copies are three times as large. `sixth` is the end of A1's part of the link.
fn growing(sixth: Str = "") -> Text {
  "/?copies=6&old=1024&new=3072&machines=a-12-0-4-0{sixth}_b-8-0-2-0&extra=1&missing=0"
}

// How many copies in one state are drawn on each machine, at one moment of the update.
fn drawn(tab: BrowserTab, moment: Str, state: Str) -> List<Int> {
  tab.type("Moment of the update", moment)
  names = tab.texts(css(".machine .name b"))
  names.map(name => tab.count(part_of(name, ".block.is-{state}")))
}

fn starts(tab: BrowserTab) -> List<Int> { drawn(tab, "0", "old_serving") }

fn expect_lopsided_stall(tab: BrowserTab) {
  expect tab.is_visible("The update stalls in wave 6") and tab.count(css(".caution")) == 0
  expect tab.texts(css(".blockers b")) == ["Memory and machine sizes", "Missing copies"]
  expect tab.texts(css(".fixes button")) == [
    "Allow 1 missing", "Add 1 machine like A1 to zone B", "Grow small machines to 9 GiB",
    "Cut memory to 2.75 GiB", "Run 5 copies",
  ]
  expect starts(tab) == [6, 0]
}

test "saying where today's copies are can stall an update, until that's undone or emptied" {
  tab = open_tab(growing())
  expect shown_today(tab, "A1") == "Any" and shown_today(tab, "B1") == "Any"
  expect starts(tab) == [3, 3] and tab.is_visible("The update finishes in 7 waves")
  tab.click("Edit A1")
  enter(tab, "Copies today", "6")
  tab.press("escape")
  expect_lopsided_stall(tab)

  if each(false, true) {
    tab.click("Undo")
  } else {
    tab.click("Edit A1")
    enter(tab, "Copies today", "")
    tab.press("escape")
  }

  expect tab.is_visible("The update finishes in 7 waves") and tab.count(css(".toast")) == 0
  expect shown_today(tab, "A1") == "Any" and starts(tab) == [3, 3]
}

test "copies today takes only a whole number from 0 to 100" {
  (sixth, shown) = each(("", ""), ("-100", "100"))
  tab = open_tab(growing(sixth: sixth))
  tab.click("Edit A1")
  for text in ["", "1", each("-1", "1.5", "lots", "101")] { tab.type("Copies today", text) }
  tab.press("enter")
  expect tab.has_text(
    css(".toast"),
    "Copies today: enter a whole number from 0 to 100, or leave it empty.",
  )
  expect tab.value("Copies today") == shown and tab.is_disabled("Undo")
}

test "copies today steps from empty to 0, and back" {
  tab = open_tab(growing())
  tab.click("Edit A1")
  expect tab.is_disabled("Lower: Copies today")
  for (key, shown) in [("down", ""), ("up", "0"), ("up", "1"), ("down", "0"), ("down", "")] {
    tab.press_in("Copies today", key)
    expect tab.value("Copies today") == shown
  }

  tab.click("Raise: Copies today")
  expect tab.value("Copies today") == "0"
  tab.click("Lower: Copies today")
  expect tab.value("Copies today") == ""
}

test "a machine that a fix adds takes none of the copies that were given to another" {
  tab = open_tab(growing(sixth: "-6"))
  expect_lopsided_stall(tab)
  tab.click("Add 1 machine like A1 to zone B")
  expect starts(tab) == [6, 0, 0] and tab.is_visible("The update finishes in 7 waves")
  tab.click("Edit A1")
  tab.click("Make all like this")
  reload_once_saved(tab)
  expect ["A1", "B1", "B2"].map(name => shown_today(tab, name)) == ["6", "Any", "Any"]
}

fn ends(tab: BrowserTab) -> List<Int> {
  last = tab.attribute("Moment of the update", "max") else panic("the slider has no end")
  drawn(tab, last, "new_serving")
}

test "the rest of today's copies go to the emptiest zones, counting those that were given" {
  tab = open_tab(lopsided_with_cpu)
  expect starts(tab) == [4, 0, 1, 1] and ends(tab) == [2, 1, 2, 1]
  expect tab.is_visible("The update finishes in 7 waves")
}

test "a required spread has no say in the numbers, but has in the first new copy" {
  tab = open_tab(
    "/?copies=7&old=1024&new=1024&spread=strict&machines=a-8-0-2-0-5_b-8-0-2-0_c-8-0-2-0&extra=1&missing=0"
  )
  expect starts(tab) == [5, 1, 1] and tab.is_visible("The update finishes in 8 waves")
  expect drawn(tab, "1", "starting") == [0, 1, 0]
}

test "the caution comes and goes as the numbers are met" {
  tab = open_tab(too_many_given)
  expect starts(tab) == [4, 2, 0]
  expect tab.texts(css(".caution"))[0] == "B1 starts with 2 copies, not the 3 given."
  enter(tab, "Number of copies", "8")
  expect starts(tab) == [4, 3, 1] and not tab.has_text(css(".verdict"), "starts with")
  enter(tab, "Number of copies", "10")
  expect starts(tab) == [4, 3, 3]
  expect tab.texts(css(".caution"))[0] == "C1 starts with 3 copies, not the 1 given."
}

test "a machine with 0 copies today starts empty, and still takes new ones" {
  tab = open_tab(
    "/?copies=6&old=1024&new=1024&machines=a-8-0-2-0_b-8-0-2-0_c-8-0-2-0-0&extra=1&missing=0"
  )
  expect shown_today(tab, "C1") == "0" and tab.is_visible("The update finishes in 7 waves")
  expect starts(tab) == [3, 3, 0] and ends(tab) == [3, 1, 2]
}
