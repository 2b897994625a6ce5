import test_tabs { css, open_tab }

import ./tab_helpers { enter }

with test_tabs

test "the map has the outcome of every pair, and picking one sets both limits" {
  // There's room for one extra copy, so a second extra never helps.
  tab = open_tab("/?copies=2&old=1024&new=1024&machines=a-3-0&extra=1&missing=0")
  expect tab.texts(css(".square")).chunks(3).map(row => row.join(", "))
    == ["stalls, 3 waves, 3 waves", "2 waves, 2 waves, 2 waves", "1 wave, 1 wave, 1 wave"]
  expect tab.texts(css(".map small")) == ["keeps 100%", "keeps 50%", "keeps 0%"]

  tab.click("2 extra and 1 missing: 2 waves")
  expect (tab.value("Extra"), tab.value("Missing")) == ("2", "1")
  expect tab.name_of(css(".square[aria-pressed=true]")) == "2 extra and 1 missing: 2 waves"
  expect tab.is_visible("The update finishes in 2 waves")
}

test "no square is shown as chosen when the limits fall between the map's counts" {
  tab = open_tab("/?copies=20&old=1024&new=1024&machines=a-64-0&extra=7&missing=0")
  expect tab.is_visible("The update finishes in 4 waves")
  expect tab.texts(css(".map .column")) == [0, 1, 2, 3, 4, 5, 10, 20].map(it => "{it} extra")
  expect tab.count(css(".square[aria-pressed=true]")) == 0
}

test "a square that needs luck stalls in the unlucky order" {
  tab = open_tab("/")
  enter(tab, "Old copy's memory", "2.5")
  expect tab.is_visible("2 extra and 0 missing: 7 waves, with luck")
  tab.click("Unlucky order")
  expect tab.is_visible("2 extra and 0 missing: stalls")
}

test "the mark for luck is explained only while a square has it" {
  note = "marks one that stalls if the old copies stop in another order."
  tab = open_tab("/")
  enter(tab, "Old copy's memory", "2.5")
  expect tab.count(css(".square svg")) > 0 and tab.is_visible(note)
  enter(tab, "New copy's memory", "1")
  expect tab.count(css(".square svg")) == 0 and not tab.is_visible(note)
}
