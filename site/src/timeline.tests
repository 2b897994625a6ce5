import test_tabs { css, open_tab, wait }

with test_tabs

test "Play starts from the beginning, and stops by itself at the stall" {
  tab = open_tab("/")
  tab.click("Play")
  expect tab.texts(css(".caption")) == ["Before the update · 12 old copies serving."]
  wait(900ms)
  expect tab.texts(css(".caption")) == ["Wave 1 · 2 new copies starting."]
  wait(30s)
  expect tab.texts(css(".caption")) == ["Wave 7 · Stalled, with no place for 2 new copies."]
  expect tab.is_visible("Play") and tab.is_disabled("Step forward")
}

test "Pause holds the moment, and Play goes on from it" {
  tab = open_tab("/")
  tab.click("Play")
  wait(1700ms)
  tab.click("Pause")
  wait(5s)
  expect tab.texts(css(".caption")) == ["Wave 1 · 2 new copies ready so far."]
  tab.click("Play")
  wait(900ms)
  expect tab.texts(css(".caption")) == ["Wave 2 · 2 old copies stopping."]
}

test "picking a moment interrupts the playing, and redraws the machines" {
  tab = open_tab("/")
  tab.click("Play")
  tab.type("Moment of the update", "3")
  wait(5s)
  expect tab.count(css(".block.is-stopping")) == 2 and tab.count(css(".block.is-starting")) == 0
  tab.click("Step forward")
  expect tab.count(css(".block.is-stopping")) == 0 and tab.count(css(".block.is-starting")) == 2
  expect tab.count(css(".reasons .badge")) == 0
}
