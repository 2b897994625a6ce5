import test_tabs { css, open_tab }

with test_tabs

test "the first screen draws a stall, and says how short each machine is" {
  tab = open_tab("/")
  expect tab.is_visible("Wave 7 · Stalled, with no place for 2 new copies.")
  expect (tab.count(css(".block.is-old_serving")), tab.count(css(".block.is-new_serving")))
    == (2, 10)
  expect tab.texts(css(".homeless")) == ["4 GiB", "4 GiB"]
  expect tab.count(css(".reasons .badge")) == 6
}
