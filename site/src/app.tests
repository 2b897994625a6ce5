import test_tabs { css, open_tab }

import ./tab_helpers { full_machine }

with test_tabs

test "the first screen draws a stall, and says how short each machine is" {
  tab = open_tab("/")
  expect tab.is_visible("Wave 7 · Stalled, with no place for 2 new copies.")
  expect (tab.count(css(".block.is-old_serving")), tab.count(css(".block.is-new_serving")))
    == (2, 10)
  expect tab.texts(css(".homeless")) == ["4 GiB", "4 GiB"]
  expect tab.texts(css(".reasons .badge")) == [
    "2 GiB short", "1 GiB short", "512 MiB short", "512 MiB short", "3 GiB short", "1 GiB short",
  ]
}

test "a link opens its own settings" {
  tab = open_tab("/?copies=5&old=1024&new=1024&machines=a-4-512&extra=1&missing=0")
  expect tab.texts(css(".caption"))
    == ["Before the update · 3 old copies serving, and no place for 2 more."]
  expect tab.texts(css(".reasons")) == ["512 MiB short"]
  expect not tab.is_visible(css(".bad-link"))
}

test "a damaged link says so, and shows an example" {
  tab = open_tab("/?copies=5&old=1024&new=1024&machines=a-4")
  expect tab.is_visible(css(".bad-link")) and tab.count(css(".machine")) == 6
}

test "a shared link that has lost its end says so" {
  tab = open_tab("/")
  tab.click("Examples")
  tab.click("Room to spare")
  tab.click("Copy link")
  query = (tab.copied() else "").cut('?').1 else ""
  tab.visit("/?{query[..each(query.size - 1, 20)]}")
  expect tab.is_visible(css(".bad-link"))
}

test "the largest service is replaced one copy at a time" {
  machines = "a-16-0_b-16-0_c-16-0_d-16-0{"_a-16-0_b-16-0_c-16-0_d-16-0".repeat(5)}"
  tab = open_tab("{full_machine}&copies=99&machines={machines}")
  tab.click("Raise: Number of copies")
  expect tab.is_visible("The update finishes in 101 waves")
}

test "on a phone, both screens fit and the settings open in a drawer" {
  tab = open_tab("/")
  tab.resize(390, 800)
  expect not tab.overflows_horizontally(css("html"))
  tab.click("Change settings")
  tab.click(css("dialog [aria-label='Raise: Missing']"))
  expect tab.texts(css(".drawer-bar b")) == ["The update finishes in 6 waves"]
  tab.click("Done")
  tab.click("Settings sheet")
  expect not tab.overflows_horizontally(css("html"))
}

test "a printed sheet leaves out the controls" {
  tab = open_tab("/")
  tab.click("Settings sheet")
  tab.set_printing(true)
  expect tab.is_visible("Settings sheet for checkout")
  expect not tab.is_visible(css("aside")) and not tab.is_visible("Download")
}

test "random use never breaks the page" {
  set_time_limit(120s)
  tab = open_tab(each("/", full_machine))
  tab.run_random_steps(120)
}
