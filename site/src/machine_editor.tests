import test_tabs { css, open_tab }

import ./tab_helpers {
  enter, full_machine, just_enough_cpu, needs_two_extra, reload_once_saved, saved_address,
}

with test_tabs

test "a larger machine lets the update finish" {
  tab = open_tab(full_machine)
  tab.click("Edit A1")
  expect tab.is_disabled("Remove") and tab.count(css(".mark")) == 3
  tab.click("Raise: Size in GiB")
  expect tab.texts(css(".machine .name")) == ["A1 5 GiB"] and tab.count(css(".mark")) == 0
}

test "other work can't be made larger than its machine, from either side" {
  tab = open_tab(full_machine)
  tab.click("Edit A1")
  enter(tab, "Other work", "2.5 GiB")
  enter(tab, "Other work", "5 GiB")
  enter(tab, "Size in GiB", "2")
  expect (tab.value("Size in GiB"), tab.value("Other work")) == ("4", "2.5 GiB")
}

test "machines and zones come and go" {
  tab = open_tab(full_machine)
  tab.click("Add a zone")
  tab.click("Edit B1")
  enter(tab, "Size in GiB", "9")
  tab.press("escape")
  tab.click("Add a machine to zone A")
  tab.click("Add a zone")
  expect tab.texts(css(".machine .name")) == ["A1 4 GiB", "A2 4 GiB", "B1 9 GiB", "C1 9 GiB"]
  tab.click("Edit B1")
  tab.click("Remove")
  expect tab.texts(css(".machine .name")) == ["A1 4 GiB", "A2 4 GiB", "C1 9 GiB"]
  expect tab.count(css(".zone")) == 2 and tab.count(css(".machine-form")) == 0
}

test "an added zone is the first that's unused, and its machine is like the last one drawn" {
  tab = open_tab("/?copies=4&old=1024&new=1024&machines=b-8-0_d-4-512&extra=1&missing=0")
  for _ in 0..2 { tab.click("Add a zone") }
  expect tab.texts(css(".machine .name")) == ["A1 4 GiB", "B1 8 GiB", "C1 4 GiB", "D1 4 GiB"]
  expect not tab.is_visible("Add a zone")
  tab.click(each("Edit A1", "Edit C1"))
  expect (tab.value("Size in GiB"), tab.value("Other work")) == ("4", "512 MiB")
}

test "a size that's typed but not entered is still the one that's copied to all" {
  tab = open_tab(full_machine)
  tab.click("Add a zone")
  tab.click("Edit B1")
  tab.type("Size in GiB", "6")
  tab.click("Make all like this")
  expect tab.texts(css(".machine .name")) == ["A1 6 GiB", "B1 6 GiB"]
}

test "adding stops at the most machines that can be drawn" {
  tab = open_tab(
    "/?copies=4&old=1024&new=1024&machines=a-4-0{"_a-4-0".repeat(22)}&extra=1&missing=0"
  )
  tab.click("Add a machine to zone A")
  expect tab.count(css(".machine")) == 24 and tab.is_disabled("Add a machine to zone A")
}

test "a bad entry is explained when a click outside closes its machine's form" {
  tab = open_tab(full_machine)
  tab.click("Edit A1")
  tab.type("Other work", "2 GB")
  tab.click(css("h1"))
  expect tab.count(css(".toast"), showing: "Other work: enter an amount in MiB or GiB") == 1
}

test "a thousandth of a core more of other work stalls the update" {
  tab = open_tab(just_enough_cpu)
  expect tab.is_visible("The update finishes in 3 waves")
  tab.click("Edit A1")
  enter(tab, "Other work's CPU", "501m")
  expect tab.is_visible("The update stalls in wave 1")
  expect tab.texts(css(".reasons .badge")) == ["0.001 cores short"]
}

test "other work can't be given more CPU than its machine has, from either side" {
  tab = open_tab(just_enough_cpu)
  tab.click("Edit A1")
  enter(tab, "Other work's CPU", "1001m")
  enter(tab, "Other work's CPU", each("2.5", "-1", "lots"))
  expect tab.has_text(
    css(".toast"),
    "enter an amount such as 250m or 0.25, from 0 cores to 2 cores.",
  )
  enter(tab, "Cores", "1")
  expect (tab.value("Cores"), tab.value("Other work's CPU")) == ("2", "1.001 cores")
}

test "added machines and those made alike get the cores and other work's CPU" {
  tab = open_tab("/?copies=4&old=1024&new=1024&machines=a-4-0-3-250_b-8-0-5-0&extra=1&missing=0")
  tab.click("Add a machine to zone A")
  expect saved_address(tab).contains("&machines=a-4-0-3-250_a-4-0-3-250_b-8-0-5-0&")
  tab.click("Edit A2")
  tab.click("Make all like this")
  expect saved_address(tab).contains("&machines=a-4-0-3-250_a-4-0-3-250_b-4-0-3-250&")
}

test "an older link's machines get cores by their memory, and keep them when it grows" {
  tab = open_tab(needs_two_extra)
  expect not tab.is_visible(css(".bad-link"))
  for (name, cores) in [("A1", "4"), ("B1", "2")] {
    tab.click("Edit {name}")
    expect tab.value("Cores") == cores
    tab.press("escape")
  }

  tab.click("Grow small machines to 10 GiB, with luck")
  reload_once_saved(tab)
  tab.click("Edit B1")
  expect (tab.value("Size in GiB"), tab.value("Cores")) == ("10", "2")
}

test "added machines have no copies today, and those made alike keep their own" {
  tab = open_tab("/?copies=4&old=1024&new=1024&machines=a-4-0-1-0-3_b-8-0-2-0-1&extra=1&missing=0")
  tab.click("Add a machine to zone A")
  tab.click("Add a zone")
  tab.click("Edit A1")
  tab.click("Make all like this")
  expect saved_address(tab).contains("&machines=a-4-0-1-0-3_a-4-0-1-0_b-4-0-1-0-1_c-4-0-1-0&")
}
