import test_tabs { css, open_tab }

import ./tab_helpers { enter, full_machine }

with test_tabs

test "a larger machine lets the update finish" {
  tab = open_tab(full_machine)
  tab.click("Edit A1")
  expect tab.is_disabled("Remove") and tab.count(css(".mark")) == 3
  tab.click("Raise: Size in GiB")
  expect tab.texts(css(".machine .name")) == ["A1 5 GiB"] and tab.count(css(".mark")) == 0
}

test "other work can't be made larger than its machine, from either side" {
  tab = open_tab(full_machine)
  tab.click("Edit A1")
  enter(tab, "Other work", "2.5 GiB")
  enter(tab, "Other work", "5 GiB")
  enter(tab, "Size in GiB", "2")
  expect (tab.value("Size in GiB"), tab.value("Other work")) == ("4", "2.5 GiB")
}

test "machines and zones come and go" {
  tab = open_tab(full_machine)
  tab.click("Add a zone")
  tab.click("Edit B1")
  enter(tab, "Size in GiB", "9")
  tab.press("escape")
  tab.click("Add a machine to zone A")
  tab.click("Add a zone")
  expect tab.texts(css(".machine .name")) == ["A1 4 GiB", "A2 4 GiB", "B1 9 GiB", "C1 9 GiB"]
  tab.click("Edit B1")
  tab.click("Remove")
  expect tab.texts(css(".machine .name")) == ["A1 4 GiB", "A2 4 GiB", "C1 9 GiB"]
  expect tab.count(css(".zone")) == 2 and tab.count(css(".machine-form")) == 0
}

test "a size that's typed but not entered is still the one that's copied to all" {
  tab = open_tab(full_machine)
  tab.click("Add a zone")
  tab.click("Edit B1")
  tab.type("Size in GiB", "6")
  tab.click("Make all like this")
  expect tab.texts(css(".machine .name")) == ["A1 6 GiB", "B1 6 GiB"]
}

test "adding stops at the most machines that can be drawn" {
  tab = open_tab("{full_machine}&machines=a-4-0{"_a-4-0".repeat(22)}")
  tab.click("Add a machine to zone A")
  expect tab.count(css(".machine")) == 24 and tab.is_disabled("Add a machine to zone A")
}

test "a bad entry is explained when a click outside closes its machine's form" {
  tab = open_tab(full_machine)
  tab.click("Edit A1")
  tab.type("Other work", "2 GB")
  tab.click(css("h1"))
  expect tab.count(css(".toast"), showing: "Other work: enter an amount in MiB or GiB") == 1
}
