import test_tabs { css, open_tab }

import ./tab_helpers { copy_link, saved_address }

with test_tabs

test "each example shows what its title says" {
  (title, shown) = each(
    ("A new version that needs more memory", "A new copy needs 4 GiB"),
    (
      "Memory to spare, but no CPU",
      "1.5 cores, which isn't free on any machine. A1 would take it with 0.5 cores more.",
    ),
    ("Room to spare", "finishes in 3 waves"),
    ("One copy on every machine", "already a copy on 6 machines of 6"),
    ("A small zone that holds back the rest", "3 in A, 3 in B and 2 in C"),
    ("A percentage that rounds to nothing", "rounds down to zero"),
    ("An update that needs luck", "stop in another order"),
    ("Sixty copies on twelve machines", "60 of 60"),
  )
  tab = open_tab("/")
  tab.click("Examples")
  tab.click(title)
  expect tab.has_text(css(".verdict"), shown)
}

test "a fix can be undone and redone, and the address follows" {
  tab = open_tab("/")
  expect tab.is_disabled("Undo")
  tab.click("Run 11 copies")
  tab.click("Undo")
  expect tab.value("Number of copies") == "12" and saved_address(tab).contains("copies=12")
  tab.click("Redo")
  expect tab.value("Number of copies") == "11" and saved_address(tab).contains("copies=11")
  expect tab.is_disabled("Redo")
}

test "a copied link opens the same settings in another browser" {
  tab = open_tab("/")
  tab.click("Allow 1 missing")
  copied = copy_link(tab)
  expect copied.starts_with("http")
  other = open_tab("/?{copied.cut('?').1 else ""}", browser: "colleague")
  expect other.value("Missing") == "1" and other.texts(css(".free")) == tab.texts(css(".free"))
}
