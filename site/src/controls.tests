import test_tabs { BrowserTab, css, open_tab, role }

import ./tab_helpers { enter, full_machine, let_page_settle, reload_once_saved, saved_address }

with test_tabs

test "a name that's typed but not entered is on the printed sheet, and survives a reload" {
  tab = open_tab("/")
  tab.click("Settings sheet")
  tab.type("Service name", "mail")
  expect tab.is_visible("Settings sheet for mail")
  reload_once_saved(tab)
  expect tab.address().contains("name=mail&")
}

// Every field that takes typing, with an entry for it, and what that puts in the address.
table Field    | label: Str          | entry: Str   | saved: Str {
  service      | "Service name"      | "mail"       | "name=mail&"
  copies       | "Number of copies"  | "13"         | "&copies=13&"
  old_memory   | "Old copy's memory" | "300 MiB"    | "&old=300&"
  new_memory   | "New copy's memory" | "2 GiB"      | "&new=2048&"
  old_cpu      | "Old copy's CPU"    | "0.25 cores" | "&oldcpu=250&"
  new_cpu      | "New copy's CPU"    | "1 core"     | "&newcpu=1000&"
  extra        | "Extra"             | "3"          | "&extra=3&"
  missing      | "Missing"           | "2"          | "&missing=2&"
  lead         | "Largest lead"      | "5"          | "&lead=5&"
  machine_size | "Size in GiB"       | "16"         | "&machines=a-16-0-1-0&"
  other_work   | "Other work"        | "512 MiB"    | "&machines=a-4-512-1-0&"
  cores        | "Cores"             | "12"         | "&machines=a-4-0-12-0&"
  other_cpu    | "Other work's CPU"  | "0.5 cores"  | "&machines=a-4-0-1-500&"
  copies_today | "Copies today"      | "2"          | "&machines=a-4-0-1-0-2&"
}

fn open_for(field: Field) -> BrowserTab {
  tab = open_tab("{full_machine}&spread=strict")
  tab.click("Settings sheet")
  if field is :machine_size | :other_work | :cores | :other_cpu | :copies_today {
    tab.click("Edit A1")
  }

  tab
}

test "the table of fields leaves none out" {
  expect open_for(:machine_size).count(css("input:not([type=checkbox])")) == Field.all.size
}

test "an entry in any field is saved without Enter" {
  field = each(Field.all)
  tab = open_for(field)
  tab.type(field.label, field.entry)
  expect saved_address(tab).contains(field.saved)
}

test "a bad entry is explained once, and a good one isn't, however its field is left" {
  set_time_limit(120s)
  (field, is_bad) = (each(Field.all), each(false, true))
  tab = open_for(field)
  for pressed in ["", "enter", "tab", "escape"] {
    if tab.count(role(:field, field.label)) == 0 { tab.click("Edit A1") }
    tab.type(field.label, if is_bad { "{field.entry}?" } else { "{field.entry}" })
    if not pressed.is_empty() { tab.press(pressed) }
    tab.click(css("h1"))
    let_page_settle()
    expect tab.count(css(".toast")) == (if is_bad { 1 } else { 0 })
    expect tab.address().contains(field.saved) == not is_bad
    if is_bad { tab.click("Dismiss") }
  }
}

test "a bad entry is explained when Escape closes a phone's drawer" {
  tab = open_tab("/")
  tab.resize(390, 800)
  tab.click("Change settings")
  tab.type(css("dialog [aria-label='Extra']"), "many")
  tab.press("escape")
  let_page_settle()
  expect tab.count(css(".toast"), showing: "Extra: enter a whole number") == 1
}

test "in any field, the keys undo and redo just its entry, whether or not that has ended" {
  field = each(Field.all)
  tab = open_for(field)
  enter(tab, field.label, if field is :other_work | :other_cpu { "1" } else { "7" })
  (before, shown) = (saved_address(tab), tab.value(field.label))
  for is_ended in [false, true] {
    tab.type(field.label, field.entry)
    if is_ended { tab.press("enter") }
    tab.press("ctrl+z")
    expect (saved_address(tab), tab.value(field.label)) == (before, shown)
  }

  tab.press("ctrl+shift+z")
  expect saved_address(tab).contains(field.saved) and tab.value(field.label) == field.entry

  // A bad entry has changed nothing, so taking it back leaves the change before it.
  tab.type(field.label, "?")
  tab.press("ctrl+z")
  expect saved_address(tab).contains(field.saved) and tab.value(field.label) == field.entry
}

test "Ctrl+Z works in a phone's drawer" {
  tab = open_tab("/")
  tab.resize(390, 800)
  tab.click("Change settings")
  tab.click(css("dialog [aria-label='Raise: Missing']"))
  tab.press("ctrl+z")
  expect tab.value(css("dialog [aria-label='Missing']")) == "0"
}
