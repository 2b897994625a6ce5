import test_tabs { css, open_tab, wait }

import ./tab_helpers {
  enter, full_machine, no_cpu_today, out_of_both, out_of_cpu, reload_once_saved, saved_address,
}

with test_tabs

test "a change redraws the update, moves the blocking marks and survives a reload" {
  tab = open_tab(full_machine)
  expect tab.texts(css(".blocking .label")) == ["New copy's memory", "Missing"]
  tab.click("Lower: Extra")
  expect tab.texts(css(".blocking .label")) == ["New copy's memory", "Extra", "Missing"]
  expect tab.is_disabled("Lower: Extra")
  tab.press_in("Missing", "up")
  reload_once_saved(tab)
  expect tab.count(css(".blocking")) == 0
  expect tab.texts(css(".caption")) == ["Wave 1 · 1 new copy starting."]
}

test "a bad entry is refused with the reason, and the field goes back" {
  tab = open_tab(full_machine)
  enter(tab, "Number of copies", each("", "0", "101", "2.5", "many"))
  expect tab.has_text(css(".toast"), "Number of copies: enter a whole number from 1 to 100.")
  expect tab.value("Number of copies") == "4"
}

test "memory is typed in either unit, and steps to a round amount" {
  tab = open_tab(full_machine)
  enter(tab, "Old copy's memory", "700mi")

  // It stalls with three old copies and one new one.
  expect tab.value("Old copy's memory") == "700 MiB" and tab.texts(css(".free")) == ["972 MiB free"]
  tab.click("Raise: Old copy's memory")
  expect tab.texts(css(".free")) == ["768 MiB free"]
  enter(tab, "New copy's memory", "1.5")
  tab.click("Lower: New copy's memory")
  enter(tab, "New copy's memory", "0")
  expect tab.value("New copy's memory") == "1.25 GiB"
  expect tab.texts(css(".reasons")) == ["256 MiB short"]
}

test "a limit in percent shows how many whole copies it comes to" {
  tab = open_tab(full_machine)
  tab.type("Extra is counted in", "%")
  tab.type("Missing is counted in", "%")
  expect tab.value("Extra") == "25"
  enter(tab, "Extra", "30")
  enter(tab, "Missing", "30")
  expect tab.texts(css(".changeover small")) == ["up to 2 copies", "up to 1 copy"]
}

test "an extra limit above the number of copies becomes 100%, and stays that much" {
  tab = open_tab("/?copies=4&old=1024&new=1024&machines=a-16-0&extra=10&missing=0")
  expect tab.texts(css(".changeover small"))[0] == "up to 10 copies"
  tab.type("Extra is counted in", "%")
  expect tab.value("Extra") == "100" and tab.texts(css(".changeover small"))[0] == "up to 4 copies"
  tab.type("Extra is counted in", "copies")
  expect tab.value("Extra") == "4"
}

test "the rules of placement show on the machines that they close" {
  tab = open_tab("/?copies=3&old=1024&new=1024&machines=a-8-0_b-1-0&extra=1&missing=0")
  tab.type("Zone spread", "Require even")
  expect tab.texts(css(".reasons .badge")) == ["zone ahead", "1 GiB short"]
  tab.click("Raise: Largest lead")
  expect tab.count(css(".blocking")) == 0
  tab.click("One copy per machine")
  expect tab.texts(css(".reasons .badge")) == ["has a copy", "1 GiB short", "has a copy"]
}

test "each setting that a stall names is marked, and no other" {
  (address, marked) = each(
    (
      "/?copies=1&old=1024&new=1024&alone=yes&machines=a-4-0&extra=1&missing=0",
      "Missing, One copy per machine",
    ),
    ("/?copies=1&old=1024&new=1024&machines=a-4-0&extra=0&missing=0", "Extra, Missing"),
    (
      "/?copies=4&old=1024&new=2048&machines=a-4-0&extra=1&missing=4",
      "Number of copies, New copy's memory, Machines",
    ),
    (
      "/?copies=3&old=1024&new=1024&spread=strict&machines=a-8-0_b-1-0&extra=1&missing=0",
      "New copy's memory, Missing, Machines, Zone spread, Largest lead",
    ),
  )
  tab = open_tab(address)
  expect tab.texts(css(".panel :is(.label, h2):has(.mark)")).join(", ") == marked
}

test "a change while it's playing stops the playing" {
  tab = open_tab("/")
  tab.type("Moment of the update", "15")
  tab.click("Play")
  enter(tab, "Number of copies", "40")
  wait(5s)
  expect tab.is_disabled("Play") and tab.count(css(".block.is-old_serving")) == 18
  expect tab.has_text(css(".waiting"), "and 18 more")
}

test "an entry shows as it's typed, and is one step to undo" {
  tab = open_tab(full_machine)
  for text in ["5", "51", "512"] { tab.type("Old copy's memory", text) }
  expect tab.value("Old copy's memory") == "512" and saved_address(tab).contains("old=512&")
  tab.click("Undo")
  expect tab.value("Old copy's memory") == "1 GiB" and tab.is_disabled("Undo")
}

test "an entry that goes bad partway leaves nothing behind" {
  tab = open_tab(full_machine)
  for text in ["1", "10", "101"] { tab.type("Number of copies", text) }
  tab.press("tab")
  expect tab.value("Number of copies") == "4"
  expect tab.is_disabled("Undo") and tab.is_disabled("Redo")
}

test "Play doesn't move away from a click that ends an entry" {
  tab = open_tab("/")
  tab.type("New copy's memory", "0.5")
  aimed_at = tab.bounding_box(css(".transport")).y
  tab.click("Play")
  expect tab.bounding_box(css(".transport")).y == aimed_at
  expect tab.is_visible("Pause") and tab.value("New copy's memory") == "512 MiB"
}

test "if today's copies don't fit, it's the old memory that's marked and measured" {
  tab = open_tab("/?copies=4&old=1280&new=512&machines=a-4-0&extra=1&missing=0")
  expect tab.texts(css(".blocking .label")) == ["Number of copies", "Old copy's memory"]
  expect tab.texts(css(".homeless")) == ["1.25 GiB"]
    and tab.texts(css(".reasons")) == ["1 GiB short"]
}

test "CPU marks the machines, and its own field for the copy that's refused" {
  (address, marked) = each(
    (out_of_cpu, "New copy's CPU, Missing, Machines"),
    (out_of_both, "New copy's memory, New copy's CPU, Missing, Machines"),
    (no_cpu_today, "Number of copies, Old copy's CPU, Machines"),
  )
  expect open_tab(address).texts(css(".panel :is(.label, h2):has(.mark)")).join(", ") == marked
}

test "CPU is typed in cores or thousandths, and steps to a quarter of a core" {
  tab = open_tab(out_of_cpu)
  enter(tab, "New copy's CPU", each("1301m", "1.301", "1.3001 cores"))
  expect tab.value("New copy's CPU") == "1.301 cores" and tab.count(css(".blocking")) == 2
  tab.click("Lower: New copy's CPU")
  expect tab.value("New copy's CPU") == "1.25 cores" and tab.count(css(".blocking")) == 0
}

test "the CPU fields line up with their neighbors, and have room for the longest amount" {
  tab = open_tab(
    "/?copies=4&old=2048&new=2048&oldcpu=255999&newcpu=1000&machines=a-4-0-256-255999&extra=1&missing=0"
  )
  tab.click("Edit A1")
  for group in [".panel section:first-of-type", ".machine-form"] {
    boxes = tab.bounding_boxes(css("{group} .stepper"))
    expect boxes.size == 5 and boxes.all(it => it.x == boxes[0].x and it.width == boxes[0].width)
    expect not tab.overflows_horizontally(css("{group} input"))
  }
}

test "a setting's name stays on one line when it's marked" {
  heights = open_tab(out_of_both).bounding_boxes(css(".panel .label")).map(it => it.height)
  expect heights.size > 5 and heights.all(it => it == heights[0])
}
