import test_tabs { BrowserTab, css, open_blank_tab, open_tab, wait }

import ./tab_helpers {
  enter, full_machine, just_enough_cpu, let_page_settle, lopsided_with_cpu, needs_two_extra,
  part_of, reload_once_saved, saved_address, too_many_given,
}

with test_tabs

test "a larger machine lets the update finish" {
  tab = open_tab(full_machine)
  tab.click("Edit A1")
  expect tab.is_disabled("Remove") and tab.count(css(".mark")) == 3
  tab.click("Raise: Size in GiB")
  expect tab.texts(css(".machine .name")) == ["A1 5 GiB"] and tab.count(css(".mark")) == 0
}

test "other work can't be made larger than its machine, from either side" {
  tab = open_tab(full_machine)
  tab.click("Edit A1")
  enter(tab, "Other work", "2.5 GiB")
  enter(tab, "Other work", "5 GiB")
  enter(tab, "Size in GiB", "2")
  expect (tab.value("Size in GiB"), tab.value("Other work")) == ("4", "2.5 GiB")
}

test "machines and zones come and go" {
  tab = open_tab(full_machine)
  tab.click("Add a zone")
  tab.click("Edit B1")
  enter(tab, "Size in GiB", "9")
  tab.press("escape")
  tab.click("Add a machine to zone A")
  tab.click("Add a zone")
  expect tab.texts(css(".machine .name")) == ["A1 4 GiB", "A2 4 GiB", "B1 9 GiB", "C1 9 GiB"]
  tab.click("Edit B1")
  tab.click("Remove")
  expect tab.texts(css(".machine .name")) == ["A1 4 GiB", "A2 4 GiB", "C1 9 GiB"]
  expect tab.count(css(".zone")) == 2 and tab.count(css(".machine-form")) == 0
}

test "an added zone is the first that's unused, and its machine is like the last one drawn" {
  tab = open_tab("/?copies=4&old=1024&new=1024&machines=b-8-0_d-4-512&extra=1&missing=0")
  for _ in 0..2 { tab.click("Add a zone") }
  expect tab.texts(css(".machine .name")) == ["A1 4 GiB", "B1 8 GiB", "C1 4 GiB", "D1 4 GiB"]
  expect not tab.is_visible("Add a zone")
  tab.click(each("Edit A1", "Edit C1"))
  expect (tab.value("Size in GiB"), tab.value("Other work")) == ("4", "512 MiB")
}

test "a size that's typed but not entered is still the one that's copied to all" {
  tab = open_tab(full_machine)
  tab.click("Add a zone")
  tab.click("Edit B1")
  tab.type("Size in GiB", "6")
  tab.click("Make all like this")
  expect tab.texts(css(".machine .name")) == ["A1 6 GiB", "B1 6 GiB"]
}

test "adding stops at the most machines that can be drawn" {
  tab = open_tab(
    "/?copies=4&old=1024&new=1024&machines=a-4-0{"_a-4-0".repeat(22)}&extra=1&missing=0"
  )
  tab.click("Add a machine to zone A")
  expect tab.count(css(".machine")) == 24 and tab.is_disabled("Add a machine to zone A")
}

test "a bad entry is explained when a click outside closes its machine's form" {
  tab = open_tab(full_machine)
  tab.click("Edit A1")
  tab.type("Other work", "2 GB")
  tab.click(css("h1"))
  expect tab.count(css(".toast"), showing: "Other work: enter an amount in MiB or GiB") == 1
}

test "a thousandth of a core more of other work stalls the update" {
  tab = open_tab(just_enough_cpu)
  expect tab.is_visible("The update finishes in 3 waves")
  tab.click("Edit A1")
  enter(tab, "Other work's CPU", "501m")
  expect tab.is_visible("The update stalls in wave 1")
  expect tab.texts(css(".reasons .badge")) == ["0.001 cores short"]
}

test "other work can't be given more CPU than its machine has, from either side" {
  tab = open_tab(just_enough_cpu)
  tab.click("Edit A1")
  enter(tab, "Other work's CPU", "1001m")
  enter(tab, "Other work's CPU", each("2.5", "-1", "lots"))
  expect tab.has_text(
    css(".toast"),
    "enter an amount such as 250m or 0.25, from 0 cores to 2 cores.",
  )
  enter(tab, "Cores", "1")
  expect (tab.value("Cores"), tab.value("Other work's CPU")) == ("2", "1.001 cores")
}

test "added machines and those made alike get the cores and other work's CPU" {
  tab = open_tab("/?copies=4&old=1024&new=1024&machines=a-4-0-3-250_b-8-0-5-0&extra=1&missing=0")
  tab.click("Add a machine to zone A")
  expect saved_address(tab).contains("&machines=a-4-0-3-250_a-4-0-3-250_b-8-0-5-0&")
  tab.click("Edit A2")
  tab.click("Make all like this")
  expect saved_address(tab).contains("&machines=a-4-0-3-250_a-4-0-3-250_b-4-0-3-250&")
}

test "an older link's machines get cores by their memory, and keep them when it grows" {
  tab = open_tab(needs_two_extra)
  expect not tab.is_visible(css(".bad-link"))
  for (name, cores) in [("A1", "4"), ("B1", "2")] {
    tab.click("Edit {name}")
    expect tab.value("Cores") == cores
    tab.press("escape")
  }

  tab.click("Grow small machines to 10 GiB, with luck")
  reload_once_saved(tab)
  tab.click("Edit B1")
  expect (tab.value("Size in GiB"), tab.value("Cores")) == ("10", "2")
}

test "added machines have no copies today, and those made alike keep their own" {
  tab = open_tab("/?copies=4&old=1024&new=1024&machines=a-4-0-1-0-3_b-8-0-2-0-1&extra=1&missing=0")
  tab.click("Add a machine to zone A")
  tab.click("Add a zone")
  tab.click("Edit A1")
  tab.click("Make all like this")
  expect saved_address(tab).contains("&machines=a-4-0-1-0-3_a-4-0-1-0_b-4-0-1-0-1_c-4-0-1-0&")
}

// The new copies are three times as large. `sixth` is the end of A1's part of the link.
fn growing(sixth: Str = "") -> Text {
  "/?copies=6&old=1024&new=3072&machines=a-12-0-4-0{sixth}_b-8-0-2-0&extra=1&missing=0"
}

// How many copies in one state are drawn on each machine, at one moment of the update.
fn drawn(tab: BrowserTab, moment: Str, state: Str) -> List<Int> {
  tab.type("Moment of the update", moment)
  names = tab.texts(css(".machine .name b"))
  names.map(name => tab.count(part_of(name, ".block.is-{state}")))
}

fn starts(tab: BrowserTab) -> List<Int> { drawn(tab, "0", "old_serving") }

fn shown_today(tab: BrowserTab, name: Str) -> Text? {
  tab.click("Edit {name}")
  (typed, placeholder) = (tab.value("Copies today"), tab.attribute("Copies today", "placeholder"))
  tab.press("escape")
  if typed.is_empty() { placeholder } else { typed }
}

fn expect_lopsided_stall(tab: BrowserTab) {
  expect tab.is_visible("The update stalls in wave 6") and tab.count(css(".caution")) == 0
  expect tab.texts(css(".blockers b")) == ["Memory and machine sizes", "Missing copies"]
  expect tab.texts(css(".fixes button")) == [
    "Allow 1 missing", "Add 1 machine like A1 to zone B", "Grow small machines to 9 GiB",
    "Cut memory to 2.75 GiB", "Run 5 copies",
  ]
  expect starts(tab) == [6, 0]
}

test "saying where today's copies are can stall an update, until that's undone or emptied" {
  tab = open_tab(growing())
  expect shown_today(tab, "A1") == "Any" and shown_today(tab, "B1") == "Any"
  expect starts(tab) == [3, 3] and tab.is_visible("The update finishes in 7 waves")
  tab.click("Edit A1")
  enter(tab, "Copies today", "6")
  tab.press("escape")
  expect_lopsided_stall(tab)

  if each(false, true) {
    tab.click("Undo")
  } else {
    tab.click("Edit A1")
    enter(tab, "Copies today", "")
    tab.press("escape")
  }

  expect tab.is_visible("The update finishes in 7 waves") and tab.count(css(".toast")) == 0
  expect shown_today(tab, "A1") == "Any" and starts(tab) == [3, 3]
}

test "copies today takes only a whole number from 0 to 100" {
  (sixth, shown) = each(("", ""), ("-100", "100"))
  tab = open_tab(growing(sixth: sixth))
  tab.click("Edit A1")
  for text in ["", "1", each("-1", "1.5", "lots", "101")] { tab.type("Copies today", text) }
  tab.press("enter")
  expect tab.has_text(
    css(".toast"),
    "Copies today: enter a whole number from 0 to 100, or leave it empty.",
  )
  expect tab.value("Copies today") == shown and tab.is_disabled("Undo")
}

test "copies today steps from empty to 0, and back" {
  tab = open_tab(growing())
  tab.click("Edit A1")
  expect tab.is_disabled("Lower: Copies today")
  for (key, shown) in [("down", ""), ("up", "0"), ("up", "1"), ("down", "0"), ("down", "")] {
    tab.press_in("Copies today", key)
    expect tab.value("Copies today") == shown
  }

  tab.click("Raise: Copies today")
  expect tab.value("Copies today") == "0"
  tab.click("Lower: Copies today")
  expect tab.value("Copies today") == ""
}

test "a machine that a fix adds takes none of the copies that were given to another" {
  tab = open_tab(growing(sixth: "-6"))
  expect_lopsided_stall(tab)
  tab.click("Add 1 machine like A1 to zone B")
  expect starts(tab) == [6, 0, 0] and tab.is_visible("The update finishes in 7 waves")
  tab.click("Edit A1")
  tab.click("Make all like this")
  reload_once_saved(tab)
  expect ["A1", "B1", "B2"].map(name => shown_today(tab, name)) == ["6", "Any", "Any"]
}

fn ends(tab: BrowserTab) -> List<Int> {
  last = tab.attribute("Moment of the update", "max") else panic("the slider has no end")
  drawn(tab, last, "new_serving")
}

test "the rest of today's copies go to the emptiest zones, counting those that were given" {
  tab = open_tab(lopsided_with_cpu)
  expect starts(tab) == [4, 0, 1, 1] and ends(tab) == [2, 1, 2, 1]
  expect tab.is_visible("The update finishes in 7 waves")
}

test "a required spread has no say in the numbers, but has in the first new copy" {
  tab = open_tab(
    "/?copies=7&old=1024&new=1024&spread=strict&machines=a-8-0-2-0-5_b-8-0-2-0_c-8-0-2-0&extra=1&missing=0"
  )
  expect starts(tab) == [5, 1, 1] and tab.is_visible("The update finishes in 8 waves")
  expect drawn(tab, "1", "starting") == [0, 1, 0]
}

test "the caution comes and goes as the numbers are met" {
  tab = open_tab(too_many_given)
  expect starts(tab) == [4, 2, 0]
  expect tab.texts(css(".caution"))[0] == "B1 starts with 2 copies, not the 3 given."
  enter(tab, "Number of copies", "8")
  expect starts(tab) == [4, 3, 1] and not tab.has_text(css(".verdict"), "starts with")
  enter(tab, "Number of copies", "10")
  expect starts(tab) == [4, 3, 3]
  expect tab.texts(css(".caution"))[0] == "C1 starts with 3 copies, not the 1 given."
}

test "a machine with 0 copies today starts empty, and still takes new ones" {
  tab = open_tab(
    "/?copies=6&old=1024&new=1024&machines=a-8-0-2-0_b-8-0-2-0_c-8-0-2-0-0&extra=1&missing=0"
  )
  expect shown_today(tab, "C1") == "0" and tab.is_visible("The update finishes in 7 waves")
  expect starts(tab) == [3, 3, 0] and ends(tab) == [3, 1, 2]
}

table Device   | width: Int | height: Int | is_phone: Bool {
  tall_phone   | 360        | 800         | true
  short_phone  | 375        | 667         | true
  turned_phone | 667        | 375         | true
  laptop       | 1366       | 768         | false
}

fn open_form(device: Device, address: Str, name: Str) -> BrowserTab {
  tab = open_blank_tab()
  if device.is_phone { tab.add_touch_screen() }
  tab.resize(device.width, device.height)
  tab.visit(address)
  if device.is_phone { tab.click("Change settings") }
  wait(1s)
  tab.click(css("{if device.is_phone { "dialog" } else { "aside" }} [aria-label='Edit {name}']"))
  wait(1s)
  tab
}

// Presses a point of the window, whichever part of the form is there.
fn press_spot(tab: BrowserTab, device: Device, x: F64, y: F64) {
  form = tab.bounding_box(css(".machine-form"))
  if device.is_phone {
    tab.finger_down(css(".machine-form"), x - form.x, y - form.y)
    tab.finger_up()
  } else {
    tab.point_at(css(".machine-form"), x - form.x, y - form.y)
    tab.pointer_down()
    tab.pointer_up()
  }
}

test "three presses in one spot take 3 GiB off a machine, and nothing off its other work" {
  (device, sizes, left) = each(
    (Device.tall_phone, "a-8-1024_a-10-1024", "7"),
    (Device.short_phone, "a-16-1024_a-100-1024", "97"),
    (Device.laptop, "a-16-1024_a-100-1024", "97"),
  )
  tab = open_form(
    device,
    "/?copies=6&old=1024&new=1024&machines=a-16-1024_{sizes}&extra=1&missing=0",
    "A3",
  )
  minus = tab.bounding_box("Lower: Size in GiB")
  for _ in 0..3 {
    press_spot(tab, device, minus.x + minus.width / 2.0, minus.y + minus.height / 2.0)
    wait(1s)
  }

  expect (tab.value("Size in GiB"), tab.value("Other work")) == (left, "1 GiB")
}

const form_controls = css(".machine-form :is(input, button)")

// A3 takes all six copies, so each of its values can decide the verdict.
const hangs_on_one = "/?copies=6&old=1024&new=1024&oldcpu=1000&newcpu=1000"
  + "&machines=a-16-16384_a-16-16384_a-100-0-8-0&extra=1&missing=0"

test "no value of any field moves anything in an open form, whatever the verdict turns to" {
  set_time_limit(120s)
  tab = open_form(each(Device.all), hangs_on_one, "A3")
  var verdicts = Set<Text>()
  for (field, entries) in [
    ("Size in GiB", ["1024", "6", "1", "10"]),
    ("Other work", ["4 GiB", "10 GiB", "0"]),
    ("Cores", ["256", "6", "1", "8"]),
    ("Other work's CPU", ["2", "8", "0"]),
    ("Copies today", ["100", "lots", "0"]),
  ] {
    tab.focus(field)
    before = tab.bounding_boxes(form_controls)
    for entry in entries {
      enter(tab, field, entry)
      let_page_settle()
      verdicts.add(tab.texts(css(".verdict h2"))[0])
      expect tab.bounding_boxes(form_controls) == before
    }
  }

  expect verdicts.size == 3
}

test "a form stays still when the first thing done in it is an undo" {
  tab = open_form(each(Device.all), hangs_on_one, "A3")
  enter(tab, "Size in GiB", "1")
  tab.press("escape")
  tab.press("enter")
  wait(1s)
  before = tab.bounding_boxes(form_controls)
  tab.press("ctrl+z")
  wait(1s)
  expect tab.value("Size in GiB") == "100" and tab.bounding_boxes(form_controls) == before
}

test "a form that's in use stays inside the window when the phone is turned" {
  tab = open_form(:tall_phone, hangs_on_one, "A3")
  tab.click("Lower: Size in GiB")
  tab.resize(667, 375)
  wait(1s)
  box = tab.bounding_box(css(".floating-panel:has(.machine-form)"))
  expect 0.0 <= box.x
    and box.x + box.width <= 667.0
    and 0.0 <= box.y
    and box.y + box.height <= 375.0
  tab.click("Raise: Copies today")
  expect tab.value("Copies today") == "0"
}

const numbered =
  "/?copies=6&old=1024&new=1024&machines=a-8-0-2-0_b-8-0-2-0-1_b-16-0-2-0-2&extra=1&missing=0"

test "after undoing an added machine, the next key doesn't change another machine" {
  tab = open_tab(numbered)
  tab.click("Add a machine to zone A")
  tab.click("Edit B1")
  tab.click("Copies today")
  tab.press("ctrl+z")
  tab.press("up")
  expect tab.count(css(".machine-form")) == 0
  expect shown_today(tab, "B1") == "1" and shown_today(tab, "B2") == "2"
}

test "undoing and redoing a machine's own value leaves its form open" {
  tab = open_tab(numbered)
  tab.click("Edit B1")
  tab.press_in("Copies today", "up")
  for (key, shown) in [("ctrl+z", "1"), ("ctrl+shift+z", "2")] {
    tab.press(key)
    expect tab.is_visible("Machine B1") and tab.value("Copies today") == shown
  }
}

// This stalls, and has the zones of "A small zone that holds back the rest". Each machine has a
// number of its own, by which a test knows it whatever it's called.
const tagged =
  "/?copies=6&old=1024&new=1024&machines=a-1-0-1-0-1_b-2-0-1-0-2_c-3-0-1-0-3&extra=1&missing=0"

// Each way to change the settings, as the things to click, and whether it keeps the same machines.
const ways_to_change: List<(List<Text>, Bool)> = [
  (["Add a machine to zone A"], false),
  (["Add a machine to zone C"], false),
  (["Add a zone"], false),
  (["Edit A1", "Remove"], false),
  (["Edit B1", "Remove"], false),
  (["Add 1 machine like C1 to zone A"], false),
  (["Examples", "Room to spare"], false),
  (["Examples", "A small zone that holds back the rest"], false),
  (["Edit B1", "Raise: Cores"], true),
  (["Edit C1", "Make all like this"], true),
  (["Grow small machines to 2 GiB"], true),
  (["Raise: Extra"], true),
]

test "after any undo or redo, an open form is still its own machine's, or has closed" {
  set_time_limit(120s)
  ((clicks, keeps_machines), is_redo) = (each(ways_to_change), each(false, true))
  tab = open_tab(tagged)
  for target in clicks { tab.click(target) }
  tab.press("escape")
  if is_redo { tab.click("Undo") }

  for name in tab.texts(css(".chips button b")) {
    tab.click("Edit {name}")
    tag = tab.value("Copies today")
    tab.press_in("Copies today", if is_redo { "ctrl+shift+z" } else { "ctrl+z" })
    if keeps_machines or tab.count(css(".machine-form")) > 0 {
      expect tab.is_visible("Machine {name}") and tab.value("Copies today") == tag
      tab.press("escape")
    }

    // The keys are still heard when the form has closed.
    tab.press(if is_redo { "ctrl+z" } else { "ctrl+shift+z" })
    expect tab.is_disabled(if is_redo { "Undo" } else { "Redo" })
  }
}
