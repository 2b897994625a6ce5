// A machine's form holds still while it's in use.
import test_tabs { BrowserTab, css, open_blank_tab, wait }

import ./tab_helpers { enter, let_page_settle }

with test_tabs

table Device   | width: Int | height: Int | is_phone: Bool {
  tall_phone   | 360        | 800         | true
  short_phone  | 375        | 667         | true
  turned_phone | 667        | 375         | true
  laptop       | 1366       | 768         | false
}

// This is long enough for any movement to end, and for two presses not to count as a double one.
const long_pause = 1s

fn open_form(device: Device, address: Str, name: Str) -> BrowserTab {
  tab = open_blank_tab()
  if device.is_phone { tab.add_touch_screen() }
  tab.resize(device.width, device.height)
  tab.visit(address)
  if device.is_phone { tab.click("Change settings") }
  wait(long_pause)
  tab.click(css("{if device.is_phone { "dialog" } else { "aside" }} [aria-label='Edit {name}']"))
  wait(long_pause)
  tab
}

// Presses a point of the window, whichever part of the form is there.
fn press_spot(tab: BrowserTab, device: Device, x: F64, y: F64) {
  form = tab.bounding_box(css(".machine-form"))
  if device.is_phone {
    tab.finger_down(css(".machine-form"), x - form.x, y - form.y)
    tab.finger_up()
  } else {
    tab.point_at(css(".machine-form"), x - form.x, y - form.y)
    tab.pointer_down()
    tab.pointer_up()
  }
}

test "three presses in one spot take 3 GiB off a machine, and nothing off its other work" {
  (device, sizes, left) = each(
    (Device.tall_phone, "a-8-1024_a-10-1024", "7"),
    (Device.short_phone, "a-16-1024_a-100-1024", "97"),
    (Device.laptop, "a-16-1024_a-100-1024", "97"),
  )
  tab = open_form(
    device,
    "/?copies=6&old=1024&new=1024&machines=a-16-1024_{sizes}&extra=1&missing=0",
    "A3",
  )
  minus = tab.bounding_box("Lower: Size in GiB")
  for _ in 0..3 {
    press_spot(tab, device, minus.x + minus.width / 2.0, minus.y + minus.height / 2.0)
    wait(long_pause)
  }

  expect (tab.value("Size in GiB"), tab.value("Other work")) == (left, "1 GiB")
}

const form_controls = css(".machine-form :is(input, button)")

// A3 takes all six copies, so each of its values can decide the verdict.
const hangs_on_one = "/?copies=6&old=1024&new=1024&oldcpu=1000&newcpu=1000"
  + "&machines=a-16-16384_a-16-16384_a-100-0-8-0&extra=1&missing=0"

test "no value of any field moves anything in an open form, whatever the verdict turns to" {
  set_time_limit(120s)
  tab = open_form(each(Device.all), hangs_on_one, "A3")
  var verdicts = Set<Text>()
  for (field, entries) in [
    ("Size in GiB", ["1024", "6", "1", "10"]),
    ("Other work", ["4 GiB", "10 GiB", "0"]),
    ("Cores", ["256", "6", "1", "8"]),
    ("Other work's CPU", ["2", "8", "0"]),
    ("Copies today", ["100", "lots", "0"]),
  ] {
    tab.focus(field)
    before = tab.bounding_boxes(form_controls)
    for entry in entries {
      enter(tab, field, entry)
      let_page_settle()
      verdicts.add(tab.texts(css(".verdict h2"))[0])
      expect tab.bounding_boxes(form_controls) == before
    }
  }

  expect verdicts.size == 3
}

test "a form stays still when the first thing done in it is an undo" {
  tab = open_form(each(Device.all), hangs_on_one, "A3")
  enter(tab, "Size in GiB", "1")
  tab.press("escape")
  tab.press("enter")
  wait(long_pause)
  before = tab.bounding_boxes(form_controls)
  tab.press("ctrl+z")
  wait(long_pause)
  expect tab.value("Size in GiB") == "100" and tab.bounding_boxes(form_controls) == before
}

test "a form that's in use stays inside the window when the phone is turned" {
  tab = open_form(:tall_phone, hangs_on_one, "A3")
  tab.click("Lower: Size in GiB")
  tab.resize(667, 375)
  wait(long_pause)
  box = tab.bounding_box(css(".floating-panel:has(.machine-form)"))
  expect 0.0 <= box.x
    and box.x + box.width <= 667.0
    and 0.0 <= box.y
    and box.y + box.height <= 375.0
  tab.click("Raise: Copies today")
  expect tab.value("Copies today") == "0"
}
