import test_tabs { BrowserTab, css, wait }

// A link's last value wins, but don't override these. For other values, write the link out.

// Four copies fill one machine, with one extra allowed and none missing.
pub const full_machine = "/?copies=4&old=1024&new=1024&machines=a-4-0&extra=1&missing=0"

// This stalls in wave 7. No missing limit helps, but two extra copies do, in one of the two orders.
pub const needs_two_extra =
  "/?copies=7&old=512&new=3072&spread=strict&machines=a-16-0_b-8-0&extra=1&missing=0"

// The new version fits no machine, and both limits are zero, so no single change is enough.
pub const beyond_one_fix = "/?copies=2&old=1024&new=4096&machines=a-2-0&extra=0&missing=0"

// The missing limit rounds down to zero, and there's no room for an extra copy.
pub const needs_one_missing =
  "/?copies=3&old=2048&new=2048&machines=a-4-1024_b-4-1024_c-4-1024&extra=0&missing=pc25"

// This stalls in wave 4, where each machine has 13 GiB free but only one core.
pub const out_of_cpu = "/?copies=6&old=1024&new=1024&oldcpu=1000&newcpu=1500"
  + "&machines=a-16-1024-4-500_b-16-1024-4-500_c-16-1024-4-500&extra=1&missing=0"

// A1 runs out of CPU, B1 of memory, and C1 of CPU again.
pub const out_of_each = "/?copies=8&old=1024&new=2048&oldcpu=500&newcpu=1000"
  + "&machines=a-32-0-2-0_b-4-0-8-0_c-8-0-4-500&extra=1&missing=1"

// Today's copies take all of both machines' memory and CPU.
pub const out_of_both = "/?copies=4&old=2048&new=2048&oldcpu=1000&newcpu=1000"
  + "&machines=a-4-0-2-0_b-4-0-2-0&extra=1&missing=0"

// The extra copy takes the very last of the CPU.
pub const just_enough_cpu =
  "/?copies=2&old=1024&new=1024&oldcpu=500&newcpu=500&machines=a-8-0-2-500&extra=1&missing=0"

// Each machine has the CPU for just one of today's five copies.
pub const no_cpu_today = "/?copies=5&old=1024&new=1024&oldcpu=1000&newcpu=500"
  + "&machines=a-16-0-2-250_b-16-0-2-250&extra=1&missing=0"

// The machines are said to have 4, 3 and 1 copies today, which is two more than there are.
pub const too_many_given =
  "/?copies=6&old=1024&new=1024&machines=a-8-0-2-0-4_b-8-0-2-0-3_c-8-0-2-0-1&extra=1&missing=0"

// A1 has four of today's six copies and B1 has one, and CPU is counted.
pub const lopsided_with_cpu = "/?copies=6&old=1024&new=1024&oldcpu=250&newcpu=250"
  + "&machines=a-16-0-4-0-4_a-16-0-4-0_b-16-0-4-0-1_c-16-0-4-0&extra=1&missing=0"

pub fn enter(tab: BrowserTab, field: Str, text: Str) {
  tab.type(field, text)
  tab.press("enter")
}

// The address can be 350 ms behind the last change, and a drawer takes a moment to close.
pub fn let_page_settle() { wait(400ms) }

pub fn saved_address(tab: BrowserTab) -> Text {
  let_page_settle()
  tab.address()
}

pub fn reload_once_saved(tab: BrowserTab) {
  let_page_settle()
  tab.reload()
}

pub fn copy_markdown(tab: BrowserTab) -> Text {
  tab.click("Copy as Markdown")
  tab.copied() else panic("nothing was copied")
}

pub fn copy_link(tab: BrowserTab) -> Text {
  tab.click("Copy link")
  tab.copied() else panic("nothing was copied")
}

// Picks out something inside one machine's drawing.
pub fn part_of(name: Str, selector: Str) -> Text { css("[aria-label='Machine {name}'] {selector}") }

pub fn tally(tab: BrowserTab, name: Str) -> List<Text> { tab.texts(part_of(name, ".tally li")) }

// What a machine's form shows for "Copies today".
pub fn shown_today(tab: BrowserTab, name: Str) -> Text? {
  tab.click("Edit {name}")
  (typed, placeholder) = (tab.value("Copies today"), tab.attribute("Copies today", "placeholder"))
  tab.press("escape")
  if typed.is_empty() { placeholder } else { typed }
}

pub fn nearest(measure: F64) -> Int { measure.round().to_int() else panic("it has no size") }
