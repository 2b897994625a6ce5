import test_tabs { BrowserTab }

// Four copies fill one machine, with one extra allowed and none missing.
pub const full_machine = "/?copies=4&old=1024&new=1024&machines=a-4-0&extra=1&missing=0"

// This stalls in wave 7. No missing limit helps, but two extra copies do, in one of the two orders.
pub const needs_two_extra =
  "/?copies=7&old=512&new=3072&spread=strict&machines=a-16-0_b-8-0&extra=1&missing=0"

// The new version fits no machine, and both limits are zero, so no single change is enough.
pub const beyond_one_fix = "/?copies=2&old=1024&new=4096&machines=a-2-0&extra=0&missing=0"

// The missing limit rounds down to zero, and there's no room for an extra copy.
pub const needs_one_missing =
  "/?copies=3&old=2048&new=2048&machines=a-4-1024_b-4-1024_c-4-1024&extra=0&missing=pc25"

pub fn enter(tab: BrowserTab, field: Str, text: Str) {
  tab.type(field, text)
  tab.press("enter")
}

pub fn nearest(measure: F64) -> Int { measure.round().to_int() else panic("it has no size") }
