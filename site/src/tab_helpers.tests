import test_tabs { BrowserTab }

// Four copies fill one machine, with one extra allowed and none missing.
pub const full_machine = "/?copies=4&old=1024&new=1024&machines=a-4-0&extra=1&missing=0"

pub fn enter(tab: BrowserTab, field: Str, text: Str) {
  tab.type(field, text)
  tab.press("enter")
}

pub fn nearest(measure: F64) -> Int { measure.round().to_int() else panic("it has no size") }
