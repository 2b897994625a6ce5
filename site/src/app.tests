import test_tabs { BrowserTab, css, open_tab }

import ./tab_helpers { full_machine }

with test_tabs

test "the first screen draws a stall, and says how short each machine is" {
  tab = open_tab("/")
  expect tab.is_visible("Wave 7 · Stalled, with no place for 2 new copies.")
  expect (tab.count(css(".block.is-old_serving")), tab.count(css(".block.is-new_serving")))
    == (2, 10)
  expect tab.texts(css(".homeless")) == ["4 GiB", "4 GiB"]
  expect tab.texts(css(".reasons .badge")) == [
    "2 GiB short", "1 GiB short", "512 MiB short", "512 MiB short", "3 GiB short", "1 GiB short",
  ]
}

test "a link opens its own settings" {
  tab = open_tab("/?copies=5&old=1024&new=1024&machines=a-4-512&extra=1&missing=0")
  expect tab.texts(css(".caption"))
    == ["Before the update · 3 old copies serving, and no place for 2 more."]
  expect tab.texts(css(".reasons")) == ["512 MiB short"]
  expect not tab.is_visible(css(".bad-link"))
}

test "a damaged link says so, and shows an example" {
  tab = open_tab("/?copies=5&old=1024&new=1024&machines=a-4")
  expect tab.is_visible(css(".bad-link")) and tab.count(css(".machine")) == 6
}

test "a shared link that has lost its end says so" {
  tab = open_tab("/")
  tab.click("Examples")
  tab.click("Room to spare")
  tab.click("Copy link")
  query = (tab.copied() else "").cut('?').1 else ""
  tab.visit("/?{query[..each(query.size - 1, 20)]}")
  expect tab.is_visible(css(".bad-link"))
}

const encoder = "/?name=encoder&copies=6&old=1024&new=1024&oldcpu=1000&newcpu=1500&lead=1"
  + "&machines=a-16-1024-4-500_b-16-1024-4-500_c-16-1024-4-500&extra=1&missing=0&spread=prefer"

fn expect_example(tab: BrowserTab, is_warned: Bool) {
  expect tab.is_visible("The update stalls in wave 7") and tab.value("Number of copies") == "12"
  expect tab.is_visible(css(".bad-link")) == is_warned
}

test "a link opens as it was sent with an empty part or a tracking code added" {
  tab = open_tab(encoder + each("", "&", "&utm_source=mail&fbclid=Ab1"))
  expect tab.is_visible("The update stalls in wave 4") and not tab.is_visible(css(".bad-link"))
}

test "a link with a name that isn't a setting's opens the example, with the warning" {
  address = each(
    encoder.replace("newcpu", "new%20cpu"),
    encoder.replace("newcpu", "nwcpu"),
    encoder.replace("oldcpu", "%20oldcpu"),
    "{encoder}&ref=mail",
    "/?name%3Dapi%26copies%3D6%26old%3D1024%26new%3D1024%26machines%3Da-8-0%26extra%3D1%26missing%3D0",
    "/?name%3Dapi&copies%3D6&old%3D1024&new%3D1024&machines%3Da-8-0&extra%3D1&missing%3D0",
    "/?nam",
  )
  expect_example(open_tab(address), true)
}

test "a link doesn't lose “One copy per machine” to a space without the warning" {
  tab = open_tab("/")
  tab.click("Examples")
  tab.click("One copy on every machine")
  tab.visit(tab.address().replace("alone", "al%20one"))
  expect_example(tab, true)
}

test "an address that was never meant to have settings opens the example, with no warning" {
  expect_example(open_tab(each("/", "/?", "/?utm_source=mail")), false)
}

test "the largest service is replaced one copy at a time" {
  machines = "a-16-0_b-16-0_c-16-0_d-16-0{"_a-16-0_b-16-0_c-16-0_d-16-0".repeat(5)}"
  tab = open_tab("{full_machine}&copies=99&machines={machines}")
  tab.click("Raise: Number of copies")
  expect tab.is_visible("The update finishes in 101 waves")
}

test "on a phone, both screens fit and the settings open in a drawer" {
  tab = open_tab("/")
  tab.resize(390, 800)
  expect not tab.overflows_horizontally(css("html"))
  tab.click("Change settings")
  tab.click(css("dialog [aria-label='Raise: Missing']"))
  expect tab.texts(css(".drawer-bar b")) == ["The update finishes in 6 waves"]
  tab.click("Done")
  tab.click("Settings sheet")
  expect not tab.overflows_horizontally(css("html"))
}

test "a printed sheet leaves out the controls" {
  tab = open_tab("/")
  tab.click("Settings sheet")
  tab.set_printing(true)
  expect tab.is_visible("Settings sheet for checkout")
  expect not tab.is_visible(css("aside")) and not tab.is_visible("Download")
}

test "random use never breaks the page" {
  set_time_limit(120s)
  tab = open_tab(each("/", full_machine))
  tab.run_random_steps(120)
}
