import test_tabs { BrowserTab, css, open_tab }

import ./tab_helpers { copy_link, full_machine }

with test_tabs

test "README.md's example stalls as it says, and finishes after the first fix" {
  tab = open_tab(
    "/?name=api&copies=6&old=2048&new=3072&machines=a-8-1024_b-8-1024_c-8-1024&extra=1&missing=0"
  )
  expect tab.is_visible("The update stalls in wave 4") and tab.is_visible("3 of 6")
  expect tab.texts(css(".blockers b")) == ["Memory and machine sizes", "Missing copies"]
  expect tab.has_text(css(".blockers"), "A1 would take it with 1 GiB more.")
  expect tab.texts(css(".fixes button")) == [
    "Allow 1 missing", "Add 1 machine like A1 to zone A", "Grow small machines to 9 GiB",
    "Cut memory to 2.5 GiB", "Run 5 copies",
  ]

  tab.click("Allow 1 missing")
  expect tab.is_visible("The update finishes in 4 waves")
  expect tab.texts(css(".figures dd"))[0] == "5 of 6 (83%)"
}

test "the first screen draws a stall, and says how short each machine is" {
  tab = open_tab("/")
  expect tab.is_visible("Wave 7 · Stalled, with no place for 2 new copies.")
  expect (tab.count(css(".block.is-old_serving")), tab.count(css(".block.is-new_serving")))
    == (2, 10)
  expect tab.texts(css(".homeless")) == ["4 GiB", "4 GiB"]
  expect tab.texts(css(".reasons .badge")) == [
    "2 GiB short", "1 GiB short", "512 MiB short", "512 MiB short", "3 GiB short", "1 GiB short",
  ]
}

test "a link opens its own settings" {
  tab = open_tab("/?copies=5&old=1024&new=1024&machines=a-4-512&extra=1&missing=0")
  expect tab.texts(css(".caption"))
    == ["Before the update · 3 old copies serving, and no place for 2 more."]
  expect tab.texts(css(".reasons")) == ["512 MiB short"]
  expect not tab.is_visible(css(".bad-link"))
}

test "a damaged link says so, and shows an example" {
  tab = open_tab("/?copies=5&old=1024&new=1024&machines=a-4")
  expect tab.is_visible(css(".bad-link")) and tab.count(css(".machine")) == 6
}

test "a shared link that has lost its end says so" {
  tab = open_tab("/")
  tab.click("Examples")
  tab.click("Room to spare")
  query = copy_link(tab).cut('?').1 else ""
  tab.visit("/?{query[..each(query.size - 1, 20)]}")
  expect tab.is_visible(css(".bad-link"))
}

const encoder = "/?name=encoder&copies=6&old=1024&new=1024&oldcpu=1000&newcpu=1500&lead=1"
  + "&machines=a-16-1024-4-500_b-16-1024-4-500_c-16-1024-4-500&extra=1&missing=0&spread=prefer"

fn expect_example(tab: BrowserTab, is_warned: Bool) {
  expect tab.is_visible("The update stalls in wave 7") and tab.value("Number of copies") == "12"
  expect tab.is_visible(css(".bad-link")) == is_warned
}

test "a link opens as it was sent with an empty part or a tracking code added" {
  tab = open_tab(encoder + each("", "&", "&utm_source=mail&fbclid=Ab1"))
  expect tab.is_visible("The update stalls in wave 4") and not tab.is_visible(css(".bad-link"))
}

test "a link with a name that isn't a setting's opens the example, with the warning" {
  address = each(
    encoder.replace("newcpu", "new%20cpu"),
    encoder.replace("newcpu", "nwcpu"),
    encoder.replace("oldcpu", "%20oldcpu"),
    "{encoder}&ref=mail",
    "/?name%3Dapi%26copies%3D6%26old%3D1024%26new%3D1024%26machines%3Da-8-0%26extra%3D1%26missing%3D0",
    "/?name%3Dapi&copies%3D6&old%3D1024&new%3D1024&machines%3Da-8-0&extra%3D1&missing%3D0",
    "/?nam",
  )
  expect_example(open_tab(address), true)
}

test "a link doesn't lose “One copy per machine” to a space without the warning" {
  tab = open_tab("/")
  tab.click("Examples")
  tab.click("One copy on every machine")
  tab.visit(tab.address().replace("alone", "al%20one"))
  expect_example(tab, true)
}

test "an address that was never meant to have settings opens the example, with no warning" {
  expect_example(open_tab(each("/", "/?", "/?utm_source=mail")), false)
}

test "the warning about a link goes at the first change, and an undo doesn't bring it back" {
  tab = open_tab("/?nam")
  expect_example(tab, true)
  tab.click("Raise: Missing")
  expect tab.is_visible("The update finishes in 6 waves") and not tab.is_visible(css(".bad-link"))
  tab.click("Undo")
  expect_example(tab, false)
}

test "a setting that a link gives twice has its last value, and a fragment is ignored" {
  tab = open_tab("/?copies=4&old=1024&new=1024&machines=a-4-0&extra=1&missing=0&copies=3#top")
  expect tab.value("Number of copies") == "3" and not tab.is_visible(css(".bad-link"))
  expect tab.is_visible("The update finishes in 4 waves")
}

test "the largest service is replaced one copy at a time" {
  machines = "a-16-0_b-16-0_c-16-0_d-16-0{"_a-16-0_b-16-0_c-16-0_d-16-0".repeat(5)}"
  tab = open_tab("/?copies=99&old=1024&new=1024&machines={machines}&extra=1&missing=0")
  tab.click("Raise: Number of copies")
  expect tab.is_visible("The update finishes in 101 waves")
}

test "on a phone, both screens fit and the settings open in a drawer" {
  tab = open_tab("/")
  tab.resize(390, 800)
  expect not tab.overflows_horizontally(css("html"))
  tab.click("Change settings")
  tab.click(css("dialog [aria-label='Raise: Missing']"))
  expect tab.texts(css(".drawer-bar b")) == ["The update finishes in 6 waves"]
  tab.click("Done")
  tab.click("Settings sheet")
  expect not tab.overflows_horizontally(css("html"))
}

test "a printed sheet leaves out the controls" {
  tab = open_tab("/")
  tab.click("Settings sheet")
  tab.set_printing(true)
  expect tab.is_visible("Settings sheet for checkout")
  expect not tab.is_visible(css("aside")) and not tab.is_visible("Download")
}

test "random use never breaks the page" {
  set_time_limit(120s)
  tab = open_tab(each("/", full_machine))
  tab.run_random_steps(120)
}
