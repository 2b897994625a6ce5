import test_tabs { BrowserTab, css, open_tab }

import ./link
import ./model
import ./tab_helpers {
  beyond_one_fix, copy_markdown, enter, full_machine, lopsided_with_cpu, nearest, needs_two_extra,
  out_of_cpu,
}

with test_tabs

fn open_sheet(address: Str) -> BrowserTab {
  tab = open_tab(address)
  tab.click("Settings sheet")
  tab
}

const machine_cells = ".machine-table :is(td, th)"

fn machine_rows(tab: BrowserTab) -> List<Text> {
  tab.texts(css(machine_cells)).chunks(7).map(row => row.join("|"))
}

// One of today's five copies has no place.
const overfull_machine = "/?copies=5&old=1024&new=1024&machines=a-4-0&extra=1&missing=0"

// There's room for six copies. Of five, two may be extra and one missing.
const tight = "/?name=api&copies=5&old=1000&new=1024&machines=a-4-512_b-3-0&extra=pc25&missing=pc25"

test "the sheet has the settings, the lowest capacity and every wave" {
  tab = open_sheet(tight)
  expect tab.has_text(css(".manifest"), "replicas: 5")
  expect tab.texts(css(".figures dd")) == ["4 of 5 (80%)", "6 copies", "5 of 5"]
  expect tab.texts(css(".facts dd")) == [
    "5",
    "1000 MiB",
    "1 GiB",
    "Up to 2 (25%)",
    "Up to 1 (25%)",
    "Prefer even",
    "No",
    "No",
    "4 GiB with 512 MiB of other work, 3 → 3 copies",
    "3 GiB with 0 MiB of other work, 2 → 2 copies",
  ]
  expect tab.texts(css("tbody :is(td, th)")).chunks(7).map(row => row.join(" "))
    == ["1 1 2 1 4 6 2", "2 2 2 1 4 6 4", "3 2 1 0 4 6 5"]
}

test "the copy and the download of a stalled sheet name what blocks it" {
  tab = open_sheet(full_machine)
  enter(tab, "Service name", "mail-2")
  enter(tab, "Service name", "Not/Valid")
  copied = copy_markdown(tab)
  tab.click("Download")
  expected = """
    # Settings sheet for mail-2

    ## The update stalls in wave 1

    - Lowest capacity: 4 of 4 (100%)
    - Most at once: 4 copies
    - Updated: 0 of 4

    ## Blocked by

    - Memory and machine sizes: A new copy needs 1 GiB, which isn't free on any machine. A1 would take it with 1 GiB more.
    - Missing copies: 4 copies must keep serving, so no old copy can stop to make room. Allowing 1 would let it finish.

    ## Fix it

    - Allow 1 missing
    - Add 1 machine like A1 to zone A
    - Grow small machines to 5 GiB
    - Run 3 copies

    ## Settings

    - Number of copies: 4
    - Old copy's memory: 1 GiB
    - New copy's memory: 1 GiB
    - Extra copies: Up to 1
    - Missing copies: Up to 0
    - Zone spread: Prefer even
    - One copy per machine: No
    - Unlucky order: No

    ## Machines

    - A1: 4 GiB with 0 MiB of other work, 4 → 4 copies

    ## Waves

    | Wave | Stopped | Started | No place | Fewest serving | Most at once | Updated |
    |-:|-:|-:|-:|-:|-:|-:|
    | 1 | 0 | 0 | 1 | 4 | 4 | 0 |

    This is a model. It counts only memory, and assumes that every new copy becomes ready, that a wave's copies stop and start together, and that no machine comes or goes. It tries two orders of stopping old copies, and another order may stall.

    """
  expect copied == expected
  expect tab.downloads().map(it => (it.name, it.text())) == [("mail-2-settings.md", expected)]
}

test "the longest update has all of its waves on the sheet, and one that can't begin has none" {
  (gib, rows) = each((128, 101), (4, 0))
  tab = open_sheet("/?copies=100&old=1024&new=1024&machines=a-{gib}-0&extra=1&missing=0")
  expect tab.count(css("tbody tr")) == rows
}

test "the table has the plain model's rows, for 100 copies on 24 machines" {
  machines = List.filled(6, "a-16-900_b-12-700_c-16-3000_d-8-0").join("_")
  (memory, outcome) = each((2500, "finishes"), (2900, "stalls"))
  query = "copies=100&old=2300&new={memory}&machines={machines}&extra=pc15&missing=3"
  modeled = model.play(link.parse(query) else panic("the link is mistyped"))
  expect modeled.outcome == outcome
  expect open_sheet("/?{query}").texts(css("tbody :is(td, th)"))
    == modeled.rows.flat_map(row => row.map(it => "{it}"))
}

test "the Markdown follows copies that end up on other machines" {
  // The new version is too large for zone B.
  tab = open_sheet(
    "/?copies=2&old=1024&new=2048&spread=strict&lead=5&machines=a-8-0_b-1-0&extra=1&missing=1"
  )
  lines = copy_markdown(tab).lines().map(it => "{it}")
  expect lines.has("- Zone spread: Require even, leading by at most 5")
  expect lines.has("- A1: 8 GiB with 0 MiB of other work, 1 → 2 copies")
  expect lines.has("| 1 | 1 | 2 | 0 | 1 | 3 | 2 |") and lines.has("| 2 | 1 | 0 | 0 | 2 | 3 | 2 |")
}

test "the sheet has the update's fixes as plain text, on screen and in print" {
  tab = open_tab(each(full_machine, overfull_machine))
  offered = tab.texts(css(".fixes button"))
  expect offered.last() == "Run 3 copies"

  tab.click("Settings sheet")
  expect copy_markdown(tab).contains("## Fix it\n\n- {offered.join("\n- ")}\n\n")
  for is_printing in [false, true] {
    tab.set_printing(is_printing)
    expect tab.texts(css(".verdict h3")) == ["Blocked by", "Fix it"]
    expect tab.texts(css(".fixes li")) == offered and tab.is_visible("Run 3 copies")
    expect tab.count(css(".verdict button")) == 0
  }
}

test "a fix that causes an outage says so on its button, and on the sheet in every form" {
  outage = " (causes an outage)"
  (add, grow) = ("Add 1 machine like A1 to zone A", "Grow small machines to 6 GiB")
  (address, offered): (Str, List<Text>) = each(
    (
      "/?copies=1&old=3072&new=3072&machines=a-4-0&extra=1&missing=0",
      ["Allow 1 missing{outage}", add, grow, "Cut memory to 1 GiB"],
    ),
    (
      "/?copies=2&old=1024&new=3072&machines=a-4-0&extra=1&missing=1",
      [add, grow, "Cut memory to 2 GiB", "Run 1 copy{outage}"],
    ),
    // These settings already cause one.
    (
      "/?copies=2&old=1024&new=3072&machines=a-4-0&extra=1&missing=pc100",
      ["{add}{outage}", "{grow}{outage}", "Cut memory to 2 GiB{outage}", "Run 1 copy{outage}"],
    ),
    (
      "/?copies=2&old=2048&new=2048&machines=a-4-0&extra=1&missing=0",
      ["Allow 1 missing", add, grow, "Run 1 copy"],
    ),
  )
  tab = open_tab(address)
  expect tab.texts(css(".fixes button")) == offered
  for fix in offered { expect tab.name_of(css(".fixes button", text: fix)) == fix }

  tab.click("Settings sheet")
  expect copy_markdown(tab).contains("## Fix it\n\n- {offered.join("\n- ")}\n\n")
  for is_printing in [false, true] {
    tab.set_printing(is_printing)
    expect tab.texts(css(".fixes li")) == offered
  }
}

test "the sheet and its Markdown say which fixes need luck" {
  expected: List<Text> = [
    "Allow 2 extra (stalls in another order)",
    "Only prefer an even spread",
    "Add 1 machine like A1 to zone B",
    "Grow small machines to 10 GiB (stalls in another order)",
    "Cut memory to 2.5 GiB (stalls in another order)",
    "Run 6 copies (stalls in another order)",
  ]
  tab = open_sheet(needs_two_extra)
  expect tab.texts(css(".fixes li")) == expected
  expect copy_markdown(tab).contains("## Fix it\n\n- {expected.join("\n- ")}\n\n")
}

test "in one list of fixes, each has just its own warning, on its button and on the sheet" {
  tab = open_tab(
    "/?copies=2&old=1024&new=4096&spread=strict&machines=a-6-0_b-2-0&extra=1&missing=1"
  )
  (add, grow) = ("Add 1 machine like A1 to zone B", "Grow small machines to 4 GiB")
  (cut, fewer) = ("Cut memory to 3 GiB", "Run 1 copy (causes an outage)")
  expect tab.texts(css(".fixes button")) == [add, grow, cut, fewer]
  expect tab.texts(css(".fixes button:has(svg)")) == [cut]

  tab.click("Settings sheet")
  expect tab.is_visible("Settings sheet for service")
  expect tab.texts(css(".fixes li")) == [add, grow, "{cut} (stalls in another order)", fewer]
}

test "the sheet says so when no single change is enough" {
  sentence = "No single change was found that's enough. Ease two of these settings together."
  tab = open_sheet(beyond_one_fix)
  expect tab.texts(css(".fixes")) == [sentence]
  expect copy_markdown(tab).contains("## Fix it\n\n{sentence}\n\n## Cautions")
}

// Both orders of stopping finish, though a third would stall.
const finishes_both_ways =
  "/?copies=6&old=1024&new=2048&machines=b-6-0_c-4-1024_c-6-1024&extra=1&missing=0"

test "the sheet of an update that finishes has nothing to fix" {
  tab = open_sheet(finishes_both_ways)
  expect tab.is_visible("The update finishes in 7 waves") and tab.count(css(".caution")) == 0
  expect not tab.is_visible("Fix it") and not copy_markdown(tab).contains("Fix it")
}

test "whatever the outcome, the closing note ends by saying that two orders are tried" {
  ending = "comes or goes. It tries two orders of stopping old copies, and another order may stall."
  tab = open_sheet(each(finishes_both_ways, full_machine, overfull_machine))
  expect tab.texts(css(".sheet > :last-child"))[0].ends_with(ending)
  expect copy_markdown(tab).ends_with("{ending}\n")
}

test "when CPU is counted, it's on the sheet, in its Markdown and in the Kubernetes text" {
  tab = open_sheet(out_of_cpu)
  (labels, texts) = (tab.texts(css(".facts dt")), tab.texts(css(".facts dd")))
  markdown = copy_markdown(tab)
  for (at, label, text) in [(3, "Old copy's CPU", "1 core"), (4, "New copy's CPU", "1.5 cores")] {
    expect labels[at] == label and texts[at] == text and markdown.contains("- {label}: {text}\n")
  }

  expect machine_rows(tab)[3] == "C1|16 GiB|1 GiB|4|0.5 cores|2|2"
  expect markdown.contains(
    "- C1: 16 GiB with 1 GiB of other work, 4 cores with 0.5 cores of other work, 2 → 2 copies\n"
  )

  note = "It counts only memory and CPU, and assumes"
  expect tab.has_text(css(".sheet > :last-child"), note) and markdown.contains(note)
  expect tab.has_text(css(".manifest"), "cpu: 1500m")
}

test "the sheet of an older link says nothing of CPU" {
  tab = open_sheet(needs_two_extra)
  for text in [tab.texts(css("main"))[0], copy_markdown(tab)] {
    expect text.contains("only memory, and") and not text.contains("core")
    expect not text.lower_ascii().contains("cpu")
  }
}

test "the sheet and its Markdown say when a machine starts with other than its number" {
  (copies, caution) = each(
    (6, "B1 starts with 2 copies, not the 3 given."),
    (4, "B1 starts with 0 copies, not the 3 given."),
    (25, "A1 starts with 8 copies, not the 4 given."),
  )
  tab = open_sheet(
    "/?copies={copies}&old=1024&new=1024&machines=a-8-0-2-0-4_b-8-0-2-0-3_c-8-0-2-0-1&extra=1&missing=0"
  )
  expect tab.texts(css(".sheet .caution"))[0] == caution
  expect copy_markdown(tab).contains("## Cautions\n\n- {caution}\n")
}

test "when CPU is counted, each machine's figures are in columns" {
  expect machine_rows(open_sheet(lopsided_with_cpu)) == [
    "Name|Memory|Other work|Cores|Other work's CPU|Copies before|Copies after",
    "A1|16 GiB|0 MiB|4|0 cores|4|2",
    "A2|16 GiB|0 MiB|4|0 cores|0|1",
    "B1|16 GiB|0 MiB|4|0 cores|1|2",
    "C1|16 GiB|0 MiB|4|0 cores|1|1",
  ]
}

test "the figures of 24 machines stay under their headings, on a phone and in print too" {
  machines = "a-1024-1048575-256-255999{"_b-16-900-4-125".repeat(23)}"
  tab = open_sheet(
    "/?copies=6&old=1024&new=1024&oldcpu=250&newcpu=250&machines={machines}&extra=1&missing=0"
  )
  for (width, is_printing) in [
    (360, false), (700, false), (720, false), (870, false), (700, true),
  ] {
    tab.resize(width, 800)
    tab.set_printing(is_printing)
    (table, cells) =
      (tab.bounding_box(css(".machine-table")), tab.bounding_boxes(css(machine_cells)))
    expect cells.size == 25 * 7 and not tab.overflows_horizontally(css("html, {machine_cells}"))
    for at, cell in cells {
      expect cell.x == cells[at % 7].x and cell.width == cells[at % 7].width
      expect nearest(cell.x + cell.width) <= nearest(table.x + table.width)
    }
  }
}
