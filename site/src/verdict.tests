import test_tabs { css, open_tab }

import ./helpers { Sample, whole }
import ./link
import ./settings { Settings }
import ./tab_helpers {
  beyond_one_fix, copy_markdown, needs_one_missing, needs_two_extra, no_cpu_today, out_of_both,
  out_of_cpu, out_of_each, tally,
}

with test_tabs

test "a stall names its settings, and a fix finishes at a lower capacity" {
  tab = open_tab("/")
  expect tab.is_visible("The update stalls in wave 7")
  expect tab.texts(css(".figures dd")) == ["12 of 12 (100%)", "14 copies", "10 of 12"]
  expect tab.texts(css(".blockers li")) == [
    "Memory and machine sizes. A new copy needs 4 GiB, which isn't free on any machine. B1 would take it with 512 MiB more.",
    "Missing copies. 12 copies must keep serving, so no old copy can stop to make room. Allowing 1 would let it finish.",
  ]

  tab.click("Allow 1 missing")
  expect tab.texts(css(".figures dd")) == ["11 of 12 (91%)", "14 copies", "12 of 12"]
  expect tab.count(css(".blockers")) == 0 and tab.value("Missing") == "1"
}

test "each fix on offer lets the update finish" {
  tab = open_tab("/?copies=4&old=1024&new=1024&machines=a-5-512&extra=1&missing=0")
  offered = [
    "Allow 1 missing", "Add 1 machine like A1 to zone A", "Grow small machines to 6 GiB",
    "Cut memory to 512 MiB", "Run 3 copies",
  ]
  expect tab.texts(css(".fixes button")).join("|") == offered.join("|")
  tab.click(offered[each(0..5)])
  expect tab.has_text(css(".verdict h2"), "The update finishes")
}

test "the rules of placement are explained with their numbers" {
  tab = open_tab(
    "/?copies=3&old=1024&new=1024&spread=strict&machines=a-8-0_b-1-0&extra=1&missing=0"
  )
  expect tab.has_text(
    css(".blockers"),
    "isn't free on 1 machine of 2. B1 would take it with 1 GiB more.",
  )
  expect tab.has_text(css(".blockers"), "by 1 or more takes no copy. There are 2 in A and 1 in B.")

  tab.visit("/?copies=3&old=1024&new=1024&alone=yes&machines=a-8-0_a-8-0_b-1-1&extra=1&missing=0")
  expect tab.is_visible("The service doesn't fit, even before the update")
  expect tab.texts(css(".blockers li")) == [
    "Memory and machine sizes. An old copy needs 1 GiB, which isn't free on 1 machine of 3. B1 would take it with 1 MiB more.",
    "One copy per machine. There's already a copy on 2 machines of 3.",
    "Number of copies. These machines take only 2 of the 3.",
  ]
}

// A new copy needs twice its machine, and both limits are zero.
const oversized_copy = "/?copies=4&old=1024&new=8192&machines=a-4-0&extra=0&missing=0"

test "it says so when no single change is enough" {
  tab = open_tab(oversized_copy)
  expect tab.has_text(css(".fixes"), "No single change")
  expect tab.has_text(css(".blockers"), "A new copy needs 8 GiB, which isn't free on any machine.")
  expect tab.has_text(css(".blockers"), "gone, these machines take only 0 of the 4.")
}

test "there's a caution for each thing that the outcome hides" {
  (address, caution) = each(
    ("/?copies=4&old=1024&new=1024&machines=a-4-0&extra=1&missing=4", "This causes an outage"),
    ("/?copies=4&old=1024&new=1024&machines=a-4-0&extra=0&missing=0", "both zero"),
    ("/?copies=4&old=1024&new=1024&machines=a-4-0&extra=0&missing=pc20", "rounds down to zero"),
    (
      "/?copies=3&old=2048&new=3072&spread=strict&lead=2&machines=a-6-0_b-3-0_c-2-0&extra=1&missing=0",
      "in another order",
    ),
    // Zone B's old copy is the last to stop, so every new one has gone to A by then.
    (
      "/?copies=4&old=1024&new=1024&machines=a-8-0_b-1-0&extra=1&missing=1",
      "uneven, with 4 in A and 0 in B.",
    ),
  )
  tab = open_tab(address)
  expect tab.count(css(".caution")) == 1 and tab.has_text(css(".caution"), caution)
  tab.visit("/?copies=4&old=1024&new=1024&machines=a-4-0&extra=1&missing=1")
  expect tab.count(css(".caution")) == 0 and tab.is_visible("The update finishes in 4 waves")
}

test "uneven zones get a caution only where they pass the lead that the spread allows" {
  (spread, cautions): (Str, List<Text>) = each(
    ("spread=strict&lead=3", ["The zones end up uneven, with 4 in A and 0 in B."]),
    ("spread=strict&lead=4", []),
    ("spread=anywhere", []),
  )
  tab = open_tab("/?copies=4&old=1024&new=1024&machines=a-8-0_b-1-0&extra=1&missing=1&{spread}")
  expect tab.is_visible("The update finishes in 3 waves") and tab.texts(css(".caution")) == cautions
}

// Zone B takes one new copy, so the spread closes zone A, which has memory for four.
const small_zone =
  "/?copies=5&old=2048&new=4096&spread=strict&machines=a-8-1024_a-16-512_b-8-1536&extra=2&missing=1"

// The same machines, with one more copy than they take.
const small_zone_with_six =
  "/?copies=6&old=2048&new=4096&spread=strict&machines=a-8-1024_a-16-512_b-8-1536&extra=2&missing=1"

const small_third_machine =
  "/?copies=3&old=1024&new=4096&alone=yes&machines=a-16-0_b-16-0_c-2-0&extra=0&missing=1"

const closed_spare = "/?copies=3&old=1024&new=1024&spread=strict&alone=yes"
  + "&machines=a-8-0_a-8-0_a-8-0_b-1-0&extra=1&missing=0"

const uneven_today =
  "/?copies=6&old=1024&new=1024&spread=strict&machines=a-16-0_b-1-0&extra=1&missing=0"

test "the number of copies isn't blamed when the machines can hold them all" {
  tab = open_tab(small_zone)
  expect tab.is_visible("The update stalls in wave 5") and tab.is_visible("4 of 5")
  expect tab.texts(css(".blockers b")) == ["Memory and machine sizes", "Zone spread"]
  expect tab.texts(css(".blocking .label")) == ["New copy's memory", "Zone spread", "Largest lead"]

  tab.visit(closed_spare)
  expect tab.is_visible("The update stalls in wave 1")
  expect tab.texts(css(".blockers b"))
    == ["Memory and machine sizes", "One copy per machine", "Zone spread", "Missing copies"]
}

test "a stall says how many new copies the machines can hold" {
  tab = open_tab(small_zone_with_six)
  expect tab.is_visible("The update stalls in wave 4") and tab.is_visible("5 of 6")
  expect tab.has_text(css(".blockers"), "every old copy gone, these machines take only 5 of the 6.")
  expect tab.texts(css(".blocking .label")).has("Number of copies")

  tab.visit(small_third_machine)
  expect tab.is_visible("The update stalls in wave 3")
  expect tab.has_text(css(".blockers"), "these machines take only 2 of the 3.")
}

test "today's number of copies isn't blamed when the machines have memory for them all" {
  tab = open_tab(uneven_today)
  expect tab.is_visible("The service doesn't fit, even before the update")
  expect tab.texts(css(".blockers b")) == ["Memory and machine sizes", "Zone spread"]
  expect tab.texts(css(".blocking .label")) == ["Old copy's memory", "Zone spread", "Largest lead"]
  expect tab.texts(css(".fixes button")).has("Run 2 copies")
}

test "when today's copies don't fit, it says how many old ones the machines can hold" {
  tab = open_tab("/?copies=6&old=1024&new=512&spread=strict&machines=a-4-0_b-1-0&extra=1&missing=0")
  expect tab.is_visible("The service doesn't fit, even before the update")
  expect tab.texts(css(".blockers li"))[2..]
    == ["Number of copies. These machines take only 5 of the 6."]
  expect tab.texts(css(".blocking .label")).has("Number of copies")
}

test "the page, the sheet and its Markdown name the machine that lacks only memory" {
  (address, ending) = each(
    (small_zone, "2 machines of 3. B1 would take it with 1.5 GiB more."),
    (small_zone_with_six, "any machine. B1 would take it with 1.5 GiB more."),
    (small_third_machine, "1 machine of 3. C1 would take it with 2 GiB more."),
    (uneven_today, "1 machine of 2. B1 would take it with 1 GiB more."),
    // The only machine that's short of memory already has a copy.
    (closed_spare, "1 machine of 4."),
    // These two tie, and zone A is drawn first though it's listed last.
    (
      "/?copies=4&old=1024&new=1024&machines=b-2-0_a-2-0&extra=1&missing=0",
      "any machine. A1 would take it with 1 GiB more.",
    ),
  )
  tab = open_tab(address)
  lines = tab.texts(css(".blockers li"))
  expect lines[0].cut_text("isn't free on ").1 == ending

  tab.click("Settings sheet")
  expect tab.texts(css(".blockers li")) == lines
  markdown = copy_markdown(tab)
  for line in lines {
    (label, text) = line.cut_text(". ")
    expect markdown.contains("- {label}: {text else ""}\n")
  }
}

test "a machine says why it would refuse the copy, even when the limits let none start" {
  tab = open_tab(oversized_copy)
  expect tab.texts(css(".reasons .badge")) == ["8 GiB short"]
}

test "the machines' badges bear out the rules of placement that a stall names" (sample: Sample) {
  set_time_limit(120s)
  drawn = sample.settings()
  tab = open_tab("/")
  for chosen in [drawn, Settings { ..drawn, extra: whole(0), missing: whole(0) }] {
    tab.visit("/?{link.write(chosen)}")
    named = tab.texts(css(".blockers b"))
    if named.is_empty() { continue }

    badges = [
      ("Memory and machine sizes", "iB short"),
      ("CPU and machine cores", " core"),
      ("One copy per machine", "has a copy"),
      ("Zone spread", "zone ahead"),
    ]
      .filter(it => named.has(it.0))
      .map(it => it.1)
    for badge in badges { expect tab.has_text(css(".reasons .badge"), badge) }
    expect tab.count(css(".machine:has(.badge)"))
      == (if badges.is_empty() { 0 } else { chosen.machines.size })
  }
}

test "a link that lists its zones backward has the verdict of the machines that are drawn" {
  tab = open_tab(
    "/?copies=13&old=512&new=3072&spread=strict&lead=2&extra=2&missing=0"
      + "&machines=c-16-0_b-16-512_b-12-1024_a-8-0"
  )
  expect tab.texts(css(".fixes button")) == []
  expect tab.has_text(css(".verdict h2"), "The update finishes")
}

test "a stall names the limit that would let it finish, and says that the other wouldn't" {
  tab = open_tab(needs_two_extra)
  expect tab.is_visible("The update stalls in wave 7")
  expect tab.texts(css(".blockers b"))[..2] == ["Memory and machine sizes", "Zone spread"]
  expect tab.texts(css(".blockers li"))[2..] == [
    "Extra copies. Allowing 2 would let it finish.",
    "Missing copies. 7 copies must keep serving, so no old copy can stop to make room. Raising it alone wouldn't let it finish.",
  ]
  expect tab.texts(css(".changeover .blocking .label")) == ["Extra", "Missing"]
}

test "a missing limit that would let it finish is named even when no old copy is left" {
  tab = open_tab(
    "/?copies=4&old=1024&new=3072&spread=strict&machines=a-16-0_b-4-0&extra=1&missing=pc50"
  )
  expect tab.is_visible("The update stalls in wave 2")
  expect tab.count(css(".block.is-old_serving")) == 0
  expect tab.texts(css(".blockers b"))[..2] == ["Memory and machine sizes", "Zone spread"]
  expect tab.texts(css(".blockers li"))[2..] == ["Missing copies. Allowing 3 would let it finish."]
  expect tab.texts(css(".changeover .blocking .label")) == ["Missing"]
}

test "limits that have been reached each say whether raising them would do" {
  wouldnt = "Raising it alone wouldn't let it finish."
  (address, copies, ending) =
    each((needs_one_missing, 3, "Allowing 1 would let it finish."), (beyond_one_fix, 2, wouldnt))
  tab = open_tab(address)
  expect tab.texts(css(".blockers li"))[1..3] == [
    "Extra copies. None are allowed, so a new copy can't start until an old one stops. {wouldnt}",
    "Missing copies. {copies} copies must keep serving, so no old copy can stop to make room. {ending}",
  ]
  expect tab.texts(css(".changeover .blocking .label")) == ["Extra", "Missing"]
}

test "the fixes that need luck are marked, for the eye and for a screen reader" {
  tab = open_tab(needs_two_extra)
  marked = tab.texts(css(".fixes button:has(svg)"))
  expect marked
    == ["Allow 2 extra", "Grow small machines to 10 GiB", "Cut memory to 2.5 GiB", "Run 6 copies"]
  for fix in marked {
    expect tab.name_of(css(".fixes button", text: fix)) == "{fix}, with luck"
  }

  for fix in ["Only prefer an even spread", "Add 1 machine like A1 to zone B"] {
    expect tab.name_of(css(".fixes button", text: fix)) == fix
  }

  expect tab.texts(css(".fixes p"))
    == ["marks a fix that stalls if the old copies stop in another order."]
  tab.click("Allow 2 extra, with luck")
  expect tab.has_text(css(".verdict h2"), "The update finishes")
  tab.click("Unlucky order")
  expect tab.has_text(css(".verdict h2"), "The update stalls")
}

test "the mark isn't explained when no fix has it" {
  tab = open_tab(needs_one_missing)
  expect tab.texts(css(".fixes")) == ["Allow 1 missing"] and tab.count(css(".fixes svg")) == 0
}

test "a fix says that it causes an outage exactly when picking it shows that caution" (
  sample: Sample,
) {
  set_time_limit(120s)
  tab = open_tab("/?{link.write(sample.settings())}")
  for fix in tab.texts(css(".fixes button")) {
    button = css(".fixes button", text: fix)
    spoken = tab.name_of(button)
    tab.click(button)
    is_cautioned = tab.count(css(".caution"), showing: "This causes an outage") > 0
    for words in [fix, spoken] {
      expect words.ends_with(" (causes an outage)") == is_cautioned
    }

    tab.click("Undo")
  }
}

test "a stall for lack of CPU names CPU, and not memory" {
  tab = open_tab(out_of_cpu)
  expect tab.is_visible("The update stalls in wave 4") and tab.is_visible("3 of 6")
  expect tab.texts(css(".blockers li")) == [
    "CPU and machine cores. A new copy needs 1.5 cores, which isn't free on any machine. A1 would take it with 0.5 cores more.",
    "Missing copies. 6 copies must keep serving, so no old copy can stop to make room. Allowing 1 would let it finish.",
  ]
  expect tab.texts(css(".reasons .badge")) == List.filled(3, "0.5 cores short")

  tab.click("Allow 1 missing")
  expect tab.is_visible("The update finishes in 4 waves") and tab.is_visible("5 of 6 (83%)")
}

test "memory and CPU each name the machine that lacks only that" {
  tab = open_tab(out_of_each)
  expect tab.is_visible("The update stalls in wave 4")
  expect tab.texts(css(".blockers b"))
    == ["Memory and machine sizes", "CPU and machine cores", "Missing copies", "Number of copies"]

  lines = tab.texts(css(".blockers li"))
  expect lines[0].ends_with("B1 would take it with 1 GiB more.")
  expect lines[1].cut_text(". ").1
    == "A new copy needs 1 core, which isn't free on 2 machines of 3. A1 would take it with 0.5 cores more."
  expect lines[3].ends_with("take only 7 of the 8.")
}

test "no machine would take the copy with more of one resource when each lacks both" {
  tab = open_tab(out_of_both)
  expect tab.is_visible("The update stalls in wave 1")
  expect tab.texts(css(".reasons .badge"))
    == ["2 GiB short", "1 core short", "2 GiB short", "1 core short"]
  expect tab.texts(css(".blockers li"))[..2] == [
    "Memory and machine sizes. A new copy needs 2 GiB, which isn't free on any machine.",
    "CPU and machine cores. A new copy needs 1 core, which isn't free on any machine.",
  ]
  expect tab.texts(css(".blockers b"))[2..] == ["Missing copies"]
}

test "when today's copies lack CPU, it's an old copy's that's measured" {
  tab = open_tab(no_cpu_today)
  expect tab.is_visible("The service doesn't fit, even before the update")
  expect tab.texts(css(".blockers li")) == [
    "CPU and machine cores. An old copy needs 1 core, which isn't free on any machine. A1 would take it with 0.25 cores more.",
    "Number of copies. These machines take only 2 of the 5.",
  ]
}

test "an update can have enough CPU in one order of stopping, and not in the other" {
  tab = open_tab(
    "/?copies=3&old=1024&new=1024&oldcpu=500&newcpu=1500&machines=a-16-0-3-0_b-16-0-2-0&extra=1&missing=0"
  )
  expect tab.is_visible("The update finishes in 4 waves")
  expect tab.has_text(css(".caution"), "in another order")
  tab.click("Unlucky order")
  expect tab.is_visible("The update stalls in wave 3")
  expect tally(tab, "A1") == ["1 old", "1 new"]
  expect tally(tab, "B1") == ["1 new"]
}

test "the fixes for CPU follow those for memory, need no luck, and each lets the update finish" {
  (address, offered) = each(
    (
      out_of_cpu,
      "Allow 1 missing|Add 1 machine like A1 to zone A|Grow small machines to 5 cores|Cut CPU to 1.25 cores|Run 5 copies",
    ),
    (
      out_of_each,
      "Add 1 machine like C1 to zone A|Grow small machines to 6 GiB|Grow small machines to 3 cores|Cut memory to 1344 MiB|Cut CPU to 0.85 cores|Run 7 copies",
    ),
    (out_of_both, "Allow 1 missing|Add 1 machine like A1 to zone A|Run 3 copies"),
    (
      no_cpu_today,
      "Add 3 machines like A1: 2 to zone A and 1 to zone B|Grow small machines to 4 cores|Run 2 copies",
    ),
    (
      "/?copies=2&old=1024&new=1024&oldcpu=500&newcpu=500&machines=a-8-0-2-501&extra=1&missing=0",
      "Allow 1 missing|Add 1 machine like A1 to zone A|Grow small machines to 3 cores|Cut CPU to 0.45 cores|Run 1 copy",
    ),
  )
  tab = open_tab(address)
  expect tab.texts(css(".fixes button")).join("|") == offered and tab.count(css(".fixes svg")) == 0
  for fix in offered.split('|') {
    tab.click(fix)
    expect tab.has_text(css(".verdict h2"), "The update finishes")
    tab.click("Undo")
  }
}

test "the fix that adds machines follows its machine when others are removed" {
  tab = open_tab(out_of_each)
  tab.click("Edit B1")
  tab.click("Remove")
  expect tab.has_text(css(".fixes"), "like C1")
  tab.click("Edit C1")
  tab.click("Remove")
  expect tab.is_visible("Add 3 machines like A1 to zone A") and tab.browser_messages() == []
}

test "the longest fix fits on a phone" {
  longest = "Add 17 machines like A1: 5 to zone A, 4 to zone B, 4 to zone C and 4 to zone D"
  tab = open_tab("/?copies=80&old=1024&new=1024&machines=a-4-0_b-4-0_c-4-0_d-4-0&extra=1&missing=0")
  tab.resize(360, 800)
  (button, box) = (tab.bounding_box(longest), tab.bounding_box(css(".verdict")))
  expect button.x + button.width <= box.x + box.width
  expect not tab.overflows_horizontally(css("html, .fixes button"))
}
