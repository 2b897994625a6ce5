import test_tabs { BoundingBox, BrowserTab, css, open_tab }

import ./link
import ./rollout { Rollout }
import ./tab_helpers { just_enough_cpu, nearest, no_cpu_today, out_of_cpu, part_of, tally }

with test_tabs

// Measures each block of a machine on the screen, as its bottom and top in quarters of a GiB.
fn measured(tab: BrowserTab, name: Str, gib: Int) -> List<(Int, Int)> {
  tank = tab.bounding_box(part_of(name, ".tank"))
  (ground, quarter) = (tank.y + tank.height, tank.height / F64(gib * 4))
  tab.bounding_boxes(part_of(name, ".block"))
    .map(it => (nearest((ground - it.y - it.height) / quarter), nearest((ground - it.y) / quarter)))
}

test "blocks and machines are drawn to scale" {
  tab = open_tab("/")
  tab.set_reduced_motion(true)

  // These are 2 GiB of other work under three new copies, and 1.5 GiB under an old and a new one.
  expect measured(tab, "A1", 16) == [(0, 8), (8, 24), (24, 40), (40, 56)]
  expect measured(tab, "B1", 12) == [(0, 6), (6, 18), (18, 34)]

  tanks = tab.bounding_boxes(css(".tank"))
  expect tanks.map(it => nearest(16.0 * it.height / tanks[0].height)) == [16, 8, 12, 12, 16, 8]
}

test "at every moment, each block is inside its machine and the counts keep both limits" {
  tab = open_tab("/?copies=5&old=1024&new=1536&machines=a-5-512_b-3-0&extra=2&missing=1")
  tab.set_reduced_motion(true)
  moments = tab.count(css(".moment"))
  expect moments > 9
  for moment in 0..moments {
    tab.type("Moment of the update", "{moment}")
    for name in ["A1", "B1"] {
      tank = tab.bounding_box(part_of(name, ".tank"))
      for block in tab.bounding_boxes(part_of(name, ".block")) {
        expect tank.y <= block.y and block.y + block.height <= tank.y + tank.height
      }
    }

    expect tab.count(css(".block:not(.is-other_work)")) <= 7
    expect tab.count(css(".block.is-old_serving, .block.is-new_serving")) >= 4
  }
}

test "the labels count a stopping copy until it has gone" {
  tab = open_tab("/?copies=3&old=1024&new=512&machines=a-4-0_b-2-256&extra=0&missing=1")
  tab.type("Moment of the update", "1")
  expect tab.texts(css(".zone h3")) == ["Zone A 2 copies", "Zone B 1 copy"]
  expect tab.texts(css(".free")) == ["2 GiB free", "768 MiB free"]
  tab.click("Step forward")
  expect tab.texts(css(".free")) == ["2.5 GiB free", "768 MiB free"]
}

const small_copies =
  "/?copies=30&old=256&new=384&machines=a-64-49152_b-64-49152_c-64-49152&extra=pc25&missing=pc25"

test "a copy's label gives its own state and memory" {
  expect open_tab("/").texts(part_of("B1", ".block :is(b, span)"))
    == ["Old", "3 GiB", "New", "4 GiB"]
}

test "small copies join into a band for each state, and are counted under their machine" {
  tab = open_tab(small_copies)
  tab.set_reduced_motion(true)
  tab.type("Moment of the update", "3")
  expect tally(tab, "A1") == ["7 old", "5 new"]
  expect tally(tab, "B1") == ["8 old", "5 new"] and tally(tab, "C1") == ["8 old", "5 new"]
  expect tab.texts(css(".free")) == ["12.37 GiB free", "12.12 GiB free", "12.12 GiB free"]
  expect tab.name_of(part_of("A1", ".band.is-old_serving")) == "Old, 7 × 256 MiB"

  // In eighths of a GiB, 1.75 GiB is 14 and 1.875 GiB is 15.
  eighth = tab.bounding_box(part_of("A1", ".tank")).height / 512.0
  expect nearest(tab.bounding_box(part_of("A1", ".band.is-old_serving")).height / eighth) == 14
  expect nearest(tab.bounding_box(part_of("A1", ".band.is-new_serving")).height / eighth) == 15

  tab.click("Step forward")
  expect tally(tab, "A1") == ["2 old", "5 stopping", "5 new"]
}

test "a hundred tiny copies nearly fill a small machine, and stay inside it" {
  tab = open_tab("/?copies=100&old=10&new=10&machines=a-1-0_b-64-65536&extra=2&missing=0")
  tab.set_reduced_motion(true)
  tab.type("Moment of the update", "0")
  expect tally(tab, "A1") == ["100 old"] and tab.texts(part_of("A1", ".free")) == ["24 MiB free"]
  filled = tab.bounding_box(part_of("A1", ".band.is-old_serving")).height
  expect nearest(100.0 * filled / tab.bounding_box(part_of("A1", ".tank")).height) == 98

  tab.click("Step forward")
  expect tally(tab, "A1") == ["100 old", "2 starting"]
  expect tab.texts(part_of("A1", ".free")) == ["4 MiB free"]
  starting = tab.bounding_box(part_of("A1", ".band.is-starting"))
  expect starting.height >= 1.0 and starting.y >= tab.bounding_box(part_of("A1", ".tank")).y
  expect tally(tab, "B1") == [] and tab.count(part_of("B1", ".block:not(.is-other_work)")) == 0
}

// A machine gives its counts in a tally, or else each copy has a label that fits inside it.
fn expect_countable(tab: BrowserTab, name: Str, held: Host) {
  states = [
    ("old", held.old_serving),
    ("stopping", held.stopping),
    ("starting", held.starting),
    ("new", held.new_serving),
  ]
  counts = tally(tab, name)
  if not counts.is_empty() or held.copies() == 0 {
    expect counts == states.filter(it => it.1 > 0).map(((state, count)) => "{count} {state}")
    return
  }

  labels = tab.texts(part_of(name, ".block b"))
  for (state, count) in states {
    expect labels.count(it => it.lower_ascii() == state) == count
  }

  copies = tab.bounding_boxes(part_of(name, ".block:not(.is-other_work)"))
  for at, label in tab.bounding_boxes(part_of(name, ".block b")) {
    expect label.height <= copies[at].height and label.width <= copies[at].width
  }
}

fn boxes(tab: BrowserTab, selector: Str) -> List<BoundingBox> {
  if tab.count(css(selector)) == 0 { [] } else { tab.bounding_boxes(css(selector)) }
}

// Chromium lays a page out in 64ths of a pixel, and rounds both a block's bottom and its height.
const rounding = 2.0 / 64.0

// Each block keeps a pixel of color to itself, inside its machine.
fn expect_visible(tab: BrowserTab, tanks: [BoundingBox], selector: Str) {
  all = boxes(tab, selector)
  for block in all {
    expect block.height >= 1.0 and tanks.any(it => it.overlaps(block))
  }

  for tank in tanks {
    var ground = tank.y + tank.height
    for block in all.filter(it => it.overlaps(tank)) {
      expect block.y + block.height <= ground + rounding
      ground = block.y
    }

    expect ground >= tank.y
  }

  // A block that isn't a band loses a pixel at each edge to its outline.
  for block in boxes(tab, "{selector}:not(.band)") { expect block.height >= 5.0 }
}

fn memory_taken(held: Host, kind: Kind) -> Int {
  match kind {
    :other_work => held.machine.other_memory
    :old_serving => held.old_serving * held.old_memory
    :stopping => held.stopping * held.old_memory
    :starting => held.starting * held.new_memory
    :new_serving => held.new_serving * held.new_memory
  }
}

fn cpu_taken(held: Host, kind: Kind) -> Int {
  match kind {
    :other_work => held.machine.other_cpu
    :old_serving => held.old_serving * held.old_cpu
    :stopping => held.stopping * held.old_cpu
    :starting => held.starting * held.new_cpu
    :new_serving => held.new_serving * held.new_cpu
  }
}

// The part of a machine's memory or CPU that one state takes.
fn share_taken(held: Host, resource: Resource, kind: Kind) -> F64 {
  match resource {
    :memory => F64(memory_taken(held, kind)) / F64(held.machine.gib * 1024)
    :cpu => F64(cpu_taken(held, kind)) / F64(held.machine.cores * 1000)
  }
}

// A state that would be thinner than this many pixels may be thickened, at the others' cost.
const thin = 1.5

fn expect_to_scale(tab: BrowserTab, hosts: [Host], resource: Resource) {
  (outer, inner) = if resource == :memory { (".tank", ".block") } else { (".gauge ul", ".slice") }
  tanks = boxes(tab, outer)
  expect_visible(tab, tanks, inner)
  for kind in Kind.all {
    all = boxes(tab, "{inner}.is-{kind.name}")
    for at, held in hosts {
      exact = share_taken(held, resource, kind) * tanks[at].height
      thickened =
        Kind.all.count(it => 0.0 < share_taken(held, resource, it) * tanks[at].height < thin)
      drawn = all.filter(it => it.overlaps(tanks[at])).sum(it => it.height)
      expect (drawn > 0.0) == (exact > 0.0)
      expect exact - F64(thickened) * thin - 0.25 < drawn <= max(exact + rounding, thin)
    }
  }
}

fn expect_legible(query: Str, moments: Int) {
  chosen = link.parse(query) else panic("the link is mistyped")
  tab = open_tab("/?{query}")
  tab.set_reduced_motion(true)
  tab.resize(each(1280, 360), 800)
  for moment, frame in Rollout(chosen).frames[..moments] {
    tab.type("Moment of the update", "{moment}")
    expect not tab.overflows_horizontally(css("html, .machine"))
    expect_to_scale(tab, frame.fleet.hosts, :memory)
    if chosen.counts_cpu() { expect_to_scale(tab, frame.fleet.hosts, :cpu) }
    for at, held in frame.fleet.hosts {
      expect_countable(tab, words.machine_name(chosen.machines, at), held)
    }
  }
}

test "copies of any size can be seen and counted, on a desktop and on a phone" {
  set_time_limit(120s)
  (before, after) =
    each((1, 3), (1, 6600), (600, 2500), (2600, 3), (4600, 5000), (6600, 3), (6600, 6600))
  expect_legible("copies=9&old={before}&new={after}&machines=a-64-1_b-16-4096&extra=2&missing=2", 6)
}

test "slivers stay inside a machine that's full, or tiny beside the largest" {
  set_time_limit(120s)
  crowded = each(
    "old=1&new=1&machines=a-1024-1048570",
    "old=1&new=1&machines=a-1-1018_b-1024-1048576",
    "old=1&new=1&machines=a-10-10234_b-64-65536",
    "old=13107&new=1&machines=a-64-0",
  )
  expect_legible("copies=5&{crowded}&extra=1&missing=0", 6)
}

test "small copies can be seen and counted on 24 machines" {
  set_time_limit(120s)
  machines = List.filled(6, "a-64-900_b-64-900_c-64-900_d-64-900").join("_")
  expect_legible("copies=100&old=128&new=192&machines={machines}&extra=pc25&missing=pc25", 5)
}

test "the longest count fits under the narrowest machine" {
  set_time_limit(120s)
  expect_legible("copies=100&old=9&new=9&machines=a-9-0{"_a-1-0".repeat(7)}&extra=0&missing=100", 3)
}

test "each machine has a gauge beside its memory, and its free CPU under it" {
  tab = open_tab(out_of_cpu)
  tab.set_reduced_motion(true)
  expect tab.texts(css(".homeless")) == ["1 GiB, 1.5 cores"]
  for name in ["A1", "B1", "C1"] {
    expect tab.texts(part_of(name, ":is(.gauge, .cores, .free)"))
      == ["CPU", "4 cores", "13 GiB free", "1 core free"]

    (tank, gauge) =
      (tab.bounding_box(part_of(name, ".tank")), tab.bounding_box(part_of(name, ".gauge ul")))
    expect gauge.x > tank.x + tank.width and gauge.width < tank.width / 3.0
    top = tab.bounding_box(part_of(name, ".slice.is-new_serving")).y
    expect nearest(100.0 * (gauge.y + gauge.height - top) / gauge.height) == 75
  }
}

test "a screen reader gets a gauge's amounts" {
  tab = open_tab(out_of_cpu)
  names = ["ul", ".is-other_work", ".is-old_serving", ".is-new_serving"].map(
    it => tab.name_of(part_of("A1", ".gauge {it}"))
  )
  expect names
    == ["CPU, 3 cores used of 4 cores", "Other work, 0.5 cores", "Old, 1 core", "New, 1.5 cores"]
}

test "starting and stopping copies hold their CPU" {
  tab = open_tab(just_enough_cpu)
  for (moment, state) in [(1, "starting"), (3, "stopping")] {
    tab.type("Moment of the update", "{moment}")
    expect tab.count(css(".slice.is-{state}")) == 1
    expect tab.texts(css(".free")) == ["5 GiB free", "0 cores free"]
  }
}

test "CPU is drawn exactly when either copy asks for some" {
  machines = each("a-16-0_b-8-0", "a-16-0-4-500_b-8-0-2-500")
  tab = open_tab("/?copies=7&old=512&new=3072&spread=strict&machines={machines}&extra=1&missing=0")
  expect tab.count(css(".gauge")) == 0 and not tab.has_text(css("main"), "core")
  tab.click(each("Raise: Old copy's CPU", "Raise: New copy's CPU"))
  expect tab.count(css(".gauge")) == 2 and tab.has_text(css("main"), "core")
}

test "if today's copies lack CPU, it's an old copy that waits and that machines are short of" {
  tab = open_tab(no_cpu_today)
  expect tab.texts(css(".homeless")) == List.filled(3, "1 GiB, 1 core")
  expect tab.texts(css(".reasons")) == List.filled(2, "0.25 cores short")
}

test "CPU of any amount is to scale inside its gauge, on a desktop and on a phone" {
  set_time_limit(120s)
  amounts = each(
    "oldcpu=1&newcpu=1&machines=a-8-0-256-255994",
    "oldcpu=0&newcpu=200&machines=a-8-0-1-0_b-1024-0-256-256000",
    "oldcpu=51200&newcpu=0&machines=a-8-0-256-0",
    "oldcpu=333&newcpu=1250&machines=a-8-0-3-1_b-4-0-64-500",
  )
  expect_legible("copies=5&old=1024&new=1024&{amounts}&extra=1&missing=0", 6)
}

test "gauges can be read with 100 copies on 24 machines, and leave room for the copies' labels" {
  set_time_limit(120s)
  machines = List.filled(6, "a-8-900-4-333_b-8-900-8-500_c-8-900-256-1_d-8-900-2-125").join("_")
  expect_legible(
    "copies=100&old=1024&new=1024&oldcpu=375&newcpu=505&machines={machines}&extra=pc25&missing=pc25",
    4,
  )
}
