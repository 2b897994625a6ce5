import ./helpers { Sample, markdown_for }

// A sample's link, but with its zones in any order, which no link that the page writes has.
fn mixed_link(sample: Sample) -> Text {
  drawn = sample.settings().machines.map(write_machine).join("_")
  listed = sample.listed_machines().map(write_machine).join("_")
  write(sample.settings()).replace("&machines={drawn}&", "&machines={listed}&")
}

test "settings read back as they were written" (sample: Sample) {
  chosen = Settings { ..sample.settings(), name: "api-2" }
  expect parse(write(chosen)) == chosen
}

test "a link's machines are put by zone, and keep their order within each" (sample: Sample) {
  expect mixed_link(sample).contains(sample.listed_machines().map(write_machine).join("_"))
  expect parse(mixed_link(sample)) == sample.settings()
}

test "a link with any bad setting is refused" {
  good = "copies=2&old=512&new=768&machines=a-4-0&extra=1&missing=pc25"
  expect parse(good) is not none
  bad = each(
    "copies=0",
    "copies=101",
    "old=1.5",
    "new=",
    "machines=",
    "machines=e-4-0",
    "machines=a-1-1025",
    "machines=a-4-0{"_a-4-0".repeat(24)}",
    "machines=a-4-0-2",
    "machines=a-4-0-0-0",
    "machines=a-4-0-257-0",
    "machines=a-4-0-2-2001",
    "machines=a-4-0-2-0-",
    "machines=a-4-0-2-0--1",
    "machines=a-4-0-2-0-1.5",
    "machines=a-4-0-2-0-101",
    "machines=a-4-0-2-0-0-0",
    "oldcpu=-1",
    "oldcpu=0.5",
    "newcpu=256001",
    "newcpu=",
    "extra=-1",
    "missing=pc101",
    "spread=even",
    "lead=0",
    "alone=maybe",
    "name=Two%20Words",
    "name=-a",
  )

  // A setting that's given twice has its last value.
  expect parse("{good}&{bad}") is none
}

test "links that draw the same machines give the same sheet" (sample: Sample) {
  opened = parse(mixed_link(sample)) else panic("the link was refused")
  expect markdown_for(opened) == markdown_for(sample.settings())
}

test "a link is refused wherever it's cut" (sample: Sample) {
  query = mixed_link(sample)
  for kept in 0..query.size { expect parse(query[..kept]) is none }
}

// The page opens what `parse` gives, or else the example, and warns if the link `is_damaged`.
fn expect_warning(query: Str) { expect parse(query) is none and is_damaged(query) }

test "a link with a space anywhere gives the sender's settings or the warning" (sample: Sample) {
  query = mixed_link(sample)
  space = each(" ", "%20", "+")
  for at in 0..=query.size {
    spaced = "{query[..at]}{space}{query[at..]}"
    if parse(spaced) != parse(query) { expect_warning(spaced) }
  }
}

test "a link that has lost its end, or any letter of a name, gives the warning" (sample: Sample) {
  query = mixed_link(sample)
  for kept in 1..query.size { expect_warning(query[..kept]) }

  var start = 0
  for part in query.split('&') {
    for at in start..start + part.cut('=').0.size { expect_warning(query[..at] + query[at + 1..]) }
    start += part.size + 1
  }
}

test "only an empty part or a tracking code may be added, wherever it goes" (sample: Sample) {
  (added, is_ignored) = each(
    ("", true),
    ("utm_=", true),
    ("utm_name", true),
    ("clid=a=b", true),
    ("gclid=copies", true),
    ("=", false),
    ("=utm_a", false),
    ("utm=1", false),
    ("UTM_a=1", false),
    ("a_utm_b=1", false),
    ("clids=1", false),
    ("ref=fbclid", false),
    ("Copies=2", false),
    ("%63opies=2", false),
  )
  expect parse(added) is none and is_damaged(added) == not is_ignored

  query = mixed_link(sample)
  parts: List<Text> = query.split('&').list().map(it => "{it}")
  for at in 0..=parts.size {
    longer = (parts[..at] + ["{added}"] + parts[at..]).join("&")
    if is_ignored {
      expect parse(longer) == parse(query) and not is_damaged(longer)
    } else {
      expect_warning(longer)
    }
  }
}

test "any one setting, without the rest of its link, gives the warning" (sample: Sample) {
  for part in mixed_link(sample).split('&') { expect_warning("{part}&utm_source=mail") }
}

test "a link is read whatever the order of its parts" {
  query =
    "name=api&copies=2&old=512&new=768&spread=strict&lead=3&machines=a-4-0&extra=1&missing=pc25"
  expect parse(query).map(write)
    == "name=api&copies=2&old=512&new=768&oldcpu=0&newcpu=0&lead=3&machines=a-4-0-1-0&extra=1&missing=pc25&spread=strict"
}

test "a link gives CPU in thousandths, and a machine's cores before its other work's CPU" {
  query = "copies=2&old=1&new=1&oldcpu=250&newcpu=256000&machines=a-8-512-3-3000&extra=1&missing=0"
  chosen = parse(query) else panic("the link was refused")
  expect (chosen.old_cpu, chosen.new_cpu) == (250, 256_000)
  expect chosen.machines
    == [Machine { zone: :a, gib: 8, other_memory: 512, cores: 3, other_cpu: 3000 }]
}

test "an older link uses no CPU, and has a core for each 4 GiB, rounded up" {
  query = "copies=2&old=1&new=1&machines=a-1-0_a-4-512_a-5-0_a-1024-0&extra=1&missing=0"
  chosen = parse(query) else panic("the link was refused")
  expect (chosen.old_cpu, chosen.new_cpu) == (0, 0)
  expect chosen.machines.map(it => (it.cores, it.other_cpu)) == [(1, 0), (1, 0), (2, 0), (256, 0)]
}

test "a machine's sixth part is its copies today, and 0 isn't the same as none" {
  machines = "a-4-0-1-0-100_a-4-0-1-0-0_a-4-0-1-0"
  query = "copies=2&old=1&new=1&machines={machines}_b-4-0&extra=1&missing=0"
  chosen = parse(query) else panic("the link was refused")
  expect chosen.machines.map(it => it.copies_today) == [100, 0, none, none]
  expect write(chosen).contains("&machines={machines}_b-4-0-1-0&")
}
