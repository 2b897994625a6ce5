import ./helpers { Sample }
import ./report
import ./rollout { Rollout }

test "settings read back as they were written, with the machines by zone" (sample: Sample) {
  chosen = Settings { ..sample.settings(), name: "api-2" }
  expect parse(write(chosen))
    == Settings { ..chosen, machines: chosen.machines.sorted_by(it => Int(it.zone)) }
}

test "a link with any bad setting is refused" {
  good = "copies=2&old=512&new=768&machines=a-4-0&extra=1&missing=pc25"
  expect parse(good) is not none
  bad = each(
    "copies=0",
    "copies=101",
    "old=1.5",
    "new=",
    "machines=",
    "machines=e-4-0",
    "machines=a-1-1025",
    "machines=a-4-0{"_a-4-0".repeat(24)}",
    "extra=-1",
    "missing=pc101",
    "spread=even",
    "lead=0",
    "alone=maybe",
    "name=Two%20Words",
    "name=-a",
  )
  expect parse("{good}&{bad}") is none
}

test "links that draw the same machines give the same sheet" (sample: Sample) {
  mixed = sample.settings()
  as_drawn = Settings {
    ..mixed,
    machines: Zone.all.flat_map(zone => mixed.machines.filter(it => it.zone == zone)),
  }

  opened = parse(write(mixed)) else panic("the link was refused")
  expect report.markdown(Rollout(opened)) == report.markdown(Rollout(as_drawn))
}

test "a link is refused wherever it's cut" (sample: Sample) {
  query = write(sample.settings())
  for kept in 0..query.size { expect parse(query[..kept]) is none }
}

test "a link is read whatever the order of its parts" {
  query =
    "name=api&copies=2&old=512&new=768&spread=strict&lead=3&machines=a-4-0&extra=1&missing=pc25"
  expect parse(query).map(write)
    == "name=api&copies=2&old=512&new=768&lead=3&machines=a-4-0&extra=1&missing=pc25&spread=strict"
}
