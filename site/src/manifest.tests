import ./helpers { machine, percent, service, whole }

const plain = Settings {
  ..service(7, [machine(:a, 8)]),
  new_memory: 1536,
  extra: percent(25),
  missing: whole(2),
  max_lead: 3,
}

test "it has the limits as they were typed, and the new version's memory" {
  expect yaml(plain)
    .contains(each("replicas: 7\n", "maxSurge: 25%\n", "maxUnavailable: 2\n", "memory: 1536Mi\n"))
}

test "the rules of placement appear only when they're chosen" {
  expect yaml(Settings { ..plain, spread: :anywhere }).ends_with("1536Mi")
  expect yaml(plain).contains("maxSkew: 1\n          whenUnsatisfiable: ScheduleAnyway")

  strict = yaml(Settings { ..plain, spread: :strict, is_one_per_machine: true })
  expect strict.contains("maxSkew: 3\n          whenUnsatisfiable: DoNotSchedule")
  expect strict.contains("\n      affinity:\n        podAntiAffinity:")
}

test "it requests the new version's CPU whenever either asks for some" {
  (old_cpu, new_cpu) = each((250, 1500), (0, 1000), (250, 0))
  expect yaml(Settings { ..plain, old_cpu, new_cpu })
    .contains("\n              memory: 1536Mi\n              cpu: {new_cpu}m\n      topology")
  expect not yaml(plain).contains("cpu")
}
