import ./helpers { machine, service, whole, with_cores }

fn named(chosen: Settings) -> List<Blocker> {
  played = Rollout(chosen)
  find(played, fixes.find(played))
}

test "full machines block, along with the limit that keeps the old copies on them" {
  expect named(service(2, [machine(:a, 2)])) == [:memory, :missing]
  expect named(service(2, [machine(:a, 3)])) == []
}

test "with no extra and none missing, the machines aren't to blame" {
  expect named(Settings { ..service(2, [machine(:a, 8)]), extra: whole(0) }) == [:extra, :missing]
}

test "limits of zero don't hide what every machine would refuse the copy for" {
  chosen = Settings { ..service(2, [machine(:a, 4), machine(:b, 4)]), extra: whole(0) }

  // No change to the limits or the number of copies could let this one finish.
  expect named(Settings { ..chosen, new_memory: 8192 }) == [:memory, :extra, :missing, :copies]
  expect named(Settings { ..chosen, is_one_per_machine: true }) == [:sharing, :extra, :missing]
}

test "a reason that only adds to another isn't named" {
  // The small machine is full, but it would be refused for having a copy anyway.
  chosen = service(2, [machine(:a, 8), machine(:b, 1)])
  expect named(Settings { ..chosen, is_one_per_machine: true }) == [:sharing, :missing]
}

test "CPU blocks by the same rule as memory" {
  chosen = Settings { ..service(2, [with_cores(machine(:a, 8), 2)]), old_cpu: 1000, new_cpu: 1000 }
  expect named(chosen) == [:cpu, :missing]
  expect named(Settings { ..chosen, machines: [with_cores(machine(:a, 2), 2)] })
    == [:memory, :cpu, :missing]

  // The small machine lacks memory, but it would be refused for CPU anyway.
  expect named(Settings { ..chosen, machines: [machine(:a, 4), machine(:b, 1)] })
    == [:cpu, :missing]
}

test "a full zone and a required spread block together" {
  chosen = Settings { ..service(3, [machine(:a, 8), machine(:b, 1)]), spread: :strict }
  expect named(chosen) == [:memory, :spread, :missing]
}

test "the missing limit isn't named once every old copy has gone" {
  chosen = Settings { ..service(3, [machine(:a, 4)]), new_memory: 2048, missing: whole(3) }
  expect named(chosen) == [:memory, :copies] and room_for(chosen, :incoming) == 2
}

test "copies that don't fit today aren't blamed on the limits" {
  expect named(service(5, [machine(:a, 3)])) == [:memory, :copies]
}
