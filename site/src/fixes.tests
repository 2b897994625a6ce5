import ./helpers {
  Sample, full_size, full_size_with_cpu, full_size_with_numbers, machine, percent, service, whole,
  with_cores,
}
import ./model

fn fixes_for(chosen: Settings) -> List<Change> { find(Rollout(chosen)) }

test "a full machine has five ways out, each as small as it can be" {
  expect fixes_for(service(4, [machine(:a, 4), machine(:b, 1, other_memory: 512)])) == [
    :allow(:missing, 1),
    :add_machines(0, [machine(:b, 4)]),
    :grow_machines(2),
    :shrink_memory(512),
    :run_fewer(3),
  ]
}

test "only the limits are offered when only they block" {
  chosen = Settings { ..service(4, [machine(:a, 16)]), extra: whole(0) }
  expect fixes_for(chosen) == [:allow(:extra, 1), :allow(:missing, 1)]
}

test "a rule of placement that blocks can be relaxed" {
  chosen = service(3, [machine(:a, 8), machine(:a, 8), machine(:b, 1)])
  expect fixes_for(Settings { ..chosen, spread: :strict }).has(:prefer_spread)
  expect fixes_for(Settings { ..chosen, is_one_per_machine: true }).has(:share_machines)
  expect fixes_for(chosen) == []
}

test "fewer copies are offered even where a single one would stall" {
  chosen = Settings {
    ..service(6, [machine(:a, 8)]),
    new_memory: 2048,
    extra: whole(0),
    missing: percent(25),
  }

  expect fixes_for(chosen).has(:run_fewer(4))
}

test "one missing copy is offered even where letting them all go would stall" {
  chosen = Settings {
    ..service(6, [
      machine(:b, 16, other_memory: 1536),
      machine(:c, 8, other_memory: 1536),
      machine(:c, 6, other_memory: 1536),
    ]),
    old_memory: 1536,
    new_memory: 3584,
    spread: :strict,
    extra: whole(2),
  }

  expect fixes_for(chosen).has(:allow(:missing, 1))
}

test "two extra copies are offered even where six would stall" {
  chosen = Settings {
    ..service(6, [
      machine(:a, 6, other_memory: 1024),
      machine(:b, 16, other_memory: 1024),
      machine(:c, 6),
    ]),
    old_memory: 512,
    new_memory: 3072,
    spread: :strict,
    max_lead: 2,
    extra: whole(0),
  }

  expect fixes_for(chosen).has(:allow(:extra, 2))
}

test "sometimes no single change is enough" {
  chosen = Settings { ..service(2, [machine(:a, 2)]), new_memory: 4096, extra: whole(0) }
  expect fixes_for(chosen) == []
}

test "one missing copy fewer than is suggested would stall" (sample: Sample) {
  for change in fixes_for(sample.settings()) {
    if change is :allow(:missing, count) {
      expect Rollout(Settings { ..sample.settings(), missing: whole(count - 1) }).outcome == :stalls
    }
  }
}

fn finishes(chosen: Settings) -> Bool { model.play(chosen).outcome == "finishes" }

test "at full size, each fix works, and a setting is offered if easing it fully would" (seed: u32) {
  chosen = each(full_size(seed), full_size_with_cpu(seed), full_size_with_numbers(seed))
  offered = fixes_for(chosen)
  if finishes(chosen) {
    expect offered == []
    return
  }

  expect offered.all(change => finishes(change.applied_to(chosen)))
  expect offered.any(it => it is :allow(:extra, _))
    or not finishes(Settings { ..chosen, extra: percent(100) })
  expect offered.any(it => it is :allow(:missing, _))
    or not finishes(Settings { ..chosen, missing: percent(100) })
  expect offered.has(:prefer_spread) == finishes(Settings { ..chosen, spread: :prefer })
  expect offered.has(:share_machines) == finishes(Settings { ..chosen, is_one_per_machine: false })
}

test "the least growth and the least cut are offered, even where a little more would stall" {
  machines: List<Machine> = each(
    [
      machine(:a, 16, other_memory: 1536),
      machine(:a, 4, other_memory: 1536),
      machine(:c, 4, other_memory: 1536),
    ],
    [
      machine(:a, 6, other_memory: 1024),
      machine(:b, 6, other_memory: 512),
      machine(:b, 12, other_memory: 1536),
    ],
  )
  chosen = Settings {
    ..service(each(6..12), machines),
    old_memory: 512,
    new_memory: each(3072, 4096),
    spread: :strict,
    max_lead: each(1, 2),
    extra: whole(2),
    missing: whole(each(0, 1)),
    is_unlucky: each(false, true),
  }

  if finishes(chosen) { return }
  growths = List.filled_by(64, at => Change.grow_machines(at + 1))
  cuts =
    List.filled_by(chosen.new_memory / 64, at => Change.shrink_memory(chosen.new_memory - at * 64))
  expect fixes_for(chosen).filter(it => it is :grow_machines(_) | :shrink_memory(_))
    == [growths, cuts].filter_map(all => all.first_where(it => finishes(it.applied_to(chosen))))
}

test "the fewest cores and the least cut of CPU that would do are offered" (sample: Sample) {
  chosen = Settings { ..sample.settings(), new_cpu: each(50, 1500, 2251) }
  if finishes(chosen) { return }
  growths = List.filled_by(40, at => Change.grow_cores(at + 1))
  cuts = List.filled_by(chosen.new_cpu / 50, at => Change.shrink_cpu((at + 1) * 50)).reversed()
  expect fixes_for(chosen).filter(it => it is :grow_cores(_) | :shrink_cpu(_))
    == [growths, cuts].filter_map(all => all.first_where(it => finishes(it.applied_to(chosen))))
}

test "CPU is never cut to nothing" {
  chosen = Settings { ..service(2, [with_cores(machine(:a, 8), 1)]), old_cpu: 490, new_cpu: 100 }
  expect finishes(Settings { ..chosen, new_cpu: 0 })
  expect not fixes_for(chosen).any(it => it is :shrink_cpu(_))
}

test "a growth or a cut of CPU is found far beyond the nearest steps" {
  chosen = Settings { ..service(1, [with_cores(machine(:a, 8), 1)]), new_cpu: 256_000 }
  expect fixes_for(chosen) == [:grow_cores(256), :shrink_cpu(1000)]
}

test "added machines are like the one that holds most new copies in the model" (sample: Sample) {
  chosen = sample.settings()
  ranked = List.filled_by(chosen.machines.size, at => at).sorted_by(at => {
    one = chosen.machines[at]
    alone = Settings { ..chosen, machines: [one], is_one_per_machine: false }
    (-model.most_held(alone, :new_serving), one.other_memory - one.gib * 1024)
  })

  for change in fixes_for(chosen) {
    :add_machines(like, added) = change else continue
    expect like == ranked[0]
    expect added.all(
      it => it == Machine { ..chosen.machines[like], zone: it.zone, copies_today: none }
    )
  }
}

test "of machines that fit as many, the first with the most memory beside other work is copied" {
  machines = [machine(:a, 8), machine(:a, 16, other_memory: 8192), machine(:b, 9), machine(:c, 9)]
  chosen = Settings { ..service(9, machines.map(it => with_cores(it, 2))), new_cpu: 1000 }
  expect roomiest(chosen) == 2
}

test "a fix leaves each machine's number alone, and one that it adds has none" (sample: Sample) {
  chosen = sample.settings()
  for change in fixes_for(chosen) {
    for zone in Zone.all {
      (before, after) = (numbers_in(chosen, zone), numbers_in(change.applied_to(chosen), zone))
      expect after[..before.size] == before and after[before.size..].all(it => it is none)
    }
  }
}

fn numbers_in(chosen: Settings, zone: Zone) -> List<settings.CopiesToday?> {
  chosen.machines.filter(it => it.zone == zone).map(it => it.copies_today)
}
