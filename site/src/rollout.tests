import ./helpers {
  Sample, full_size, full_size_with_cpu, full_size_with_numbers, holding, machine, percent, service,
  whole, with_cores,
}
import ./model { Placed, State }
import ./settings { Zone }

// Each frame is its wave and step, and then the old, stopping, starting and new copies.
fn story(played: Rollout) -> List<Text> {
  played.frames.map(it => {
    state = it.fleet
    counts = "{state.old_serving()} {state.stopping()} {state.starting()} {state.new_serving()}"
    "{it.wave} {it.step.name}: {counts}"
  })
}

test "with one extra and none missing, a copy is ready before an old one stops" {
  played = Rollout(service(2, [machine(:a, 8)]))
  expect story(played) == [
    "0 before: 2 0 0 0", "1 start: 2 0 1 0", "1 ready: 2 0 0 1", "2 stop: 1 1 0 1",
    "2 start: 1 0 1 1", "2 ready: 1 0 0 2", "3 stop: 0 1 0 2", "3 end: 0 0 0 2",
  ]
  expect (played.outcome, played.lowest(), played.peak()) == (:finishes, 2, 3)
}

test "a full machine stalls, unless a copy may be missing" {
  full = service(2, [machine(:a, 2)])
  expect story(Rollout(full)) == ["0 before: 2 0 0 0", "1 end: 2 0 0 0"]
  expect Rollout(full).outcome == :stalls and Rollout(full).last().waiting == 1

  played = Rollout(Settings { ..full, missing: whole(1) })
  expect (played.outcome, played.lowest(), played.peak()) == (:finishes, 1, 2)
}

test "a larger version can stall after every old copy has gone" {
  played = Rollout(Settings { ..service(3, [machine(:a, 4)]), new_memory: 2048, missing: whole(3) })
  expect played.outcome == :stalls and played.lowest() == 0
  expect story(played).last() == "2 end: 0 0 0 2"
}

test "a missing limit that rounds down to nothing lets no copy go missing" {
  chosen = Settings { ..service(3, [machine(:a, 8)]), extra: whole(0), missing: percent(25) }
  expect Rollout(chosen).outcome == :stalls and Rollout(chosen).lowest() == 3
}

test "there's no update if today's copies don't fit" {
  played = Rollout(service(5, [machine(:a, 3)]))
  expect played.outcome == :no_room and played.last().waiting == 2
  expect story(played) == ["0 before: 3 0 0 0"]
}

test "with room to spare, the number of waves follows from the limits alone" {
  for copies in [1, 2, 7, 12, 100] {
    for extra in [0, 1, 2, 5, 100] {
      for missing in [0, 1, 3, copies].filter(it => it <= copies and extra + it > 0) {
        roomy = service(copies, [machine(:a, 200)])
        played = Rollout(Settings { ..roomy, extra: whole(extra), missing: whole(missing) })

        // Each wave replaces as many as both limits allow, but the first stops only the missing.
        pace = extra + missing
        waves = max(copies.ceil_div(pace), 1 + (copies - missing).ceil_div(pace))
        expect (played.outcome, played.last().wave) == (:finishes, waves)
      }
    }
  }
}

test "old copies stop evenly across the zones" {
  machines = [machine(:a, 1), machine(:a, 1), machine(:b, 1), machine(:b, 1)]
  played = Rollout(Settings { ..service(4, machines), missing: whole(2) })
  expect played.frames[1].fleet.hosts.map(it => it.stopping) == [1, 0, 1, 0]
}

test "the order in which old copies stop can decide the outcome" {
  // Only the large machine can take new copies, and its old one has to go before the second fits.
  machines = [machine(:a, 6), machine(:b, 2)]
  chosen = Settings { ..service(2, machines), old_memory: 2048, new_memory: 3072 }
  expect Rollout(chosen).outcome == :finishes
  expect Rollout(Settings { ..chosen, is_unlucky: true }).outcome == :stalls
}

test "in the unlucky order, room is whole copies that fit by both memory and CPU" {
  // By memory alone the two would tie, and the first has less free. Its stop frees enough CPU for a
  // new copy, and the second's doesn't.
  machines = [with_cores(machine(:a, 8), 2, other_cpu: 500), with_cores(machine(:b, 16), 1)]
  chosen = Settings {
    ..service(2, machines),
    old_cpu: 500,
    new_cpu: 1500,
    missing: whole(1),
    is_unlucky: true,
  }

  expect Rollout(chosen).frames[1].fleet.hosts.map(it => it.stopping) == [0, 1]
}

// This counts from the machines themselves, and shares no helper with the scheduler.
fn zone_total(frame: Frame, zone: Zone) -> Int {
  frame.fleet.hosts
    .filter(it => it.machine.zone == zone)
    .sum(it => it.old_serving + it.stopping + it.starting + it.new_serving)
}

test "copies change only as their step says, and never move" (sample: Sample) {
  frames = Rollout(sample.settings()).frames
  for at in 1..frames.size {
    for index, now in frames[at].fleet.hosts {
      before = frames[at - 1].fleet.hosts[index]
      expect now.old_serving + now.stopping == before.old_serving
      expect now.new_serving == before.new_serving + before.starting
      expect now.stopping == 0 or frames[at].step == :stop
      expect now.starting == 0 or frames[at].step == :start
    }
  }
}

test "every copy is placed within the rules of sharing and spread" (sample: Sample) {
  chosen = sample.settings()
  has_numbers = chosen.machines.any(it => it.copies_today is not none)
  for frame in Rollout(chosen).frames {
    for it in frame.fleet.hosts {
      expect not chosen.is_one_per_machine or it.copies() <= 1
      is_scheduled = not has_numbers or it.copies() > (it.machine.copies_today else 0)
      is_just_placed = it.starting > 0 or (frame.step == :before and is_scheduled)
      if chosen.spread != :strict or not is_just_placed { continue }
      for other in chosen.machines {
        expect zone_total(frame, it.machine.zone) - zone_total(frame, other.zone) <= chosen.max_lead
      }
    }
  }
}

fn expect_as_modeled(played: Rollout) {
  modeled = model.play(played.settings)
  expect (played.outcome.name, played.frames.size) == (modeled.outcome, modeled.moments.size)
  for moment, frame in played.frames {
    expected = modeled.moments[moment]
    expect (frame.wave, frame.step.name, frame.waiting)
      == (expected.wave, expected.step, expected.waiting)
    for at, it in frame.fleet.hosts {
      counts = State.all.map(
        state => expected.copies.count(placed => placed == Placed { machine: at, state })
      )
      expect counts == [it.old_serving, it.stopping, it.starting, it.new_serving]
    }
  }
}

test "every moment of a small update is as the plain model has it" (sample: Sample) {
  expect_as_modeled(Rollout(sample.settings()))
}

test "every moment of a large update is as the plain model has it" (seed: u32) {
  expect_as_modeled(Rollout(full_size(seed)))
  expect_as_modeled(Rollout(full_size_with_cpu(seed)))
  expect_as_modeled(Rollout(full_size_with_numbers(seed)))
}

test "100 copies on 24 machines are as modeled, with each outcome, spread and order" {
  has_cpu = each(false, true)
  var seen = Set<(Outcome, settings.Spread, Bool)>()
  for seed in 0..600 {
    chosen = if has_cpu { full_size_with_cpu(u32(seed)) } else { full_size(u32(seed)) }
    if chosen.copies < 100 or chosen.machines.size < 24 { continue }
    played = Rollout(chosen)
    expect_as_modeled(played)
    seen.add((played.outcome, chosen.spread, chosen.is_unlucky))
  }

  expect seen.size == 3 * 3 * 2
}

fn starts(chosen: Settings) -> List<Int> {
  Rollout(chosen).frames[0].fleet.hosts.map(it => it.copies())
}

test "numbers are served in the order drawn, until the copies run out" {
  machines = [machine(:a, 8), holding(machine(:a, 8), 4), holding(machine(:b, 64), 3)]
  expect [1, 5, 7, 9].map(copies => starts(service(copies, machines)))
    == [[0, 1, 0], [0, 4, 1], [0, 4, 3], [2, 4, 3]]
}

test "a number gives way to memory, CPU and one copy per machine, but not to the spread" {
  chosen = service(5, [holding(machine(:a, 8), 5), machine(:b, 64)])
  expect starts(Settings { ..chosen, spread: :strict }) == [5, 0]
  expect starts(Settings { ..chosen, old_memory: 2048 }) == [4, 1]
  expect starts(Settings { ..chosen, old_cpu: 1000 }) == [2, 3]
  expect starts(Settings { ..chosen, is_one_per_machine: true }) == [1, 1]
}

test "the rest go to a machine with a number only when no other takes them" {
  chosen = service(4, [machine(:a, 3), holding(machine(:b, 64), 0)])
  expect starts(chosen) == [3, 1]

  // Zone A is closed whenever it leads, and opens again once B has caught up.
  expect starts(Settings { ..chosen, spread: :strict }) == [2, 2]
}

test "the rest keep the spread, counting the copies that were given" {
  chosen = Settings {
    ..service(6, [holding(machine(:a, 8), 3), machine(:a, 8), machine(:b, 2)]),
    spread: :strict,
  }

  expect starts(chosen) == [3, 0, 2] and Rollout(chosen).outcome == :no_room
}

// Every moment's copies, without the machines that they're on.
fn counts_by_moment(chosen: Settings) -> List<List<(Int, Int, Int, Int)>> {
  Rollout(chosen).frames.map(frame => {
    frame.fleet.hosts.map(it => (it.old_serving, it.stopping, it.starting, it.new_serving))
  })
}

test "other numbers that give the same start give the same update" (seed: u32) {
  chosen = each(full_size(seed), full_size_with_numbers(seed))
  if Rollout(chosen).outcome == :no_room { return }

  // Every machine is told what it starts with, except that an empty one may be left to "Any".
  counts = starts(chosen)
  for is_zero_given in [false, true] {
    machines = List.filled_by(counts.size, at => {
      plain = settings.Machine { ..chosen.machines[at], copies_today: none }
      if counts[at] > 0 or is_zero_given { holding(plain, counts[at]) } else { plain }
    })

    expect counts_by_moment(Settings { ..chosen, machines }) == counts_by_moment(chosen)
  }
}
