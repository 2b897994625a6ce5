// How many copies the machines take, and why no update can place more.
import ./host { Host, Version }
import ./rollout { Rollout }
import ./settings { Machine, Settings }

// How many copies of one version the machines can hold, with none of the other. The spread doesn't
// lower this, since it's named by itself.
pub fn room_for(chosen: Settings, version: Version) -> Int {
  chosen.machines.sum(it => room_on(chosen, it, version))
}

spec fn can_hold(chosen: Settings, machine: Machine, version: Version, count: Int) -> Bool {
  memory = if version == :outgoing { chosen.old_memory } else { chosen.new_memory }
  cpu = if version == :outgoing { chosen.old_cpu } else { chosen.new_cpu }
  machine.other_memory + count * memory <= machine.gib * 1024
    and machine.other_cpu + count * cpu <= machine.cores * 1000
    and (count <= 1 or not chosen.is_one_per_machine)
}

fn room_on(chosen: Settings, machine: Machine, version: Version) -> Int {
  // That many do fit, and one more wouldn't.
  claim can_hold(chosen, machine, version, result)
  claim not can_hold(chosen, machine, version, result + 1)

  fitting = Host(machine, chosen).places(version)
  if chosen.is_one_per_machine { min(fitting, 1) } else { fitting }
}

// No update places more new copies than that, whatever its spread, limits, order and old copies.
pub proof fn never_places_more(chosen: Settings, other: Rollout, moment: Int) {
  require other.settings.machines == chosen.machines
  require other.settings.new_memory == chosen.new_memory
  require other.settings.new_cpu == chosen.new_cpu
  require other.settings.is_one_per_machine == chosen.is_one_per_machine
  require 0 <= moment < other.frames.size

  spec state = other.frames[moment].fleet
  claim state.starting() + state.new_serving() <= room_for(chosen, :incoming)

  prove every it in state.hosts {
    it.starting + it.new_serving <= room_on(chosen, it.machine, :incoming)
  }
}

// Nor are there ever more old copies than that, whatever their number and spread.
pub proof fn never_holds_more_today(chosen: Settings, other: Rollout) {
  require other.settings.machines == chosen.machines
  require other.settings.old_memory == chosen.old_memory
  require other.settings.old_cpu == chosen.old_cpu
  require other.settings.is_one_per_machine == chosen.is_one_per_machine

  spec state = other.frames[0].fleet
  claim state.old_serving() <= room_for(chosen, :outgoing)

  prove every it in state.hosts { it.old_serving <= room_on(chosen, it.machine, :outgoing) }
}

pub proof fn finishing_needs_room(played: Rollout) {
  claim if played.outcome == :finishes {
    room_for(played.settings, :incoming) >= played.settings.copies
  }

  never_places_more(played.settings, played, played.frames.size - 1)
}
