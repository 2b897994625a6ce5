// Works out which settings hold up an update that doesn't finish.
import ./fleet { Fleet, Refusal, refusal }
import ./host { Host, Version }
import ./placement { left_over, sharing_allows, spread_allows }
import ./rollout { Frame, Rollout }
import ./settings { Machine, Settings, max_memory }

pub table Blocker | label: Str {
  memory          | "Memory and machine sizes"
  sharing         | "One copy per machine"
  spread          | "Zone spread"
  extra           | "Extra copies"
  missing         | "Missing copies"
  copies          | "Number of copies"
}

// The version whose copies are being placed.
fn version_at(frame: Frame) -> Version {
  if frame.step == :before { :outgoing } else { :incoming }
}

// The rules that the next copy would break on a machine.
spec fn broken_rules(chosen: Settings, frame: Frame, held: Host) -> Refusal {
  Refusal {
    is_full: left_after_next(frame, held) < 0,
    is_taken: not sharing_allows(chosen, held),
    is_ahead: not spread_allows(chosen, frame.fleet.hosts, held.machine.zone, 1),
  }
}

spec fn left_after_next(frame: Frame, held: Host) -> Int {
  left_over(held, if frame.step == :before { :outgoing } else { :incoming })
}

// Why each machine would turn the next copy away, in the order of the machines.
pub fn refusals(chosen: Settings, frame: Frame) -> List<Refusal> {
  claim result.size == frame.fleet.hosts.size
  claim every at, held in frame.fleet.hosts { result[at] == broken_rules(chosen, frame, held) }

  leads = frame.fleet.leads()
  frame.fleet.hosts.map(it => refusal(chosen, leads, it, version_at(frame)))
}

// Whether a machine would accept the next copy if it had `more` MiB free.
spec fn would_accept(chosen: Settings, frame: Frame, held: Host, more: Int) -> Bool {
  left_after_next(frame, held) + more >= 0
    and sharing_allows(chosen, held)
    and spread_allows(chosen, frame.fleet.hosts, held.machine.zone, 1)
}

pub data NearMiss { at: Int, shortfall: Int }

// Of the machines that refuse the next copy for memory alone, the one that's least short. A tie
// goes to the first as they're drawn, which is zone by zone.
pub fn nearest_miss(chosen: Settings, frame: Frame) -> NearMiss? {
  spec hosts = frame.fleet.hosts

  // That machine would accept the copy with that much more, and not with less.
  claim if result is some(miss) {
    0 <= miss.at < hosts.size and miss.shortfall > 0 and every more: Int {
      would_accept(chosen, frame, hosts[miss.at], more) == (more >= miss.shortfall)
    }
  }

  // Any less changes no machine's answer, and if none is named, no amount does.
  claim every held in hosts { gains_nothing(chosen, frame, held, result) }

  leads = frame.fleet.leads()
  var best: NearMiss? = none, best_rank = (0, 0)
  for at, held in frame.fleet.hosts {
    invariant if best is some(miss) { best_rank.0 == miss.shortfall }

    refused = refusal(chosen, leads, held, version_at(frame))
    if not refused.is_full or refused.is_taken or refused.is_ahead { continue }
    shortfall = held.memory_of(version_at(frame)) - held.free()
    rank = (shortfall, Int(held.machine.zone))
    if best is none or rank < best_rank { (best, best_rank) = (NearMiss { at, shortfall }, rank) }
  }

  best
}

spec fn gains_nothing(chosen: Settings, frame: Frame, held: Host, below: NearMiss?) -> Bool {
  more = if below is some(miss) { miss.shortfall - 1 } else { max_memory }
  would_accept(chosen, frame, held, more) == would_accept(chosen, frame, held, 0)
}

// How many new copies the machines can hold once every old one has gone. The spread doesn't lower
// this, since it's named by itself.
pub fn room_for_new(chosen: Settings) -> Int { chosen.machines.sum(it => room_on(chosen, it)) }

fn room_on(chosen: Settings, machine: Machine) -> Int {
  fitting = (machine.capacity() - machine.reserved) / chosen.new_memory
  if chosen.is_one_per_machine { min(fitting, 1) } else { fitting }
}

// No update places more new copies than that, whatever its spread, limits, order and old copies.
pub proof fn never_places_more(chosen: Settings, other: Rollout, moment: Int) {
  require other.settings.machines == chosen.machines
  require other.settings.new_memory == chosen.new_memory
  require other.settings.is_one_per_machine == chosen.is_one_per_machine
  require 0 <= moment < other.frames.size

  spec state = other.frames[moment].fleet
  claim state.starting() + state.new_serving() <= room_for_new(chosen)

  prove every it in state.hosts { it.starting + it.new_serving <= room_on(chosen, it.machine) }
}

// Whether `a` has only some of the reasons that `b` has.
fn is_milder(a: Refusal, b: Refusal) -> Bool {
  a != b and a.is_full <= b.is_full and a.is_taken <= b.is_taken and a.is_ahead <= b.is_ahead
}

// If every machine is full, it's no help to hear that some are in the wrong zone too. So this
// leaves out a machine that has all of another's reasons and more.
fn mildest(all: [Refusal]) -> Refusal {
  claim if all.size > 0 and all.all(it => not it.is_empty()) { not result.is_empty() }
  claim if result.is_full {
    any it in all { it.is_full }
  }

  claim if result.is_taken {
    any it in all { it.is_taken }
  }

  claim if result.is_ahead {
    any it in all { it.is_ahead }
  }

  kept = all.filter(it => not all.any(other => is_milder(other, it)))
  Refusal {
    is_full: kept.any(it => it.is_full),
    is_taken: kept.any(it => it.is_taken),
    is_ahead: kept.any(it => it.is_ahead),
  }
}

pub fn find(played: Rollout) -> List<Blocker> {
  // An update that doesn't finish always names a setting.
  claim result.is_empty() == (played.outcome == :finishes)

  // It never sends anyone to change a setting that's refusing nothing.
  claim if result.has(:sharing) { played.settings.is_one_per_machine }
  claim if result.has(:spread) { played.settings.spread == :strict }
  claim if result.has(:extra) { played.last().fleet.copies() == played.settings.ceiling() }
  claim if result.has(:missing) { played.last().fleet.serving() == played.settings.floor() }
  claim if result.has(:memory) {
    any it in played.last().fleet.hosts { it.free() < it.memory_of(version_at(played.last())) }
  }

  claim if played.outcome == :stalls {
    result.has(:copies) == (room_for_new(played.settings) < played.settings.copies)
  }

  var found = List<Blocker>()
  if played.outcome == :finishes { return found }

  (chosen, state) = (played.settings, played.last().fleet)
  if state.copies() == chosen.ceiling() {
    found.push(:extra)
  } else {
    reasons = mildest(refusals(chosen, played.last()))
    if reasons.is_full { found.push(:memory) }
    if reasons.is_taken { found.push(:sharing) }
    if reasons.is_ahead { found.push(:spread) }
  }

  if played.outcome == :stalls and state.old_serving() > 0 { found.push(:missing) }
  if played.outcome == :no_room or room_for_new(chosen) < chosen.copies { found.push(:copies) }
  found
}
