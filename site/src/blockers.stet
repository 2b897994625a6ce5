// Works out which settings hold up an update that doesn't finish.
import ./fixes { Change }
import ./fleet { Fleet, Refusal, refusal }
import ./host { Host, Version }
import ./placement { left_over, sharing_allows, spread_allows }
import ./rollout { Frame, Rollout }
import ./settings { Machine, Resource, Settings, max_cpu, max_memory }

pub table Blocker | label: Str {
  memory          | "Memory and machine sizes"
  cpu             | "CPU and machine cores"
  sharing         | "One copy per machine"
  spread          | "Zone spread"
  extra           | "Extra copies"
  missing         | "Missing copies"
  copies          | "Number of copies"
}

// The version whose copies are being placed.
pub fn version_at(frame: Frame) -> Version {
  if frame.step == :before { :outgoing } else { :incoming }
}

// The rules that the next copy would break on a machine.
spec fn broken_rules(chosen: Settings, frame: Frame, held: Host) -> Refusal {
  Refusal {
    lacks_memory: left_after_next(frame, held, :memory) < 0,
    lacks_cpu: left_after_next(frame, held, :cpu) < 0,
    is_taken: not sharing_allows(chosen, held),
    is_ahead: not spread_allows(chosen, frame.fleet.hosts, held.machine.zone, 1),
  }
}

spec fn left_after_next(frame: Frame, held: Host, resource: Resource) -> Int {
  left_over(held, resource, if frame.step == :before { :outgoing } else { :incoming })
}

// Why each machine would turn the next copy away, in the order of the machines.
pub fn refusals(chosen: Settings, frame: Frame) -> List<Refusal> {
  claim result.size == frame.fleet.hosts.size
  claim every at, held in frame.fleet.hosts { result[at] == broken_rules(chosen, frame, held) }

  leads = frame.fleet.leads()
  frame.fleet.hosts.map(it => refusal(chosen, leads, it, version_at(frame)))
}

// Whether a machine would accept the next copy if it had `more` of one resource free.
spec fn would_accept(
  chosen: Settings,
  frame: Frame,
  held: Host,
  resource: Resource,
  more: Int,
) -> Bool {
  left_after_next(frame, held, :memory) + (if resource == :memory { more } else { 0 }) >= 0
    and left_after_next(frame, held, :cpu) + (if resource == :cpu { more } else { 0 }) >= 0
    and sharing_allows(chosen, held)
    and spread_allows(chosen, frame.fleet.hosts, held.machine.zone, 1)
}

pub data NearMiss { at: Int, shortfall: Int }

// Of the machines that refuse the next copy for this resource alone, the one that's least short. A
// tie goes to the first as they're drawn, which is zone by zone.
pub fn nearest_miss(chosen: Settings, frame: Frame, resource: Resource) -> NearMiss? {
  spec hosts = frame.fleet.hosts

  // That machine would accept the copy with that much more, and not with less.
  claim if result is some(miss) {
    0 <= miss.at < hosts.size and miss.shortfall > 0 and every more: Int {
      would_accept(chosen, frame, hosts[miss.at], resource, more) == (more >= miss.shortfall)
    }
  }

  // Any less changes no machine's answer, and if none is named, no amount does.
  claim every held in hosts { gains_nothing(chosen, frame, held, resource, result) }

  leads = frame.fleet.leads()
  alone = Refusal {
    lacks_memory: resource == :memory,
    lacks_cpu: resource == :cpu,
    is_taken: false,
    is_ahead: false,
  }

  var best: NearMiss? = none, best_rank = (0, 0)
  for at, held in frame.fleet.hosts {
    invariant if best is some(miss) { best_rank.0 == miss.shortfall }

    if refusal(chosen, leads, held, version_at(frame)) != alone { continue }
    shortfall = held.shortfall(resource, version_at(frame))
    rank = (shortfall, Int(held.machine.zone))
    if best is none or rank < best_rank { (best, best_rank) = (NearMiss { at, shortfall }, rank) }
  }

  best
}

spec fn gains_nothing(
  chosen: Settings,
  frame: Frame,
  held: Host,
  resource: Resource,
  below: NearMiss?,
) -> Bool {
  more = if below is some(miss) { miss.shortfall - 1 } else { max(max_memory, max_cpu) }
  would_accept(chosen, frame, held, resource, more)
    == would_accept(chosen, frame, held, resource, 0)
}

// How many copies of one version the machines can hold, with none of the other. The spread doesn't
// lower this, since it's named by itself.
pub fn room_for(chosen: Settings, version: Version) -> Int {
  chosen.machines.sum(it => room_on(chosen, it, version))
}

spec fn can_hold(chosen: Settings, machine: Machine, version: Version, count: Int) -> Bool {
  memory = if version == :outgoing { chosen.old_memory } else { chosen.new_memory }
  cpu = if version == :outgoing { chosen.old_cpu } else { chosen.new_cpu }
  machine.reserved + count * memory <= machine.gib * 1024
    and machine.reserved_cpu + count * cpu <= machine.cores * 1000
    and (count <= 1 or not chosen.is_one_per_machine)
}

fn room_on(chosen: Settings, machine: Machine, version: Version) -> Int {
  // That many do fit, and one more wouldn't.
  claim can_hold(chosen, machine, version, result)
  claim not can_hold(chosen, machine, version, result + 1)

  fitting = Host(machine, chosen).places(version)
  if chosen.is_one_per_machine { min(fitting, 1) } else { fitting }
}

// No update places more new copies than that, whatever its spread, limits, order and old copies.
pub proof fn never_places_more(chosen: Settings, other: Rollout, moment: Int) {
  require other.settings.machines == chosen.machines
  require other.settings.new_memory == chosen.new_memory
  require other.settings.new_cpu == chosen.new_cpu
  require other.settings.is_one_per_machine == chosen.is_one_per_machine
  require 0 <= moment < other.frames.size

  spec state = other.frames[moment].fleet
  claim state.starting() + state.new_serving() <= room_for(chosen, :incoming)

  prove every it in state.hosts {
    it.starting + it.new_serving <= room_on(chosen, it.machine, :incoming)
  }
}

// Nor are there ever more old copies than that, whatever their number and spread.
pub proof fn never_holds_more_today(chosen: Settings, other: Rollout) {
  require other.settings.machines == chosen.machines
  require other.settings.old_memory == chosen.old_memory
  require other.settings.old_cpu == chosen.old_cpu
  require other.settings.is_one_per_machine == chosen.is_one_per_machine

  spec state = other.frames[0].fleet
  claim state.old_serving() <= room_for(chosen, :outgoing)

  prove every it in state.hosts { it.old_serving <= room_on(chosen, it.machine, :outgoing) }
}

spec fn is_within(refused: Refusal, waived: Refusal) -> Bool {
  (waived.lacks_memory or not refused.lacks_memory)
    and (waived.lacks_cpu or not refused.lacks_cpu)
    and (waived.is_taken or not refused.is_taken)
    and (waived.is_ahead or not refused.is_ahead)
}

// Whether some machine would take the copy, if the rules that are true in `waived` were off.
spec fn has_room_without(all: [Refusal], waived: Refusal) -> Bool {
  any refused in all { is_within(refused, waived) }
}

spec fn also_waiving(waived: Refusal, rule: Blocker) -> Refusal {
  Refusal {
    lacks_memory: waived.lacks_memory or rule == :memory,
    lacks_cpu: waived.lacks_cpu or rule == :cpu,
    is_taken: waived.is_taken or rule == :sharing,
    is_ahead: waived.is_ahead or rule == :spread,
  }
}

// A rule of placement is in the way if waiving it would make room, either alone or along with
// others that wouldn't be enough without it.
spec fn is_in_the_way(all: [Refusal], rule: Blocker) -> Bool {
  any others: Refusal {
    not has_room_without(all, others) and has_room_without(all, also_waiving(others, rule))
  }
}

// Whether `a` has only some of the reasons that `b` has.
fn is_milder(a: Refusal, b: Refusal) -> Bool {
  a != b
    and a.lacks_memory <= b.lacks_memory
    and a.lacks_cpu <= b.lacks_cpu
    and a.is_taken <= b.is_taken
    and a.is_ahead <= b.is_ahead
}

spec fn is_all_in_the_way(all: [Refusal], refused: Refusal) -> Bool {
  (not refused.lacks_memory or is_in_the_way(all, :memory))
    and (not refused.lacks_cpu or is_in_the_way(all, :cpu))
    and (not refused.is_taken or is_in_the_way(all, :sharing))
    and (not refused.is_ahead or is_in_the_way(all, :spread))
}

proof fn mildest_is_in_the_way(all: [Refusal], refused: Refusal) {
  require all.has(refused) and every other in all { not is_milder(other, refused) }
  claim is_all_in_the_way(all, refused)

  // Waiving all but one of this machine's reasons would only open a machine with milder ones.
  prove if refused.lacks_memory {
    not has_room_without(all, Refusal { ..refused, lacks_memory: false })
  }

  prove if refused.lacks_cpu {
    not has_room_without(all, Refusal { ..refused, lacks_cpu: false })
  }

  prove if refused.is_taken {
    not has_room_without(all, Refusal { ..refused, is_taken: false })
  }

  prove if refused.is_ahead {
    not has_room_without(all, Refusal { ..refused, is_ahead: false })
  }
}

// If every machine is full, it's no help to hear that some are in the wrong zone too. So this
// leaves out a machine that has all of another's reasons and more.
fn mildest(all: [Refusal]) -> Refusal {
  claim result.lacks_memory == is_in_the_way(all, :memory)
  claim result.lacks_cpu == is_in_the_way(all, :cpu)
  claim result.is_taken == is_in_the_way(all, :sharing)
  claim result.is_ahead == is_in_the_way(all, :spread)
  claim if all.all(it => not it.is_empty()) {
    every it in all {
      (it.lacks_memory and result.lacks_memory)
        or (it.lacks_cpu and result.lacks_cpu)
        or (it.is_taken and result.is_taken)
        or (it.is_ahead and result.is_ahead)
    }
  }

  kept = all.filter(it => not all.any(other => is_milder(other, it)))
  prove every it in kept { is_all_in_the_way(all, it) } by { mildest_is_in_the_way(all, it) }
  Refusal {
    lacks_memory: kept.any(it => it.lacks_memory),
    lacks_cpu: kept.any(it => it.lacks_cpu),
    is_taken: kept.any(it => it.is_taken),
    is_ahead: kept.any(it => it.is_ahead),
  }
}

pub fn stalls_at_extra_limit(played: Rollout) -> Bool {
  spec end = played.frames[played.frames.size - 1]

  claim result
    == (played.outcome == :stalls
      and end.fleet.copies() == played.settings.copies + played.settings.extra_copies())
  claim if result { played.settings.extra_copies() == 0 }

  played.outcome == :stalls and played.last().fleet.copies() == played.settings.ceiling()
}

pub fn stalls_at_missing_limit(played: Rollout) -> Bool {
  spec end = played.frames[played.frames.size - 1]

  claim result == (played.outcome == :stalls and end.fleet.old_serving() > 0)
  claim if result { end.fleet.serving() == played.settings.floor() }

  played.outcome == :stalls and played.last().fleet.old_serving() > 0
}

// `offered` has the update's fixes. They're passed in, since finding them can take hundreds of
// plays.
pub fn find(played: Rollout, offered: [Change]) -> List<Blocker> {
  spec end = played.frames[played.frames.size - 1]
  spec refused = refusals(played.settings, end)

  // An update that doesn't finish always names a setting.
  claim result.is_empty() == (played.outcome == :finishes)

  // It names each rule of placement that's in the way at its last moment, and no other.
  claim if played.outcome != :finishes {
    result.has(:memory) == is_in_the_way(refused, :memory)
      and result.has(:cpu) == is_in_the_way(refused, :cpu)
      and result.has(:sharing) == is_in_the_way(refused, :sharing)
      and result.has(:spread) == is_in_the_way(refused, :spread)
  }

  // A stall names each limit that it has reached or that a fix raises, and no other.
  claim result.has(:extra)
    == (played.outcome == :stalls
      and (stalls_at_extra_limit(played) or offered.any(it => it is :allow_extra(_))))
  claim result.has(:missing)
    == (played.outcome == :stalls
      and (stalls_at_missing_limit(played) or offered.any(it => it is :allow_missing(_))))

  // The number of copies is named exactly if the machines take fewer.
  claim if played.outcome == :no_room {
    result.has(:copies) == (room_for(played.settings, :outgoing) < played.settings.copies)
  }

  claim if played.outcome == :stalls {
    result.has(:copies) == (room_for(played.settings, :incoming) < played.settings.copies)
  }

  // Nothing is hidden. If no machine may take the copy, each breaks a rule that's named.
  claim if played.outcome != :finishes and refused.all(it => not it.is_empty()) {
    every it in refused {
      (it.lacks_memory and result.has(:memory))
        or (it.lacks_cpu and result.has(:cpu))
        or (it.is_taken and result.has(:sharing))
        or (it.is_ahead and result.has(:spread))
    }
  }

  // It never sends anyone to change a rule of placement that's refusing nothing.
  claim if result.has(:sharing) { played.settings.is_one_per_machine }
  claim if result.has(:spread) { played.settings.spread == :strict }
  claim if result.has(:memory) {
    any it in end.fleet.hosts { left_after_next(end, it, :memory) < 0 }
  }

  claim if result.has(:cpu) {
    played.settings.counts_cpu()
      and any it in end.fleet.hosts { left_after_next(end, it, :cpu) < 0 }
  }

  var found = List<Blocker>()
  if played.outcome == :finishes { return found }

  chosen = played.settings
  reasons = mildest(refusals(chosen, played.last()))
  if reasons.lacks_memory { found.push(:memory) }
  if reasons.lacks_cpu { found.push(:cpu) }
  if reasons.is_taken { found.push(:sharing) }
  if reasons.is_ahead { found.push(:spread) }
  if played.outcome == :stalls {
    (extra, missing) = (fixes.raised_extra(offered), fixes.raised_missing(offered))
    if stalls_at_extra_limit(played) or extra is not none { found.push(:extra) }
    if stalls_at_missing_limit(played) or missing is not none { found.push(:missing) }
  }

  if room_for(chosen, version_at(played.last())) < chosen.copies { found.push(:copies) }
  found
}

spec fn extra_would_do(chosen: Settings, count: Int) -> Bool {
  chosen.extra_copies() < count <= chosen.copies and fixes.works(:allow_extra(count), chosen)
}

spec fn missing_would_do(chosen: Settings, count: Int) -> Bool {
  chosen.missing_copies() < count <= chosen.copies and fixes.works(:allow_missing(count), chosen)
}

// If raising one limit alone would let a stalled update finish, the stall names it, and has the
// least count that does. So where it has no count, none would do.
pub proof fn names_the_limit_to_raise(played: Rollout, offered: List<Change>, count: Int) {
  require played == Rollout(played.settings) and played.outcome == :stalls
  require offered == fixes.find(played.settings)

  spec chosen = played.settings
  spec named = find(played, offered)

  claim if fixes.raised_extra(offered) is some(least) { extra_would_do(chosen, least) }
  claim if extra_would_do(chosen, count) {
    named.has(:extra) and fixes.raised_extra(offered) is some(least) and least <= count
  }

  claim if fixes.raised_missing(offered) is some(least) { missing_would_do(chosen, least) }
  claim if missing_would_do(chosen, count) {
    named.has(:missing) and fixes.raised_missing(offered) is some(least) and least <= count
  }

  // No smaller count works than the one that a fix has. These two steps keep the search short.
  prove if fixes.raised_extra(offered) is some(least) and count < least {
    not extra_would_do(chosen, count)
  }

  prove if fixes.raised_missing(offered) is some(least) and count < least {
    not missing_would_do(chosen, count)
  }
}
