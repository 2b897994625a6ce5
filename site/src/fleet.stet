// All the machines at one moment, and the scheduler that chooses one for each copy.
import ./host { Host, Version }
import ./placement {
  comes_before, copies_given, copies_on, has_number, has_space, is_owed, may_take, ran_out_at,
  spread_allows, zone_total,
}
import ./settings { Machine, Settings, Zone, max_machines }

pub data Fleet { hosts: List<Host> } where hosts.size <= max_machines

// The hosts are the machines that were chosen, and their copies have the memory and CPU that were
// chosen and keep the rule of sharing.
pub spec fn Fleet.is_built_from(self, chosen: Settings) -> Bool {
  @hosts.size == chosen.machines.size
    and every at, it in @hosts { is_host_of(it, chosen.machines[at], chosen) }
}

spec fn is_host_of(held: Host, machine: Machine, chosen: Settings) -> Bool {
  held.machine == machine
    and held.old_memory == chosen.old_memory
    and held.new_memory == chosen.new_memory
    and held.old_cpu == chosen.old_cpu
    and held.new_cpu == chosen.new_cpu
    and (not chosen.is_one_per_machine or held.copies() <= 1)
}

pub fn Fleet.empty(chosen: Settings) -> Fleet {
  claim result.is_built_from(chosen) and result.copies() == 0

  Fleet { hosts: chosen.machines.map(machine => Host(machine, chosen)) }
}

// The machines with just the old copies that their numbers give them. They're served in the order
// drawn until the copies run out, and the spread has no say.
pub fn Fleet.as_given(chosen: Settings) -> Fleet {
  claim result.is_built_from(chosen)
  claim result.copies() == result.old_serving() and result.old_serving() <= chosen.copies
  claim every it in result.hosts { copies_on(it) <= copies_given(it) }
  claim every at, it in result.hosts {
    if is_owed(chosen, it) {
      result.old_serving() == chosen.copies and ran_out_at(result.hosts, at)
    }
  }

  var state = Fleet.empty(chosen), left: Int = chosen.copies
  for at, machine in chosen.machines {
    invariant state.is_built_from(chosen) and state.copies() == state.old_serving()
    invariant 0 <= left and state.old_serving() + left == chosen.copies
    invariant ran_out_at(state.hosts, at - 1)
    invariant every done in 0..at {
      if is_owed(chosen, state.hosts[done]) { left == 0 and ran_out_at(state.hosts, done) }
    }

    state.hosts[at] = filled(chosen, machine, min(machine.copies_today else 0, left))
    left -= state.hosts[at].old_serving
  }

  state
}

// A machine with `wanted` old copies, or as many as it has space for.
fn filled(chosen: Settings, machine: Machine, wanted: Int) -> Host {
  proved require wanted >= 0
  claim is_host_of(result, machine, chosen) and copies_on(result) == result.old_serving
  claim result.old_serving <= wanted
  claim result.old_serving == wanted or not has_space(chosen, result, :outgoing)

  var held = Host(machine, chosen)
  for _ in 0..wanted {
    if not held.fits(:outgoing) or is_taken(chosen, held) { break }
    held.add(:outgoing)
  }

  held
}

pub fn Fleet.old_serving(self) -> Int { @hosts.sum(it => it.old_serving) }
pub fn Fleet.stopping(self) -> Int { @hosts.sum(it => it.stopping) }
pub fn Fleet.starting(self) -> Int { @hosts.sum(it => it.starting) }
pub fn Fleet.new_serving(self) -> Int { @hosts.sum(it => it.new_serving) }
pub fn Fleet.serving(self) -> Int { @old_serving() + @new_serving() }
pub fn Fleet.copies(self) -> Int { @serving() + @stopping() + @starting() }

// The claims on the limits use those totals, so this ties them to what the machines hold.
pub proof fn totals_count_every_copy(state: Fleet) {
  claim state.copies() == state.hosts.sum(copies_on)
  claim state.serving() == state.hosts.sum(it => it.old_serving + it.new_serving)
}

pub fn Fleet.copies_in(self, zone: Zone) -> Int {
  claim result == zone_total(@hosts, zone)

  @hosts.sum(it => if it.machine.zone == zone { it.copies() } else { 0 })
}

// A zone that has no machines doesn't count.
pub fn Fleet.zones(self) -> List<Zone> {
  claim every it in @hosts { result.has(it.machine.zone) }
  claim every zone in result {
    any it in @hosts { it.machine.zone == zone }
  }

  Zone.all.filter(zone => @hosts.any(it => it.machine.zone == zone))
}

// How many copies each zone is ahead of the emptiest one.
pub data Leads { a: Int, b: Int, c: Int, d: Int }

pub fn Leads.of_zone(self, zone: Zone) -> Int {
  match zone {
    :a => @a
    :b => @b
    :c => @c
    :d => @d
  }
}

fn Leads.of_host(self, held: Host) -> Int { @of_zone(held.machine.zone) }

pub fn Fleet.leads(self) -> Leads {
  // The leads differ just as the zones' totals do, and the least of a zone with machines is 0.
  claim every zone: Zone {
    result.of_zone(zone) - result.a == zone_total(@hosts, zone) - zone_total(@hosts, :a)
  }

  claim every it in @hosts { result.of_zone(it.machine.zone) >= 0 }
  claim @hosts.is_empty() or any it in @hosts { result.of_zone(it.machine.zone) == 0 }

  // This runs for each copy that starts or stops, so it adds up all the zones in one pass.
  var totals = Leads { a: 0, b: 0, c: 0, d: 0 }
  for it in @hosts {
    match it.machine.zone {
      :a => totals.a += it.copies()
      :b => totals.b += it.copies()
      :c => totals.c += it.copies()
      :d => totals.d += it.copies()
    }
  }

  fewest = @zones().map(zone => totals.of_zone(zone)).min() else 0
  Leads { a: totals.a - fewest, b: totals.b - fewest, c: totals.c - fewest, d: totals.d - fewest }
}

// The reasons that a machine has to turn a copy away.
pub data Refusal { lacks_memory: Bool, lacks_cpu: Bool, is_taken: Bool, is_ahead: Bool }

pub fn Refusal.is_empty(self) -> Bool {
  not (@lacks_memory or @lacks_cpu or @is_taken or @is_ahead)
}

fn is_taken(chosen: Settings, held: Host) -> Bool {
  chosen.is_one_per_machine and held.copies() > 0
}

pub fn refusal(chosen: Settings, leads: Leads, candidate: Host, version: Version) -> Refusal {
  Refusal {
    lacks_memory: candidate.shortfall(:memory, version) > 0,
    lacks_cpu: candidate.shortfall(:cpu, version) > 0,
    is_taken: is_taken(chosen, candidate),
    is_ahead: chosen.spread == :strict and leads.of_host(candidate) >= chosen.max_lead,
  }
}

pub spec fn Fleet.has_no_room(self, chosen: Settings, version: Version) -> Bool {
  every it in @hosts { not may_take(chosen, @hosts, it, version) }
}

// Whether `best` comes before each of the first `count` machines that may take the copy.
spec fn is_first_choice(
  chosen: Settings,
  hosts: [Host],
  best: Int,
  count: Int,
  version: Version,
) -> Bool {
  every at in 0..count {
    at == best
      or not may_take(chosen, hosts, hosts[at], version)
      or comes_before(chosen, hosts, best, at, version)
  }
}

// An old copy goes to a machine with a number only if no other takes it.
fn is_last_resort(held: Host, version: Version) -> Bool {
  version == :outgoing and held.machine.copies_today is not none
}

// A last resort loses. Otherwise the emptier zone wins, if zones matter, and then more free memory.
fn is_better_home(
  one: Host,
  other: Host,
  chosen: Settings,
  leads: Leads,
  version: Version,
) -> Bool {
  if is_last_resort(one, version) != is_last_resort(other, version) {
    return is_last_resort(other, version)
  }

  (lead, other_lead) = (leads.of_host(one), leads.of_host(other))
  if chosen.spread != :anywhere and lead != other_lead { return lead < other_lead }
  one.free(:memory) > other.free(:memory)
}

// Picks the best home among the machines that may take the copy. A tie goes to the first drawn.
pub fn Fleet.find_room(self, chosen: Settings, version: Version) -> Int? {
  claim if result is some(at) {
    0 <= at < @hosts.size and may_take(chosen, @hosts, @hosts[at], version)
  } else {
    @has_no_room(chosen, version)
  }

  claim if result is some(at) and @is_built_from(chosen) {
    is_first_choice(chosen, @hosts, at, @hosts.size, version)
  }

  leads = @leads()
  var best: Int? = none
  for at, candidate in @hosts {
    invariant if best is some(found) {
      0 <= found < at and may_take(chosen, @hosts, @hosts[found], version)
    } else {
      every it in @hosts[..at] { not may_take(chosen, @hosts, it, version) }
    }

    invariant if best is some(found) and @is_built_from(chosen) {
      is_first_choice(chosen, @hosts, found, at, version)
    }

    if best is some(found)
        and not is_better_home(candidate, @hosts[found], chosen, leads, version) {
      continue
    }

    if refusal(chosen, leads, candidate, version).is_empty() { best = at }
  }

  best
}

// Whether two machines are alike, and hold the same copies, whatever their numbers.
spec fn differs_only_in_number(one: Host, other: Host) -> Bool {
  one.machine == Machine { ..other.machine, copies_today: one.machine.copies_today }
    and one.old_serving == other.old_serving
    and one.stopping == other.stopping
    and one.starting == other.starting
    and one.new_serving == other.new_serving
}

// The numbers never steer a new copy. With any others, or none, it goes to the same machine.
pub proof fn numbers_never_steer(
  chosen: Settings,
  state: Fleet,
  renumbered: Settings,
  twin: Fleet,
) {
  require renumbered == Settings { ..chosen, machines: renumbered.machines }
  require state.is_built_from(chosen) and twin.is_built_from(renumbered)
  require twin.hosts.size == state.hosts.size
  require every at, it in state.hosts { differs_only_in_number(it, twin.hosts[at]) }
  claim state.find_room(chosen, :incoming) == twin.find_room(renumbered, :incoming)

  prove every zone: Zone {
    zone_total(state.hosts, zone) == zone_total(twin.hosts, zone)
  }

  prove every at, it in state.hosts {
    may_take(chosen, state.hosts, it, :incoming)
      == may_take(renumbered, twin.hosts, twin.hosts[at], :incoming)
  }
}

// Whether a machine is as it was, but for any copies of this version that it has gained.
spec fn only_gains(before: Host, now: Host, version: Version) -> Bool {
  now.machine == before.machine
    and now.stopping == before.stopping
    and now.new_serving == before.new_serving
    and match version {
      :outgoing => now.old_serving >= before.old_serving and now.starting == before.starting
      :incoming => now.starting >= before.starting and now.old_serving == before.old_serving
    }
}

// Places as many copies as there's room for, up to `wanted`, and returns how many that was.
pub fn Fleet.place(edit self, chosen: Settings, version: Version, wanted: Int) -> Int {
  proved require wanted >= 0
  claim 0 <= result <= wanted and (result == wanted or @has_no_room(chosen, version))
  claim @old_serving() == old @old_serving() + (if version == :outgoing { result } else { 0 })
  claim @starting() == old @starting() + (if version == :incoming { result } else { 0 })
  claim @stopping() == old @stopping() and @new_serving() == old @new_serving()
  claim if old @is_built_from(chosen) { @is_built_from(chosen) }
  claim @hosts.size == old @hosts.size
  claim every at, it in @hosts { only_gains((old @hosts)[at], it, version) }

  // A zone that gets a copy ends up within the largest lead.
  claim every at, it in @hosts {
    copies_on(it) == copies_on((old @hosts)[at])
      or spread_allows(chosen, @hosts, it.machine.zone, 0)
  }

  // An old copy goes to a machine with a number only once all the others are full or closed.
  claim if version == :outgoing and chosen.spread != :strict and old @is_built_from(chosen) {
    every at, it in @hosts {
      if has_number(it) and copies_on(it) > copies_on((old @hosts)[at]) {
        every other in @hosts { has_number(other) or not has_space(chosen, other, version) }
      }
    }
  }

  var placed = 0
  while placed < wanted {
    invariant @old_serving() == old @old_serving() + (if version == :outgoing { placed } else { 0 })

    at = @find_room(chosen, version) else break
    @hosts[at].add(version)
    placed += 1
  }

  placed
}

// Like Kubernetes, the usual order thins out the machine with the most copies, and then the fullest
// zone, whether or not that makes useful room.
fn is_more_crowded(one: Host, other: Host, leads: Leads) -> Bool {
  if one.serving() != other.serving() { return one.serving() > other.serving() }
  leads.of_host(one) > leads.of_host(other)
}

// The unlucky order stops a copy where that makes the least room, then where the least memory is
// free, and then in the emptiest zone.
fn helps_less(one: Host, other: Host, leads: Leads) -> Bool {
  (gain, other_gain) = (one.places_gained_by_stop(), other.places_gained_by_stop())
  if gain != other_gain { return gain < other_gain }

  (free, other_free) = (one.free(:memory), other.free(:memory))
  if free != other_free { return free < other_free }
  leads.of_host(one) < leads.of_host(other)
}

fn stops_sooner(one: Host, other: Host, leads: Leads, is_unlucky: Bool) -> Bool {
  if is_unlucky { helps_less(one, other, leads) } else { is_more_crowded(one, other, leads) }
}

// Picks the machine whose old copy stops next. A tie goes to the first drawn.
fn Fleet.next_to_stop(self, is_unlucky: Bool) -> Int? {
  claim if result is some(at) {
    0 <= at < @hosts.size and @hosts[at].old_serving > 0
  } else {
    @old_serving() == 0
  }

  leads = @leads()
  var best: Int? = none
  for at, candidate in @hosts {
    invariant if best is some(found) {
      0 <= found < at and @hosts[found].old_serving > 0
    } else {
      every it in @hosts[..at] { it.old_serving == 0 }
    }

    if candidate.old_serving == 0 { continue }
    if best is some(found) and not stops_sooner(candidate, @hosts[found], leads, is_unlucky) {
      continue
    }

    best = at
  }

  best
}

// Whether a machine is as it was, but for any old copies that have been told to stop.
spec fn only_stops(before: Host, now: Host) -> Bool {
  now.old_serving + now.stopping == before.old_serving + before.stopping
    and now.starting == before.starting
    and now.new_serving == before.new_serving
}

// Tells `count` old copies to stop.
pub fn Fleet.stop_old(edit self, chosen: Settings, count: Int) {
  proved require 0 <= count <= @old_serving()
  claim @old_serving() == old @old_serving() - count and @stopping() == old @stopping() + count
  claim @starting() == old @starting() and @new_serving() == old @new_serving()
  claim if old @is_built_from(chosen) { @is_built_from(chosen) }
  claim @hosts.size == old @hosts.size
  claim every at, it in @hosts { only_stops((old @hosts)[at], it) }

  for done in 0..count {
    invariant @old_serving() == old @old_serving() - done and @stopping() == old @stopping() + done

    // Those that are already stopping no longer make a machine or a zone crowded.
    at = @settled().next_to_stop(chosen.is_unlucky) else panic("no old copy is left")
    @hosts[at].stop_one()
  }
}

pub fn Fleet.settled(self) -> Fleet {
  claim result.stopping() == 0 and result.starting() == 0
  claim result.old_serving() == @old_serving()
  claim result.new_serving() == @new_serving() + @starting()

  Fleet { hosts: @hosts.map(it => it.settled()) }
}
