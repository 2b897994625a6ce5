// All the machines at one moment, and the scheduler that chooses one for each copy.
import ./host { Host, Version }
import ./settings { Settings, Zone }

pub data Fleet { hosts: List<Host> }

pub fn Fleet.empty(chosen: Settings) -> Fleet {
  Fleet {
    hosts: chosen.machines.map(machine => Host(machine, chosen.old_memory, chosen.new_memory)),
  }
}

pub fn Fleet.old_serving(self) -> Int { @hosts.sum(it => it.old_serving) }
pub fn Fleet.stopping(self) -> Int { @hosts.sum(it => it.stopping) }
pub fn Fleet.starting(self) -> Int { @hosts.sum(it => it.starting) }
pub fn Fleet.new_serving(self) -> Int { @hosts.sum(it => it.new_serving) }
pub fn Fleet.serving(self) -> Int { @old_serving() + @new_serving() }
pub fn Fleet.copies(self) -> Int { @serving() + @stopping() + @starting() }

pub fn Fleet.copies_in(self, zone: Zone) -> Int {
  @hosts.sum(it => if it.machine.zone == zone { it.copies() } else { 0 })
}

// A zone that has no machines doesn't count.
pub fn Fleet.zones(self) -> List<Zone> {
  Zone.all.filter(zone => @hosts.any(it => it.machine.zone == zone))
}

// How many copies each zone is ahead of the emptiest one.
pub data Leads { a: Int, b: Int, c: Int, d: Int }

pub fn Leads.of_zone(self, zone: Zone) -> Int {
  match zone {
    :a => @a
    :b => @b
    :c => @c
    :d => @d
  }
}

pub fn Fleet.leads(self) -> Leads {
  fewest = @zones().map(zone => @copies_in(zone)).min() else 0
  Leads {
    a: @copies_in(:a) - fewest,
    b: @copies_in(:b) - fewest,
    c: @copies_in(:c) - fewest,
    d: @copies_in(:d) - fewest,
  }
}

// The reasons that a machine has to turn a copy away.
pub data Refusal { is_full: Bool, is_taken: Bool, is_ahead: Bool }

pub fn Refusal.is_empty(self) -> Bool { not (@is_full or @is_taken or @is_ahead) }

pub fn refusal(chosen: Settings, leads: Leads, candidate: Host, version: Version) -> Refusal {
  Refusal {
    is_full: candidate.free() < candidate.memory_of(version),
    is_taken: chosen.is_one_per_machine and candidate.copies() > 0,
    is_ahead: chosen.spread == :strict and leads.of_zone(candidate.machine.zone) >= chosen.max_lead,
  }
}

// Picks the machine that has the most free memory, in the emptiest zone if zones matter.
pub fn Fleet.find_room(self, chosen: Settings, version: Version) -> Int? {
  claim if result is some(at) {
    0 <= at < @hosts.size and refusal(chosen, @leads(), @hosts[at], version).is_empty()
  } else {
    every it in @hosts { not refusal(chosen, @leads(), it, version).is_empty() }
  }

  leads = @leads()
  var best: Int? = none, best_rank = (0, 0)
  for at, candidate in @hosts {
    if not refusal(chosen, leads, candidate, version).is_empty() { continue }
    lead = if chosen.spread == :anywhere { 0 } else { leads.of_zone(candidate.machine.zone) }
    rank = (lead, -candidate.free())
    if best is none or rank < best_rank { (best, best_rank) = (at, rank) }
  }

  best
}

// Places as many copies as there's room for, up to `wanted`, and returns how many that was.
pub fn Fleet.place(edit self, chosen: Settings, version: Version, wanted: Int) -> Int {
  var placed = 0
  while placed < wanted {
    at = @find_room(chosen, version) else break
    @hosts[at].add(version)
    placed += 1
  }

  placed
}
