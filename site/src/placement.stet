// The four rules of placement, as README.md gives them. Claims judge the scheduler by these, so
// they read only fields. If they called its code, one slip would change both.
import ./host { Host, Version }
import ./settings { Resource, Settings, Zone }

pub spec fn copies_on(held: Host) -> Int {
  held.old_serving + held.stopping + held.starting + held.new_serving
}

pub spec fn zone_total(hosts: [Host], zone: Zone) -> Int {
  hosts.sum(it => if it.machine.zone == zone { copies_on(it) } else { 0 })
}

// What would be left with one more copy, which is negative if that doesn't fit.
pub spec fn left_over(held: Host, resource: Resource, version: Version) -> Int {
  match resource {
    :memory => held.machine.gib * 1024
      - held.machine.other_memory
      - (held.old_serving + held.stopping) * held.old_memory
      - (held.starting + held.new_serving) * held.new_memory
      - (if version == :outgoing { held.old_memory } else { held.new_memory })
    :cpu => held.machine.cores * 1000
      - held.machine.other_cpu
      - (held.old_serving + held.stopping) * held.old_cpu
      - (held.starting + held.new_serving) * held.new_cpu
      - (if version == :outgoing { held.old_cpu } else { held.new_cpu })
  }
}

pub spec fn sharing_allows(chosen: Settings, held: Host) -> Bool {
  not chosen.is_one_per_machine or copies_on(held) == 0
}

// Whether a zone, with `added` more copies, is within the largest lead of every machine's zone.
pub spec fn spread_allows(chosen: Settings, hosts: [Host], zone: Zone, added: Int) -> Bool {
  chosen.spread != :strict or every other in hosts {
    zone_total(hosts, zone) + added - zone_total(hosts, other.machine.zone) <= chosen.max_lead
  }
}

// Whether one more copy on a machine would keep every rule but the spread.
pub spec fn has_space(chosen: Settings, held: Host, version: Version) -> Bool {
  left_over(held, :memory, version) >= 0
    and left_over(held, :cpu, version) >= 0
    and sharing_allows(chosen, held)
}

// Whether one more copy on a machine would keep all four rules.
pub spec fn may_take(chosen: Settings, hosts: [Host], held: Host, version: Version) -> Bool {
  has_space(chosen, held, version) and spread_allows(chosen, hosts, held.machine.zone, 1)
}

pub spec fn has_number(held: Host) -> Bool { held.machine.copies_today is not none }
pub spec fn copies_given(held: Host) -> Int { held.machine.copies_today else 0 }

// Whether a machine has fewer old copies than its number, though it has space for another.
pub spec fn is_owed(chosen: Settings, held: Host) -> Bool {
  copies_on(held) < copies_given(held) and has_space(chosen, held, :outgoing)
}

// Whether every copy is one that a number gives, to this machine or one that's drawn before it.
pub spec fn ran_out_at(hosts: [Host], last: Int) -> Bool {
  every at, it in hosts {
    copies_on(it) <= (if at <= last { copies_given(it) } else { 0 })
  }
}

// Whether a copy would rather go to one machine than to another. Only an old copy minds whether
// they have numbers.
pub spec fn comes_before(
  chosen: Settings,
  hosts: [Host],
  one: Int,
  other: Int,
  version: Version,
) -> Bool {
  (a, b) = (hosts[one], hosts[other])
  (a_zone, b_zone) = (zone_total(hosts, a.machine.zone), zone_total(hosts, b.machine.zone))
  (a_left, b_left) = (left_over(a, :memory, version), left_over(b, :memory, version))
  if version == :outgoing and has_number(a) != has_number(b) {
    has_number(b)
  } else if chosen.spread != :anywhere and a_zone != b_zone {
    a_zone < b_zone
  } else if a_left != b_left {
    a_left > b_left
  } else {
    one < other
  }
}
