// The changes that can be made to the machines. A zone exists for as long as it has a machine.
import ./settings { Machine, Machines, Settings, Zone, max_machines }

// The new machine is like the zone's last one, or in a new zone, like the last of all.
pub fn add(edit all: Machines, zone: Zone) {
  if all.size == max_machines { return }
  model = all.last_where(it => it.zone == zone) else all[all.size - 1]
  all = joined(all, [model.twin_in(zone)])
}

// The scheduler breaks ties by position, so the list is kept in the order in which it's drawn.
pub fn joined(all: List<Machine>, added: List<Machine>) -> List<Machine> {
  (all + added).sorted_by(it => Int(it.zone))
}

pub fn remove(edit all: Machines, at: Int) {
  if all.size > 1 { all = all[..at] + all[at + 1..] }
}

pub fn make_alike(edit all: Machines, model: Machine) {
  claim all.map(it => it.copies_today) == (old all).map(it => it.copies_today)

  all = all.map(it => Machine { ..model, zone: it.zone, copies_today: it.copies_today })
}

// Whether one change, or its undo, left the same machine at each position. Adding or removing one
// changes the zones' list, and only opening an example changes machines and other settings at once.
pub fn are_same(before: Settings, now: Settings) -> Bool {
  before.machines == now.machines
    or (before.machines.map(it => it.zone) == now.machines.map(it => it.zone)
      and Settings { ..now, machines: before.machines } == before)
}

pub fn unused_zone(all: [Machine]) -> Zone? {
  Zone.all.first_where(zone => all.all(it => it.zone != zone))
}
