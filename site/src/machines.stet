// The changes that can be made to the machines. A zone exists for as long as it has a machine.
import ./settings { Machine, Machines, Zone, max_machines }

// The new machine is like the zone's last one, or in a new zone, like the last of all.
pub fn add(edit all: Machines, zone: Zone) {
  if all.size == max_machines { return }
  model = all.last_where(it => it.zone == zone) else all[all.size - 1]
  all = in_drawn_order(all + [model.twin_in(zone)])
}

// Sorts machines by zone, and leaves those of each zone in the order that they had.
pub fn in_drawn_order(listed: [Machine]) -> List<Machine> {
  claim is_permutation(result, listed)
  claim every at in 1..result.size { Int(result[at - 1].zone) <= Int(result[at].zone) }

  listed.sorted_by(it => Int(it.zone))
}

pub fn remove(edit all: Machines, at: Int) {
  if all.size > 1 { all = all[..at] + all[at + 1..] }
}

pub fn make_alike(edit all: Machines, model: Machine) {
  claim all.map(it => it.copies_today) == (old all).map(it => it.copies_today)

  all = all.map(it => Machine { ..model, zone: it.zone, copies_today: it.copies_today })
}

pub fn unused_zone(all: [Machine]) -> Zone? {
  Zone.all.first_where(zone => all.all(it => it.zone != zone))
}
