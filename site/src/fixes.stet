// Looks for single changes that let a blocked update finish, by playing each one through.
import ./machines
import ./rollout { Rollout }
import ./settings { Limit, Machine, Settings, Zone, max_machine_gib, max_machines }

// Memory is suggested in round steps of this many MiB.
const memory_step = 64

// Those that cost the least come first.
pub type Change =
  | allow_extra(Int)
  | allow_missing(Int)
  | prefer_spread
  | share_machines
  | add_machines(List<Machine>)
  | grow_machines(gib: Int)
  | shrink_memory(mib: Int)
  | run_fewer(Int)

pub fn Change.applied_to(self, chosen: Settings) -> Settings {
  match self {
    :allow_extra(amount) => Settings { ..chosen, extra: Limit { amount } }
    :allow_missing(amount) => Settings { ..chosen, missing: Limit { amount } }
    :prefer_spread => Settings { ..chosen, spread: :prefer }
    :share_machines => Settings { ..chosen, is_one_per_machine: false }
    :add_machines(added) => Settings { ..chosen, machines: machines.joined(chosen.machines, added) }
    :grow_machines(gib) => Settings {
      ..chosen,
      machines: chosen.machines.map(it => grown(it, gib)),
    }
    :shrink_memory(mib) => Settings { ..chosen, new_memory: mib }
    :run_fewer(copies) => Settings { ..chosen, copies: copies }
  }
}

fn grown(machine: Machine, gib: Int) -> Machine {
  Machine { ..machine, gib: max(machine.gib, gib) }
}

fn works(change: Change, chosen: Settings) -> Bool {
  Rollout(change.applied_to(chosen)).outcome == :finishes
}

// Closes in from a number that works toward one that doesn't. Placing copies isn't quite monotonic,
// so a nearer number may work too, but the one that's returned always does.
fn nearest(chosen: Settings, failing: Int, furthest: Int, make: fn(Int) -> Change) -> Change? {
  if not works(make(furthest), chosen) { return none }

  var bad = failing, good = furthest
  while (good - bad).abs() > 1 {
    middle = (good + bad) / 2
    if works(make(middle), chosen) { good = middle } else { bad = middle }
  }

  make(good)
}

// Adds machines like the roomiest one, each in the zone that was left with the fewest copies.
fn more_machines(chosen: Settings) -> Change? {
  roomiest = try chosen.machines.max_by(it => it.capacity() - it.reserved)
  var added = List<Machine>()
  loop {
    played = Rollout(Change.add_machines(copy added).applied_to(chosen))
    if played.outcome == :finishes { return :add_machines(added) }
    if played.settings.machines.size == max_machines { return none }

    state = played.last().fleet
    zone = try state.zones().min_by(it => state.copies_in(it))
    added.push(Machine { ..roomiest, zone })
  }
}

fn less_memory(chosen: Settings) -> Change? {
  steps = chosen.new_memory.ceil_div(memory_step)
  if steps == 1 { return none }
  nearest(chosen, steps, 1, count => :shrink_memory(count * memory_step))
}

// This tries every count, since a limit in percent can round to nothing for very few copies.
fn fewer_copies(chosen: Settings) -> Change? {
  for count in reverse 1..chosen.copies {
    if works(:run_fewer(count), chosen) { return :run_fewer(count) }
  }

  none
}

fn proposals(chosen: Settings) -> List<Change?> {
  [
    nearest(chosen, chosen.extra_copies(), chosen.copies, count => :allow_extra(count)),
    nearest(chosen, chosen.missing_copies(), chosen.copies, count => :allow_missing(count)),
    :prefer_spread,
    :share_machines,
    more_machines(chosen),
    nearest(chosen, 1, max_machine_gib, gib => :grow_machines(gib)),
    less_memory(chosen),
    fewer_copies(chosen),
  ]
}

pub fn find(chosen: Settings) -> List<Change> {
  spec is_blocked = Rollout(chosen).outcome != :finishes

  claim every change in result { Rollout(change.applied_to(chosen)).outcome == :finishes }

  // If a higher limit or fewer copies would do, that's offered, or a smaller change of the same
  // kind.
  claim every count in chosen.extra_copies() + 1..=chosen.copies {
    if is_blocked and works(:allow_extra(count), chosen) {
      any it in result { it is :allow_extra(offered) and offered <= count }
    }
  }

  claim every count in chosen.missing_copies() + 1..=chosen.copies {
    if is_blocked and works(:allow_missing(count), chosen) {
      any it in result { it is :allow_missing(offered) and offered <= count }
    }
  }

  claim every count in 1..chosen.copies {
    if is_blocked and works(:run_fewer(count), chosen) {
      any it in result { it is :run_fewer(offered) and offered >= count }
    }
  }

  if Rollout(chosen).outcome == :finishes { return [] }
  proposals(chosen).filter_map(it => it).filter(change => works(change, chosen))
}
