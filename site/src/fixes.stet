// Looks for single changes that let a blocked update finish, by playing each one through.
import ./host { Host }
import ./machines
import ./rollout { Rollout }
import ./room { finishing_needs_room, room_for }
import ./settings {
  Limit, LimitKind, Machine, Settings, Zone, max_cores, max_machine_gib, max_machines,
}

// Memory is suggested in round steps of this many MiB, and CPU of this many thousandths.
const memory_step = 64
const cpu_step = 50

// Those that cost the least come first.
pub type Change =
  | allow(LimitKind, Int)
  | prefer_spread
  | share_machines
  | add_machines(like: Int, added: List<Machine>)
  | grow_machines(gib: Int)
  | grow_cores(Int)
  | shrink_memory(mib: Int)
  | shrink_cpu(Int)
  | run_fewer(Int)

// Each machine is as it was, but for being brought up to this size and this many cores.
spec fn are_grown(before: [Machine], now: [Machine], gib: Int, cores: Int) -> Bool {
  now.size == before.size and every at, it in before {
    now[at].zone == it.zone
      and now[at].other_memory == it.other_memory
      and now[at].other_cpu == it.other_cpu
      and now[at].copies_today == it.copies_today
      and now[at].gib == max(it.gib, gib)
      and now[at].cores == max(it.cores, cores)
  }
}

pub fn Change.applied_to(self, chosen: Settings) -> Settings {
  // The setting that a change names gets the value that it names.
  claim match self {
    :allow(:extra, count) => result.extra.unit == :copies and result.extra.amount == count
    :allow(:missing, count) => result.missing.unit == :copies and result.missing.amount == count
    :prefer_spread => result.spread == :prefer
    :share_machines => not result.is_one_per_machine
    :add_machines(_, added) => is_permutation(result.machines, chosen.machines + added)
    :grow_machines(gib) => are_grown(chosen.machines, result.machines, gib, 0)
    :grow_cores(cores) => are_grown(chosen.machines, result.machines, 0, cores)
    :shrink_memory(mib) => result.new_memory == mib
    :shrink_cpu(cpu) => result.new_cpu == cpu
    :run_fewer(count) => result.copies == count
  }

  // No other setting changes, so putting that one back undoes it all.
  claim chosen == match self {
    :allow(:extra, _) => Settings { ..result, extra: chosen.extra }
    :allow(:missing, _) => Settings { ..result, missing: chosen.missing }
    :prefer_spread => Settings { ..result, spread: chosen.spread }
    :share_machines => Settings { ..result, is_one_per_machine: chosen.is_one_per_machine }
    :add_machines(_, _) | :grow_machines(_) | :grow_cores(_) => Settings {
      ..result,
      machines: chosen.machines,
    }
    :shrink_memory(_) => Settings { ..result, new_memory: chosen.new_memory }
    :shrink_cpu(_) => Settings { ..result, new_cpu: chosen.new_cpu }
    :run_fewer(_) => Settings { ..result, copies: chosen.copies }
  }

  match self {
    :allow(:extra, amount) => Settings { ..chosen, extra: Limit { amount } }
    :allow(:missing, amount) => Settings { ..chosen, missing: Limit { amount } }
    :prefer_spread => Settings { ..chosen, spread: :prefer }
    :share_machines => Settings { ..chosen, is_one_per_machine: false }
    :add_machines(_, added) => Settings {
      ..chosen,
      machines: machines.in_drawn_order(chosen.machines + added),
    }
    :grow_machines(gib) => Settings {
      ..chosen,
      machines: chosen.machines.map(it => grown(it, gib)),
    }
    :grow_cores(cores) => Settings {
      ..chosen,
      machines: chosen.machines.map(it => Machine { ..it, cores: max(it.cores, cores) }),
    }
    :shrink_memory(mib) => Settings { ..chosen, new_memory: mib }
    :shrink_cpu(cpu) => Settings { ..chosen, new_cpu: cpu }
    :run_fewer(copies) => Settings { ..chosen, copies: copies }
  }
}

fn grown(machine: Machine, gib: Int) -> Machine {
  Machine { ..machine, gib: max(machine.gib, gib) }
}

pub fn works(change: Change, chosen: Settings) -> Bool {
  claim if Rollout.new(change.applied_to(chosen)) returns played {
    result == (played.outcome == :finishes)
  }

  // Most changes that fail leave too little room, and that's much quicker to see than to play.
  changed = change.applied_to(chosen)
  proof finishing_needs_room(Rollout(changed))
  room_for(changed, :incoming) >= changed.copies and Rollout(changed).outcome == :finishes
}

// Tries each number in turn, from the one after `current` up to `last`. None can be skipped, since
// a larger change may stall where a smaller one finishes.
fn first_above(chosen: Settings, current: Int, last: Int, make: fn(Int) -> Change) -> Change? {
  claim result is none or any number in current + 1..=last { result == make(number) }
  claim every number in current + 1..=last {
    if works(make(number), chosen) {
      any least in current + 1..=number { result == make(least) and works(make(least), chosen) }
    }
  }

  for number in current + 1..=last {
    if works(make(number), chosen) { return make(number) }
  }

  none
}

// Memory and CPU can be changed by thousands of steps, which is too many to play at each key.
const most_steps_tried = 100

// Past those steps, this closes in from the last one, so there it may miss a change that works.
fn fewest_steps(chosen: Settings, last: Int, make: fn(Int) -> Change) -> Change? {
  claim result is none or any steps in 1..=last { result == make(steps) }

  if first_above(chosen, 0, min(last, most_steps_tried), make) is some(change) { return change }
  if last <= most_steps_tried or not works(make(last), chosen) { return none }

  var bad = most_steps_tried, good = last
  while good - bad > 1 {
    middle = (good + bad) / 2
    if works(make(middle), chosen) { good = middle } else { bad = middle }
  }

  make(good)
}

spec fn fits_new(chosen: Settings, machine: Machine, count: Int) -> Bool {
  machine.other_memory + count * chosen.new_memory <= machine.gib * 1024
    and machine.other_cpu + count * chosen.new_cpu <= machine.cores * 1000
}

// The machine that fits most new copies beside its other work. A tie goes to the most memory beside
// that work, and then to the first drawn.
fn roomiest(chosen: Settings) -> Int {
  claim 0 <= result < chosen.machines.size
  claim every other in chosen.machines {
    every count: Int {
      if fits_new(chosen, other, count) { fits_new(chosen, chosen.machines[result], count) }
    }
  }

  best = List.filled_by(chosen.machines.size, at => at).max_by(at => {
    empty = Host(chosen.machines[at], chosen)
    (empty.places(:incoming), empty.free(:memory))
  })

  best else panic("there's always a machine")
}

// Adds machines like the roomiest one, each in the zone that was left with the fewest copies.
fn more_machines(chosen: Settings) -> Change? {
  claim result is none | some(:add_machines(_, _))
  claim if result is some(:add_machines(model, all)) {
    model == roomiest(chosen) and every it in all {
      it == Machine { ..chosen.machines[model], zone: it.zone, copies_today: none }
    }
  }

  like = roomiest(chosen)
  var added = List<Machine>()
  loop {
    played = Rollout(Change.add_machines(like, copy added).applied_to(chosen))
    if played.outcome == :finishes { return :add_machines(like, added) }
    if played.settings.machines.size == max_machines { return none }

    state = played.last().fleet
    zone = try state.zones().min_by(it => state.copies_in(it))
    added.push(chosen.machines[like].twin_in(zone))
  }
}

fn larger_machines(chosen: Settings) -> Change? {
  claim result is none | some(:grow_machines(_))

  smallest: Int = chosen.machines.map(it => it.gib).min() else panic("there's always a machine")
  fewest_steps(chosen, max_machine_gib - smallest, more => :grow_machines(smallest + more))
}

fn more_cores(chosen: Settings) -> Change? {
  claim result is none | some(:grow_cores(_))

  if not chosen.counts_cpu() { return none }
  fewest: Int = chosen.machines.map(it => it.cores).min() else panic("there's always a machine")
  fewest_steps(chosen, max_cores - fewest, more => :grow_cores(fewest + more))
}

fn less_memory(chosen: Settings) -> Change? {
  claim result is none | some(:shrink_memory(_))

  steps = chosen.new_memory.ceil_div(memory_step)
  fewest_steps(chosen, steps - 1, fewer => :shrink_memory((steps - fewer) * memory_step))
}

fn less_cpu(chosen: Settings) -> Change? {
  claim result is none
    or (result is some(:shrink_cpu(cpu)) and 0 < cpu < chosen.new_cpu and cpu % 50 == 0)

  steps = chosen.new_cpu.ceil_div(cpu_step)
  fewest_steps(chosen, steps - 1, fewer => :shrink_cpu((steps - fewer) * cpu_step))
}

// This tries every count, since a limit in percent can round to nothing for very few copies.
fn fewer_copies(chosen: Settings) -> Change? {
  claim result is none | some(:run_fewer(_))
  claim every count in 1..chosen.copies {
    if works(:run_fewer(count), chosen) {
      result is some(:run_fewer(most)) and most >= count and works(:run_fewer(most), chosen)
    }
  }

  for count in reverse 1..chosen.copies {
    if works(:run_fewer(count), chosen) { return :run_fewer(count) }
  }

  none
}

// A change to a limit has to raise it, and no further than it takes. Any other change passes.
spec fn is_least_raise(change: Change, chosen: Settings) -> Bool {
  match change {
    :allow(kind, least) => chosen.allowed(kind) < least <= chosen.copies
      and every count in chosen.allowed(kind) + 1..least { not works(:allow(kind, count), chosen) }
    else => true
  }
}

spec fn raises_to_at_most(change: Change, kind: LimitKind, most: Int) -> Bool {
  change is :allow(raised, count) and raised == kind and count <= most
}

fn higher_limit(chosen: Settings, kind: LimitKind) -> Change? {
  claim if result is some(change) { is_least_raise(change, chosen) }
  claim every count in chosen.allowed(kind) + 1..=chosen.copies {
    if works(:allow(kind, count), chosen) {
      result is some(change) and raises_to_at_most(change, kind, count) and works(change, chosen)
    }
  }

  first_above(chosen, chosen.allowed(kind), chosen.copies, count => :allow(kind, count))
}

fn proposals(chosen: Settings) -> List<Change?> {
  claim every it in result {
    if it is some(change) { is_least_raise(change, chosen) }
  }

  [
    higher_limit(chosen, :extra),
    higher_limit(chosen, :missing),
    :prefer_spread,
    :share_machines,
    more_machines(chosen),
    larger_machines(chosen),
    more_cores(chosen),
    less_memory(chosen),
    less_cpu(chosen),
    fewer_copies(chosen),
  ]
}

// The count to which these fixes raise a limit, if one of them does.
pub fn raised_to(offered: [Change], kind: LimitKind) -> Int? {
  claim if result is some(count) { offered.has(:allow(kind, count)) }
  claim (result is not none) == offered.any(it => it is :allow(raised, _) and raised == kind)

  for change in offered {
    if change is :allow(raised, count) and raised == kind { return count }
  }

  none
}

pub fn find(played: Rollout) -> List<Change> {
  spec chosen = played.settings
  spec is_blocked = played.outcome != :finishes

  claim every change in result { Rollout(change.applied_to(chosen)).outcome == :finishes }
  claim every change in result { is_least_raise(change, chosen) }

  // If a higher limit or fewer copies would do, that's offered, or a smaller change of the same
  // kind.
  claim every kind: LimitKind {
    every count in chosen.allowed(kind) + 1..=chosen.copies {
      if is_blocked and works(:allow(kind, count), chosen) {
        any it in result { raises_to_at_most(it, kind, count) }
      }
    }
  }

  claim every count in 1..chosen.copies {
    if is_blocked and works(:run_fewer(count), chosen) {
      any it in result { it is :run_fewer(offered) and offered >= count }
    }
  }

  if played.outcome == :finishes { return [] }
  proposed = proposals(played.settings)
  offered = proposed.filter_map(it => it).filter(change => works(change, played.settings))
  prove every it in proposed {
    if it is some(change) and works(change, chosen) { offered.has(change) }
  }

  offered
}
