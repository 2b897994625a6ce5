// What has to be true of an update's moments, as README.md gives it. A Rollout claims all of these.
import ./fleet { Fleet }
import ./placement {
  copies_given, copies_on, has_number, has_space, is_owed, ran_out_at, spread_allows,
}
import ./rollout { Frame, Outcome }
import ./settings { Settings }

pub spec fn keeps_limits(chosen: Settings, frame: Frame) -> Bool {
  frame.fleet.copies() + frame.waiting <= chosen.copies + chosen.extra_copies()
    and frame.fleet.serving() >= chosen.copies - chosen.missing_copies()
    and frame.waiting >= 0
}

// A zone that has just been given a copy is within the largest lead. It can pass that later, as old
// copies stop in other zones. The copies that a machine's number gives it don't answer to the
// spread.
pub spec fn keeps_spread(chosen: Settings, frame: Frame) -> Bool {
  every it in frame.fleet.hosts {
    if it.starting > 0 or (frame.step == :before and copies_on(it) > copies_given(it)) {
      spread_allows(chosen, frame.fleet.hosts, it.machine.zone, 0)
    }
  }
}

// Copies never move. On each machine, the old ones that were serving still are or are stopping,
// those that were stopping have gone, and the new ones are all serving.
pub spec fn stays_put(before: Fleet, now: Fleet) -> Bool {
  now.hosts.size == before.hosts.size and every at, it in now.hosts {
    it.old_serving + it.stopping == before.hosts[at].old_serving
      and it.new_serving == before.hosts[at].new_serving + before.hosts[at].starting
  }
}

// No old copy is left, or stopping one more would break the missing limit.
spec fn none_may_stop(chosen: Settings, state: Fleet) -> Bool {
  state.old_serving() == 0 or state.serving() == chosen.copies - chosen.missing_copies()
}

// Every new copy that's wanted and that the extra limit allows has started, or waits because no
// machine may take it.
spec fn none_may_start(chosen: Settings, frame: Frame) -> Bool {
  state = frame.fleet
  wanted = chosen.copies - state.new_serving() - state.starting()
  allowed = chosen.copies + chosen.extra_copies() - state.copies()
  frame.waiting == min(wanted, allowed)
    and (frame.waiting == 0 or state.has_no_room(chosen, :incoming))
}

spec fn is_finished(chosen: Settings, state: Fleet) -> Bool {
  state.new_serving() == chosen.copies and state.copies() == chosen.copies
}

// An update begins with just today's copies, each of which is serving or has no place.
pub spec fn is_beginning(chosen: Settings, frame: Frame) -> Bool {
  frame.wave == 0
    and frame.step == :before
    and frame.fleet.copies() == frame.fleet.old_serving()
    and frame.fleet.copies() + frame.waiting == chosen.copies
}

// A machine starts with fewer than its number only if it has no space, or the copies ran out there
// or earlier. It starts with more only if no machine without a number has space, unless a required
// spread may have closed those at the time.
pub spec fn keeps_numbers(chosen: Settings, frame: Frame) -> Bool {
  opaque

  hosts = frame.fleet.hosts
  (every at, it in hosts {
    if is_owed(chosen, it) { frame.waiting == 0 and ran_out_at(hosts, at) }
  })
    and every it in hosts {
      if has_number(it) and copies_on(it) > copies_given(it) and chosen.spread != :strict {
        every other in hosts { has_number(other) or not has_space(chosen, other, :outgoing) }
      }
    }
}

// A wave stops all the old copies that it may, starts all the new ones that it may, and waits for
// those. It leaves out a step that has nothing to do. It's the last exactly if it starts nothing or
// finishes the update, so there's no choice in how many waves there are.
pub spec fn is_next_step(chosen: Settings, before: Frame, now: Frame) -> Bool {
  state = now.fleet
  opens_wave = before.step is :before | :ready
  before.step != :end
    and now.wave == before.wave + (if opens_wave { 1 } else { 0 })
    and (state.stopping() > 0) == (now.step == :stop)
    and (state.starting() > 0) == (now.step == :start)
    and if before.step == :start {
      now.step == (if is_finished(chosen, state) { :end } else { :ready })
        and now.waiting == before.waiting
    } else {
      none_may_stop(chosen, state) and match now.step {
        :stop => opens_wave and now.waiting == 0
        :start | :end => none_may_start(chosen, now)
        :before | :ready => false
      }
    }
}

// No old copy may stop, and no new one may start.
pub spec fn is_stuck(chosen: Settings, state: Fleet) -> Bool {
  none_may_stop(chosen, state)
    and state.new_serving() < chosen.copies
    and (state.copies() == chosen.copies + chosen.extra_copies()
      or state.has_no_room(chosen, :incoming))
}

pub spec fn ends_in(chosen: Settings, state: Fleet, outcome: Outcome) -> Bool {
  match outcome {
    :finishes => is_finished(chosen, state)
    :stalls => is_stuck(chosen, state)
    :no_room => state.copies() < chosen.copies and state.has_no_room(chosen, :outgoing)
  }
}
