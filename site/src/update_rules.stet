// What has to be true of an update's moments, as README.md gives it. A Rollout claims all of these.
import ./fleet { Fleet }
import ./placement { copies_on, spread_allows }
import ./rollout { Frame, Outcome }
import ./settings { Settings }

pub spec fn keeps_limits(chosen: Settings, frame: Frame) -> Bool {
  frame.fleet.copies() + frame.waiting <= chosen.copies + chosen.extra_copies()
    and frame.fleet.serving() >= chosen.copies - chosen.missing_copies()
    and frame.waiting >= 0
}

// A zone that has just been given a copy is within the largest lead. It can pass that later, as old
// copies stop in other zones.
pub spec fn keeps_spread(chosen: Settings, frame: Frame) -> Bool {
  every it in frame.fleet.hosts {
    if it.starting > 0 or (frame.step == :before and copies_on(it) > 0) {
      spread_allows(chosen, frame.fleet.hosts, it.machine.zone, 0)
    }
  }
}

// Copies never move. On each machine, the old ones that were serving still are or are stopping,
// those that were stopping have gone, and the new ones are all serving.
pub spec fn stays_put(before: Fleet, now: Fleet) -> Bool {
  now.hosts.size == before.hosts.size and every at, it in now.hosts {
    it.old_serving + it.stopping == before.hosts[at].old_serving
      and it.new_serving == before.hosts[at].new_serving + before.hosts[at].starting
  }
}

// No old copy may stop, and no new one may start.
pub spec fn is_stuck(chosen: Settings, state: Fleet) -> Bool {
  (state.old_serving() == 0 or state.serving() == chosen.floor())
    and state.new_serving() < chosen.copies
    and (state.copies() == chosen.ceiling() or state.has_no_room(chosen, :incoming))
}

pub spec fn ends_in(chosen: Settings, state: Fleet, outcome: Outcome) -> Bool {
  match outcome {
    :finishes => state.new_serving() == chosen.copies and state.copies() == chosen.copies
    :stalls => is_stuck(chosen, state)
    :no_room => state.copies() < chosen.copies and state.has_no_room(chosen, :outgoing)
  }
}
