// Works out which settings hold up an update that doesn't finish.
import ./fixes { Change }
import ./fleet { Refusal }
import ./refusals { left_after_next, version_at }
import ./rollout { Rollout }
import ./room { room_for }
import ./settings { LimitKind, Settings }

pub table Blocker | label: Str {
  memory          | "Memory and machine sizes"
  cpu             | "CPU and machine cores"
  sharing         | "One copy per machine"
  spread          | "Zone spread"
  extra           | "Extra copies"
  missing         | "Missing copies"
  copies          | "Number of copies"
}

spec fn is_within(refused: Refusal, waived: Refusal) -> Bool {
  (waived.lacks_memory or not refused.lacks_memory)
    and (waived.lacks_cpu or not refused.lacks_cpu)
    and (waived.is_taken or not refused.is_taken)
    and (waived.is_ahead or not refused.is_ahead)
}

// Whether some machine would take the copy, if the rules that are true in `waived` were off.
spec fn has_room_without(all: [Refusal], waived: Refusal) -> Bool {
  any refused in all { is_within(refused, waived) }
}

spec fn also_waiving(waived: Refusal, rule: Blocker) -> Refusal {
  Refusal {
    lacks_memory: waived.lacks_memory or rule == :memory,
    lacks_cpu: waived.lacks_cpu or rule == :cpu,
    is_taken: waived.is_taken or rule == :sharing,
    is_ahead: waived.is_ahead or rule == :spread,
  }
}

// A rule of placement is in the way if waiving it would make room, either alone or along with
// others that wouldn't be enough without it.
spec fn is_in_the_way(all: [Refusal], rule: Blocker) -> Bool {
  any others: Refusal {
    not has_room_without(all, others) and has_room_without(all, also_waiving(others, rule))
  }
}

// Whether `a` has only some of the reasons that `b` has.
fn is_milder(a: Refusal, b: Refusal) -> Bool {
  a != b
    and a.lacks_memory <= b.lacks_memory
    and a.lacks_cpu <= b.lacks_cpu
    and a.is_taken <= b.is_taken
    and a.is_ahead <= b.is_ahead
}

spec fn is_all_in_the_way(all: [Refusal], refused: Refusal) -> Bool {
  (not refused.lacks_memory or is_in_the_way(all, :memory))
    and (not refused.lacks_cpu or is_in_the_way(all, :cpu))
    and (not refused.is_taken or is_in_the_way(all, :sharing))
    and (not refused.is_ahead or is_in_the_way(all, :spread))
}

proof fn mildest_is_in_the_way(all: [Refusal], refused: Refusal) {
  require all.has(refused) and every other in all { not is_milder(other, refused) }
  claim is_all_in_the_way(all, refused)

  // Waiving all but one of this machine's reasons would only open a machine with milder ones.
  prove if refused.lacks_memory {
    not has_room_without(all, Refusal { ..refused, lacks_memory: false })
  }

  prove if refused.lacks_cpu {
    not has_room_without(all, Refusal { ..refused, lacks_cpu: false })
  }

  prove if refused.is_taken {
    not has_room_without(all, Refusal { ..refused, is_taken: false })
  }

  prove if refused.is_ahead {
    not has_room_without(all, Refusal { ..refused, is_ahead: false })
  }
}

// If every machine is full, it's no help to hear that some are in the wrong zone too. So this
// leaves out a machine that has all of another's reasons and more.
fn mildest(all: [Refusal]) -> Refusal {
  claim result.lacks_memory == is_in_the_way(all, :memory)
  claim result.lacks_cpu == is_in_the_way(all, :cpu)
  claim result.is_taken == is_in_the_way(all, :sharing)
  claim result.is_ahead == is_in_the_way(all, :spread)
  claim if all.all(it => not it.is_empty()) {
    every it in all {
      (it.lacks_memory and result.lacks_memory)
        or (it.lacks_cpu and result.lacks_cpu)
        or (it.is_taken and result.is_taken)
        or (it.is_ahead and result.is_ahead)
    }
  }

  kept = all.filter(it => not all.any(other => is_milder(other, it)))
  prove every it in kept { is_all_in_the_way(all, it) } by { mildest_is_in_the_way(all, it) }
  Refusal {
    lacks_memory: kept.any(it => it.lacks_memory),
    lacks_cpu: kept.any(it => it.lacks_cpu),
    is_taken: kept.any(it => it.is_taken),
    is_ahead: kept.any(it => it.is_ahead),
  }
}

// Whether a stall has reached a limit: no more copies may be added, or no old one may stop.
pub fn stalls_at(played: Rollout, kind: LimitKind) -> Bool {
  spec chosen = played.settings
  spec end = played.frames[played.frames.size - 1].fleet

  claim result
    == (played.outcome == :stalls and match kind {
      :extra => end.copies() == chosen.copies + chosen.extra_copies()
      :missing => end.old_serving() > 0
    })

  claim if result and kind == :extra { chosen.extra_copies() == 0 }
  claim if result and kind == :missing { end.serving() == chosen.floor() }

  state = played.last().fleet
  played.outcome == :stalls and match kind {
    :extra => state.copies() == played.settings.ceiling()
    :missing => state.old_serving() > 0
  }
}

fn limit_blocks(played: Rollout, offered: [Change], kind: LimitKind) -> Bool {
  played.outcome == :stalls
    and (stalls_at(played, kind) or fixes.raised_to(offered, kind) is not none)
}

spec fn names_limit(named: [Blocker], kind: LimitKind) -> Bool {
  match kind {
    :extra => named.has(:extra)
    :missing => named.has(:missing)
  }
}

// `offered` has the update's fixes, since a limit also blocks if one of them raises it.
pub fn find(played: Rollout, offered: [Change]) -> List<Blocker> {
  spec end = played.frames[played.frames.size - 1]
  spec refused = refusals.by_machine(played.settings, end)

  // An update that doesn't finish always names a setting.
  claim result.is_empty() == (played.outcome == :finishes)

  // It names each rule of placement that's in the way at its last moment, and no other.
  claim if played.outcome != :finishes {
    result.has(:memory) == is_in_the_way(refused, :memory)
      and result.has(:cpu) == is_in_the_way(refused, :cpu)
      and result.has(:sharing) == is_in_the_way(refused, :sharing)
      and result.has(:spread) == is_in_the_way(refused, :spread)
  }

  // A stall names each limit that it has reached or that a fix raises, and no other.
  claim every kind: LimitKind {
    names_limit(result, kind)
      == (played.outcome == :stalls
        and (stalls_at(played, kind)
          or offered.any(it => it is :allow(raised, _) and raised == kind)))
  }

  // The number of copies is named exactly if the machines take fewer.
  claim if played.outcome == :no_room {
    result.has(:copies) == (room_for(played.settings, :outgoing) < played.settings.copies)
  }

  claim if played.outcome == :stalls {
    result.has(:copies) == (room_for(played.settings, :incoming) < played.settings.copies)
  }

  // Nothing is hidden. If no machine may take the copy, each breaks a rule that's named.
  claim if played.outcome != :finishes and refused.all(it => not it.is_empty()) {
    every it in refused {
      (it.lacks_memory and result.has(:memory))
        or (it.lacks_cpu and result.has(:cpu))
        or (it.is_taken and result.has(:sharing))
        or (it.is_ahead and result.has(:spread))
    }
  }

  // It never sends anyone to change a rule of placement that's refusing nothing.
  claim if result.has(:sharing) { played.settings.is_one_per_machine }
  claim if result.has(:spread) { played.settings.spread == :strict }
  claim if result.has(:memory) {
    any it in end.fleet.hosts { left_after_next(end, it, :memory) < 0 }
  }

  claim if result.has(:cpu) {
    played.settings.counts_cpu()
      and any it in end.fleet.hosts { left_after_next(end, it, :cpu) < 0 }
  }

  var found = List<Blocker>()
  if played.outcome == :finishes { return found }

  chosen = played.settings
  reasons = mildest(refusals.by_machine(chosen, played.last()))
  if reasons.lacks_memory { found.push(:memory) }
  if reasons.lacks_cpu { found.push(:cpu) }
  if reasons.is_taken { found.push(:sharing) }
  if reasons.is_ahead { found.push(:spread) }
  if limit_blocks(played, offered, :extra) { found.push(:extra) }
  if limit_blocks(played, offered, :missing) { found.push(:missing) }
  if room_for(chosen, version_at(played.last())) < chosen.copies { found.push(:copies) }
  found
}

spec fn would_do(chosen: Settings, kind: LimitKind, count: Int) -> Bool {
  chosen.allowed(kind) < count <= chosen.copies and fixes.works(:allow(kind, count), chosen)
}

// If raising one limit alone would let a stalled update finish, the stall names it, and has the
// least count that does. So where it has no count, none would do.
pub proof fn names_the_limit_to_raise(
  played: Rollout,
  offered: List<Change>,
  kind: LimitKind,
  count: Int,
) {
  require played.outcome == :stalls and offered == fixes.find(played)

  spec chosen = played.settings

  claim if fixes.raised_to(offered, kind) is some(least) { would_do(chosen, kind, least) }
  claim if would_do(chosen, kind, count) {
    names_limit(find(played, offered), kind)
      and fixes.raised_to(offered, kind) is some(least)
      and least <= count
  }

  // No smaller count works than the one that a fix has. This step keeps the search short.
  prove if fixes.raised_to(offered, kind) is some(least) and count < least {
    not would_do(chosen, kind, count)
  }
}
