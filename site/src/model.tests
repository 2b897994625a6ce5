// A slow, plain version of "The model" in README.md, for tests to compare with. It keeps a list of
// single copies where the real one keeps counts, and it calls none of the real one's code.
import ./settings { Limit, Settings }

pub type State = old_serving | stopping | starting | new_serving
pub data Placed { machine: Int, state: State }
pub data Snapshot { wave: Int, step: Text, copies: List<Placed>, waiting: Int }

// Each row has the figures of one wave, in the order of the sheet's columns.
pub data Update { moments: List<Snapshot> = [], rows: List<List<Int>> = [], outcome: Text = "" }

type Cluster { chosen: Settings, copies: List<Placed> = [] }

fn Cluster.count(self, state: State) -> Int { @copies.count(it => it.state == state) }
fn Cluster.serving(self) -> Int { @count(:old_serving) + @count(:new_serving) }
fn Cluster.on_machine(self, at: Int) -> Int { @copies.count(it => it.machine == at) }

fn Cluster.in_zone_of(self, at: Int) -> Int {
  @copies.count(it => @chosen.machines[it.machine].zone == @chosen.machines[at].zone)
}

fn Cluster.free(self, at: Int) -> Int {
  var free = @chosen.machines[at].gib * 1024 - @chosen.machines[at].other_memory
  for it in @copies {
    if it.machine != at { continue }
    free -= if it.state is :old_serving | :stopping {
      @chosen.old_memory
    } else {
      @chosen.new_memory
    }
  }

  free
}

fn Cluster.free_cpu(self, at: Int) -> Int {
  var free = @chosen.machines[at].cores * 1000 - @chosen.machines[at].other_cpu
  for it in @copies {
    if it.machine != at { continue }
    free -= if it.state is :old_serving | :stopping { @chosen.old_cpu } else { @chosen.new_cpu }
  }

  free
}

fn Cluster.can_hold(self, at: Int, state: State) -> Bool {
  memory = if state == :old_serving { @chosen.old_memory } else { @chosen.new_memory }
  cpu = if state == :old_serving { @chosen.old_cpu } else { @chosen.new_cpu }
  @free(at) >= memory
    and @free_cpu(at) >= cpu
    and not (@chosen.is_one_per_machine and @on_machine(at) > 0)
}

// Returns false if no machine takes the copy.
fn Cluster.place(edit self, state: State) -> Bool {
  all = List.filled_by(@chosen.machines.size, at => at)
  fewest = all.map(at => @in_zone_of(at)).min() else panic("there's always a machine")
  var open = all.filter(at => {
    @can_hold(at, state)
      and not (@chosen.spread == :strict and @in_zone_of(at) + 1 > fewest + @chosen.max_lead)
  })

  unnumbered = open.filter(at => @chosen.machines[at].copies_today is none)
  if state == :old_serving and not unnumbered.is_empty() { open = unnumbered }

  ignores_zones = @chosen.spread == :anywhere
  best = open.min_by(at => (if ignores_zones { 0 } else { @in_zone_of(at) }, -@free(at), at))
  @copies.push(Placed { machine: best else return false, state })
  true
}

// Takes away the old copy that's next to stop, and returns it.
fn Cluster.stop(edit self) -> Placed {
  candidates = @copies.filter(it => it.state == :old_serving).map(it => it.machine)
  next = if @chosen.is_unlucky {
    candidates.min_by(at => (@room_made(at), @free(at), @in_zone_of(at), at))
  } else {
    candidates.min_by(at => (-@on_machine(at), -@in_zone_of(at), at))
  }

  machine = next else panic("no old copy is left")
  @copies.remove(@copies.find(Placed { machine, state: :old_serving }) else panic("it was there"))
  Placed { machine, state: :stopping }
}

fn Cluster.room_made(self, at: Int) -> Int {
  (memory, cpu) = (@free(at), @free_cpu(at))
  @room_in(memory + @chosen.old_memory, cpu + @chosen.old_cpu) - @room_in(memory, cpu)
}

fn Cluster.room_in(self, memory: Int, cpu: Int) -> Int {
  count = memory / @chosen.new_memory
  if count * @chosen.new_cpu <= cpu { count } else { cpu / @chosen.new_cpu }
}

fn Update.note(edit self, wave: Int, step: Str, copies: List<Placed>, waiting: Int) {
  @moments.push(Snapshot { wave, step, copies, waiting })
}

// The most copies that there may be, and the fewest that may be serving.
pub fn bounds(chosen: Settings) -> (Int, Int) {
  var extra: Int = chosen.extra.amount, missing: Int = chosen.missing.amount
  if chosen.extra.unit == :percent { extra = (chosen.copies * extra + 99) / 100 }
  if chosen.missing.unit == :percent { missing = chosen.copies * missing / 100 }
  (chosen.copies + extra, chosen.copies - missing)
}

pub fn play(chosen: Settings) -> Update {
  var cluster = Cluster { chosen }, update = Update {}
  for at, machine in chosen.machines {
    for _ in 0..(machine.copies_today else 0) {
      if cluster.copies.size < chosen.copies and cluster.can_hold(at, :old_serving) {
        cluster.copies.push(Placed { machine: at, state: :old_serving })
      }
    }
  }

  while cluster.copies.size < chosen.copies {
    if not cluster.place(:old_serving) { break }
  }

  update.note(0, "before", cluster.copies, chosen.copies - cluster.copies.size)
  if cluster.copies.size < chosen.copies { update.outcome = "no_room" }
  while update.outcome.is_empty() { play_wave(edit cluster, edit update) }
  update
}

fn play_wave(edit cluster: Cluster, edit update: Update) {
  (wave, wanted) = (update.rows.size + 1, cluster.chosen.copies)
  (most, fewest) = bounds(cluster.chosen)

  var stopping = List<Placed>()
  while cluster.count(:old_serving) > 0 and cluster.serving() > fewest {
    stopping.push(cluster.stop())
  }

  if not stopping.is_empty() { update.note(wave, "stop", cluster.copies + stopping, 0) }
  (lowest, while_stopping) = (cluster.serving(), cluster.copies.size + stopping.size)

  var started = 0, waiting = 0
  while cluster.copies.size + waiting < most
      and cluster.count(:new_serving) + started + waiting < wanted {
    if cluster.place(:starting) { started += 1 } else { waiting += 1 }
  }

  if started > 0 { update.note(wave, "start", cluster.copies, waiting) }
  for edit it in cluster.copies {
    if it.state == :starting { it.state = :new_serving }
  }

  (peak, updated) = (max(while_stopping, cluster.copies.size), cluster.count(:new_serving))
  if updated == wanted and cluster.copies.size == wanted {
    update.outcome = "finishes"
  } else if started == 0 {
    update.outcome = "stalls"
  }

  update.note(
    wave,
    if update.outcome.is_empty() { "ready" } else { "end" },
    cluster.copies,
    waiting,
  )
  update.rows.push([wave, stopping.size, started, waiting, lowest, peak, updated])
}

// The least count to which the extra limit alone could be raised for the update to finish, and the
// same for the missing limit. It goes past the number of copies, to show that nothing is lost
// there.
pub fn least_raises(chosen: Settings) -> (Int?, Int?) {
  (most, fewest) = bounds(chosen)
  limits = List.filled_by(min(chosen.copies + 3, 101), amount => Limit { amount })
  extra = limits.first_where(it => {
    chosen.copies + it.amount > most
      and play(Settings { ..chosen, extra: it }).outcome == "finishes"
  })

  missing = limits.first_where(it => {
    chosen.copies - it.amount < fewest
      and play(Settings { ..chosen, missing: it }).outcome == "finishes"
  })

  (extra.map(it => Int(it.amount)), missing.map(it => Int(it.amount)))
}

// Fills the empty machines with copies in one state, whatever the spread, and counts them.
pub fn most_held(chosen: Settings, state: State) -> Int {
  var cluster = Cluster { chosen: Settings { ..chosen, spread: :anywhere } }
  while cluster.place(state) {}
  cluster.copies.size
}
