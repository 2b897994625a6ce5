// Plays an update through. Each wave stops as many old copies as the missing limit allows, starts
// as many new ones as the extra limit and the machines allow, and waits until those are ready.
import ./fleet { Fleet }
import ./settings { Settings }
import ./update_rules {
  ends_in, is_beginning, is_next_step, is_stuck, keeps_limits, keeps_numbers, keeps_spread,
  stays_put,
}

pub type Step = before | stop | start | ready | end

// With `no_room`, today's copies don't all fit, so there's no update to play.
pub type Outcome = finishes | stalls | no_room

// One moment of an update. The copies that are `waiting` are allowed, but have nowhere to go.
pub data Frame { wave: Int, step: Step, fleet: Fleet, waiting: Int = 0 }

spec fn keeps_rules(chosen: Settings, frame: Frame) -> Bool {
  frame.fleet.is_built_from(chosen) and keeps_limits(chosen, frame) and keeps_spread(chosen, frame)
}

spec fn follows(chosen: Settings, before: Frame, now: Frame) -> Bool {
  stays_put(before.fleet, now.fleet) and is_next_step(chosen, before, now)
}

spec fn is_history(chosen: Settings, frames: [Frame]) -> Bool {
  frames.size > 0
    and is_beginning(chosen, frames[0])
    and (every frame in frames { keeps_rules(chosen, frame) })
    and (every at in 1..frames.size { follows(chosen, frames[at - 1], frames[at]) })
}

// What holds between one wave and the next.
spec fn is_at_rest(chosen: Settings, state: Fleet, frames: [Frame]) -> Bool {
  state.is_built_from(chosen)
    and state.stopping() == 0
    and state.starting() == 0
    and chosen.floor() <= state.serving() <= chosen.ceiling()
    and state.new_serving() <= chosen.copies
    and is_history(chosen, frames)
    and frames[frames.size - 1].fleet == state
}

// Whether this is the wave that comes after the `last` moment.
spec fn is_due(wave: Int, last: Frame) -> Bool {
  last.step is :before | :ready and last.wave == wave - 1
}

pub type Rollout {
  pub readonly settings: Settings,
  pub readonly frames: List<Frame>,
  pub readonly outcome: Outcome,
}
  claim @frames.size > 0 and ends_in(@settings, @frames[@frames.size - 1].fleet, @outcome)
  claim is_beginning(@settings, @frames[0]) and keeps_numbers(@settings, @frames[0])
  claim @frames[@frames.size - 1].step == (if @outcome == :no_room { :before } else { :end })
  claim every frame in @frames { frame.fleet.is_built_from(@settings) }
  claim @outcome == :no_room or every frame in @frames { keeps_limits(@settings, frame) }
  claim every frame in @frames { keeps_spread(@settings, frame) }
  claim every at in 1..@frames.size { stays_put(@frames[at - 1].fleet, @frames[at].fleet) }
  claim every at in 1..@frames.size { is_next_step(@settings, @frames[at - 1], @frames[at]) }
  claim @frames[@frames.size - 1].wave <= @settings.copies + 1

pub fn Rollout.new(chosen: Settings) -> Rollout {
  claim result.settings == chosen
  claim terminates
  claim never panics

  first = beginning(chosen)
  var state = copy first.fleet, frames: List<Frame> = [first]
  if first.waiting > 0 {
    return Rollout { settings: chosen, frames, outcome: :no_room }
  }

  var wave = 1
  while play_wave(chosen, wave, edit state, edit frames) {
    // Each wave begins within the limits, and only leads to another if it started a new copy.
    invariant is_at_rest(chosen, state, frames) and is_due(wave, frames[frames.size - 1])
    invariant wave <= state.new_serving() + 1 and frames[0] == first

    decreases chosen.copies - state.new_serving()

    wave += 1
  }

  outcome = if is_replaced(chosen, state) { Outcome.finishes } else { Outcome.stalls }
  Rollout { settings: chosen, frames, outcome }
}

// Today's copies go where the numbers say, and the scheduler places the rest.
fn beginning(chosen: Settings) -> Frame {
  claim is_beginning(chosen, result) and keeps_numbers(chosen, result)
  claim result.fleet.is_built_from(chosen) and keeps_spread(chosen, result)
  claim result.waiting >= 0 and (result.waiting == 0 or result.fleet.has_no_room(chosen, :outgoing))

  var state = Fleet.as_given(chosen)
  rest = chosen.copies - state.old_serving()
  waiting = rest - state.place(chosen, :outgoing, rest)
  Frame { wave: 0, step: :before, fleet: state, waiting }
}

fn is_replaced(chosen: Settings, state: Fleet) -> Bool {
  state.old_serving() == 0 and state.new_serving() == chosen.copies
}

// Adds one wave's frames, and returns whether there's another wave to come.
fn play_wave(chosen: Settings, wave: Int, edit state: Fleet, edit frames: List<Frame>) -> Bool {
  proved require is_at_rest(chosen, state, frames)
  proved require is_due(wave, frames[frames.size - 1])
  claim is_at_rest(chosen, state, frames) and frames[0] == old frames[0]
  claim frames[frames.size - 1].step == (if result { :ready } else { :end })
  claim frames[frames.size - 1].wave == wave
  claim if result { state.new_serving() > old state.new_serving() }
  claim result or is_replaced(chosen, state) or is_stuck(chosen, state)

  spare = min(state.old_serving(), state.serving() - chosen.floor())
  if spare > 0 {
    state.stop_old(chosen, spare)
    record(chosen, edit frames, Frame { wave, step: :stop, fleet: state })
    state = state.settled()
  }

  allowed = min(chosen.copies - state.new_serving(), chosen.ceiling() - state.copies())
  started = state.place(chosen, :incoming, allowed)
  waiting = allowed - started
  if started > 0 {
    record(chosen, edit frames, Frame { wave, step: :start, fleet: state, waiting })
    state = state.settled()
  }

  goes_on = started > 0 and not is_replaced(chosen, state)
  last = Frame { wave, step: if goes_on { :ready } else { :end }, fleet: state, waiting }

  // These two steps keep the search short.
  prove stays_put(frames[frames.size - 1].fleet, state)
  prove is_next_step(chosen, frames[frames.size - 1], last)
  record(chosen, edit frames, last)

  goes_on
}

// Every moment after the first is added here, and has to be shown to keep the rules.
fn record(chosen: Settings, edit frames: List<Frame>, take next: Frame) {
  proved require is_history(chosen, frames) and keeps_rules(chosen, next)
  proved require follows(chosen, frames[frames.size - 1], next)
  claim is_history(chosen, frames) and frames == old frames + [old next]

  frames.push(next)
}

pub fn Rollout.last(self) -> read Frame { @frames[@frames.size - 1] }

// The lowest capacity that's reached, in copies.
pub fn Rollout.lowest(self) -> Int {
  claim every frame in @frames { result <= frame.fleet.serving() }
  claim any frame in @frames { result == frame.fleet.serving() }

  // However it's rounded, the service never loses more than the engineer typed.
  claim @outcome == :no_room or match @settings.missing.unit {
    :copies => result >= @settings.copies - @settings.missing.amount
    :percent => result * 100 >= @settings.copies * (100 - @settings.missing.amount)
  }

  fewest_serving(@frames)
}

pub fn Rollout.has_outage(self) -> Bool {
  claim result == any frame in @frames { frame.fleet.serving() == 0 }

  @lowest() == 0
}

pub fn Rollout.peak(self) -> Int { most_copies(@frames) }

pub fn fewest_serving(frames: [Frame]) -> Int {
  frames.map(frame => frame.fleet.serving()).min() else panic("there's always a frame")
}

pub fn most_copies(frames: [Frame]) -> Int {
  claim every frame in frames { result >= frame.fleet.copies() }
  claim any frame in frames { result == frame.fleet.copies() }

  frames.map(frame => frame.fleet.copies()).max() else panic("there's always a frame")
}

// The frame that's most worth seeing. That's where the update stops short, or else the first time
// that new copies start while capacity is at its lowest.
pub fn Rollout.key_moment(self) -> Int {
  if @outcome != :finishes { return @frames.size - 1 }
  lowest = @lowest()
  @frames.find_where(it => it.step == :start and it.fleet.serving() == lowest) else 0
}

// Whether this finishes, but wouldn't if the old copies stopped in the other of the two orders.
pub fn Rollout.needs_luck(self) -> Bool {
  other_order = Settings { ..@settings, is_unlucky: not @settings.is_unlucky }
  @outcome == :finishes and Rollout(other_order).outcome != :finishes
}
