// How the page writes amounts, names and the moments of an update.
import ./fleet { Fleet, Refusal }
import ./host { Host, Version }
import ./rollout { Frame, Outcome }
import ./settings { Machine, Resource, Settings, cpu_per_core, mib_per_gib }

// This never rounds, so a machine that's 1 MiB short isn't said to be 0 GiB short.
pub fn memory(mib: Int) -> Text {
  is_round = mib >= mib_per_gib and mib % (mib_per_gib / 4) == 0
  if is_round { "{F64(mib) / F64(mib_per_gib)} GiB" } else { "{mib} MiB" }
}

expect [memory(0), memory(512), memory(1025)] == ["0 MiB", "512 MiB", "1025 MiB"]
expect [memory(1024), memory(1280), memory(2560)] == ["1 GiB", "1.25 GiB", "2.5 GiB"]

// This rounds down, so that it never promises more than there is.
pub fn free_memory(mib: Int) -> Text {
  if mib < mib_per_gib { return memory(mib) }
  "{F64(mib * 100 / mib_per_gib) / 100.0} GiB"
}

expect [0, 1023, 1024, 1034].map(free_memory) == ["0 MiB", "1023 MiB", "1 GiB", "1 GiB"]
expect [1035, 1127, 2047].map(free_memory) == ["1.01 GiB", "1.1 GiB", "1.99 GiB"]

pub fn cpu(thousandths: Int) -> Text {
  if thousandths == cpu_per_core { return "1 core" }
  "{F64(thousandths) / F64(cpu_per_core)} cores"
}

expect [0, 1, 250, 1000].map(cpu) == ["0 cores", "0.001 cores", "0.25 cores", "1 core"]
expect [1001, 10_000, 255_999].map(cpu) == ["1.001 cores", "10 cores", "255.999 cores"]

pub fn amount(resource: Resource, number: Int) -> Text {
  match resource {
    :memory => memory(number)
    :cpu => cpu(number)
  }
}

// What one copy asks for.
pub fn needs(chosen: Settings, version: Version) -> Text {
  (mib, thousandths) = match version {
    :outgoing => (chosen.old_memory, chosen.old_cpu)
    :incoming => (chosen.new_memory, chosen.new_cpu)
  }

  if chosen.counts_cpu() { "{memory(mib)}, {cpu(thousandths)}" } else { memory(mib) }
}

pub fn copies(count: Int) -> Text { count.with_noun("copy", "copies") }
pub fn old_copies(count: Int) -> Text { count.with_noun("old copy", "old copies") }
pub fn new_copies(count: Int) -> Text { count.with_noun("new copy", "new copies") }
pub fn cores(count: Int) -> Text { count.with_noun("core", "cores") }
pub fn machines(count: Int) -> Text { count.with_noun("machine", "machines") }

// Machines are numbered within their zone, as in "B2".
pub fn machine_name(all: [Machine], at: Int) -> Text {
  zone = all[at].zone
  "{zone.letter}{all[..at].count(it => it.zone == zone) + 1}"
}

pub fn reasons(refused: Refusal, held: Host, version: Version) -> List<Text> {
  var found = List<Text>()
  if refused.lacks_memory {
    found.push("{memory(held.shortfall(:memory, version))} short")
  }

  if refused.lacks_cpu { found.push("{cpu(held.shortfall(:cpu, version))} short") }
  if refused.is_taken { found.push("has a copy") }
  if refused.is_ahead { found.push("zone ahead") }
  found
}

pub fn moment_title(frame: Frame) -> Text {
  if frame.step == :before { "Before the update" } else { "Wave {frame.wave}" }
}

pub fn caption(frame: Frame, outcome: Outcome) -> Text {
  state = frame.fleet
  unplaced = if frame.waiting > 0 { ", and no place for {frame.waiting} more" } else { "" }
  match frame.step {
    :before => "{old_copies(state.old_serving())} serving{unplaced}."
    :stop => "{old_copies(state.stopping())} stopping."
    :start => "{new_copies(state.starting())} starting{unplaced}."
    :ready => "{new_copies(state.new_serving())} ready so far{unplaced}."
    :end if outcome == :finishes => "Finished, with {new_copies(state.new_serving())} serving."
    :end if frame.waiting > 0 => "Stalled, with no place for {new_copies(frame.waiting)}."
    :end => "Stalled, since no copy may start or stop."
  }
}

// The percentage rounds down, so that it never promises more than there is.
pub fn capacity(serving: Int, wanted: Int) -> Text {
  "{serving} of {wanted} ({serving * 100 / wanted}%)"
}

pub fn listed(items: [Text]) -> Text {
  if items.size < 2 { return items.join("") }
  "{items[..items.size - 1].join(", ")} and {items[items.size - 1]}"
}

pub fn zone_counts(state: Fleet) -> Text {
  listed(state.zones().map(zone => "{state.copies_in(zone)} in {zone.letter}"))
}
