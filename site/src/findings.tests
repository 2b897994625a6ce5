import ./fleet { Fleet }
import ./helpers { Sample, machine, service }
import ./host { Host, Version }
import ./model
import ./settings { Settings }

fn refill(edit held: Host, version: Version, count: Int) {
  for _ in 0..count {
    if held.free() < held.memory_of(version) { panic("these fitted on a smaller machine") }
    held.add(version)
  }
}

// Whether the scheduler would put the waiting copy on a machine that had `more` MiB free.
fn would_take(played: Rollout, at: Int, more: Int) -> Bool {
  var hosts = played.last().fleet.hosts
  held = hosts[at]
  larger =
    machine(held.machine.zone, held.machine.gib + 4, reserved: held.machine.reserved + 4096 - more)
  var grown = Host(larger, held.old_memory, held.new_memory)
  refill(edit grown, :outgoing, held.old_serving)
  refill(edit grown, :incoming, held.new_serving)
  hosts[at] = grown.settled()

  version: Version = if played.outcome == :no_room { :outgoing } else { :incoming }
  Fleet { hosts }.find_room(played.settings, version) == at
}

// Tries more and more memory on each machine, in the order that they're drawn. A sample's amounts
// are all multiples of 256 MiB.
fn advice_by_trial(played: Rollout) -> Text? {
  machines = played.settings.machines
  for more in 256..4096 by 256 {
    for zone in Zone.all {
      for at, it in machines {
        if it.zone != zone or not would_take(played, at, more) { continue }
        expect not would_take(played, at, more - 1)
        return "{words.machine_name(machines, at)} would take it with {words.memory(more)} more."
      }
    }
  }

  none
}

test "the machine that's named would take the copy, and none would with less" (sample: Sample) {
  played = Rollout(sample.settings())
  for fact in blocking(played).filter(it => it.label == Blocker.memory.label) {
    expect fact.text.cut_text(". ").1 == advice_by_trial(played)
  }
}

test "a machine with just enough memory isn't counted among those that lack it" {
  chosen = Settings { ..service(3, [machine(:a, 3), machine(:b, 1)]), spread: :strict }
  expect blocking(Rollout(chosen))[0].text.contains("which isn't free on 1 machine of 2.")
}

test "there's a caution exactly when this order finishes and the other one doesn't" {
  var warned_orders = Set<Bool>()
  for first in 1..=8 {
    for second in 1..=8 {
      growing = Settings {
        ..service(4, [machine(:a, first), machine(:b, second)]),
        new_memory: 2048,
      }

      for is_unlucky in [false, true] {
        chosen = Settings { ..growing, is_unlucky }
        other = Settings { ..growing, is_unlucky: not is_unlucky }
        is_warned = cautions(Rollout(chosen)).any(it => it.contains("in another order"))
        expect is_warned
          == (model.play(chosen).outcome == "finishes" and model.play(other).outcome == "stalls")
        if is_warned { warned_orders.add(is_unlucky) }
      }
    }
  }

  // Either order can be the one that finishes.
  expect warned_orders.size == 2
}
