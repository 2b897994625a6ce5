import ./fleet { Fleet }
import ./helpers { Sample, full_size_with_numbers, holding, machine, percent, service, whole }
import ./host { Host, Version }
import ./model
import ./rollout { Outcome }
import ./settings { Machine, Settings, Spread }

fn lines_of(chosen: Settings) -> List<Fact> {
  played = Rollout(chosen)
  blocking(played, Diagnosis(played))
}

fn refill(edit held: Host, version: Version, count: Int) {
  for _ in 0..count {
    if not held.fits(version) { panic("these fitted on a smaller machine") }
    held.add(version)
  }
}

// Whether the scheduler would put the waiting copy on a machine that had `more` free.
fn would_take(played: Rollout, at: Int, resource: Resource, more: Int) -> Bool {
  var hosts = played.last().fleet.hosts
  held = hosts[at]
  small = held.machine
  larger = match resource {
    :memory => Machine {
      ..small,
      gib: small.gib + 4,
      other_memory: small.other_memory + 4096 - more,
    }
    :cpu => Machine { ..small, cores: small.cores + 4, other_cpu: small.other_cpu + 4000 - more }
  }

  var grown = Host(larger, played.settings)
  refill(edit grown, :outgoing, held.old_serving)
  refill(edit grown, :incoming, held.new_serving)
  hosts[at] = grown.settled()

  version: Version = if played.outcome == :no_room { :outgoing } else { :incoming }
  Fleet { hosts }.find_room(played.settings, version) == at
}

// Tries more and more on each machine, in the order that they're drawn. A sample's amounts are all
// multiples of 256 MiB, or of a quarter of a core.
fn advice_by_trial(played: Rollout, resource: Resource) -> Text? {
  machines = played.settings.machines
  for steps in 1..16 {
    more = steps * (if resource == :memory { 256 } else { 250 })
    for at in 0..machines.size {
      if not would_take(played, at, resource, more) { continue }
      expect not would_take(played, at, resource, more - 1)
      return "{words.machine_name(machines, at)} would take it with {words.amount(resource, more)} more."
    }
  }

  none
}

test "the machine that's named would take the copy, and none would with less" (sample: Sample) {
  played = Rollout(sample.settings())
  lines = lines_of(played.settings)
  for (blocker, resource) in [(Blocker.memory, Resource.memory), (:cpu, :cpu)] {
    if line_on(blocker, lines) is some(line) {
      expect line.cut_text(". ").1 == advice_by_trial(played, resource)
    }
  }
}

test "a machine with just enough memory isn't counted among those that lack it" {
  chosen = Settings { ..service(3, [machine(:a, 3), machine(:b, 1)]), spread: :strict }
  expect lines_of(chosen)[0].text.contains("which isn't free on 1 machine of 2.")
}

test "there's a caution exactly when this order finishes and the other one doesn't" {
  var warned_orders = Set<Bool>()
  for first in 1..=8 {
    for second in 1..=8 {
      growing = Settings {
        ..service(4, [machine(:a, first), machine(:b, second)]),
        new_memory: 2048,
      }

      for is_unlucky in [false, true] {
        chosen = Settings { ..growing, is_unlucky }
        other = Settings { ..growing, is_unlucky: not is_unlucky }
        is_warned = cautions(Rollout(chosen)).any(it => it.contains("in another order"))
        expect is_warned
          == (model.play(chosen).outcome == "finishes" and model.play(other).outcome == "stalls")
        if is_warned { warned_orders.add(is_unlucky) }
      }
    }
  }

  // Either order can be the one that finishes.
  expect warned_orders.size == 2
}

fn line_on(blocker: Blocker, lines: [Fact]) -> Text? {
  lines.first_where(it => it.label == blocker.label).map(it => it.text)
}

fn expect_limit_line(line: Text?, is_reached: Bool, least: Int?) {
  advice = least.map(count => "Allowing {count} would let it finish.")
  if is_reached {
    expect (line else "").cut_text(". ").1
      == (advice else "Raising it alone wouldn't let it finish.")
  } else {
    expect line == advice
  }
}

fn expect_limits_as_modeled(chosen: Settings) {
  (lines, modeled) = (lines_of(chosen), model.play(chosen))
  (extra_line, missing_line) = (line_on(:extra, lines), line_on(:missing, lines))
  if modeled.outcome != "stalls" {
    expect extra_line is none and missing_line is none
    return
  }

  left = modeled.moments[modeled.moments.size - 1].copies
  (extra, missing) = model.least_raises(chosen)
  expect_limit_line(extra_line, left.size == model.bounds(chosen).0, extra)
  expect_limit_line(missing_line, left.any(it => it.state == :old_serving), missing)
}

test "the limits' lines say what raising each does in the plain model" (sample: Sample) {
  expect_limits_as_modeled(sample.settings())
}

// Generated settings seldom have a limit that would help without having been reached.
test "the limits' lines are as modeled where a small zone holds back a large one" {
  for copies in 3..=8 {
    for gib in [4, 6, 8] {
      for extra in [whole(0), whole(1), percent(25)] {
        for missing in [whole(0), whole(1), percent(50)] {
          chosen = Settings {
            ..service(copies, [machine(:a, 16), machine(:b, gib)]),
            old_memory: 512,
            new_memory: 3072,
            spread: :strict,
            extra,
            missing,
          }

          expect_limits_as_modeled(chosen)
          expect_limits_as_modeled(Settings { ..chosen, is_unlucky: true })
        }
      }
    }
  }
}

test "machines that take only so many hold that many, and not one more" (sample: Sample) {
  for spread in Spread.all {
    chosen = Settings { ..sample.settings(), spread }
    is_today = model.play(chosen).outcome == "no_room"
    held = model.most_held(chosen, if is_today { :old_serving } else { :new_serving })
    line = line_on(:copies, lines_of(chosen))
    expect (line is not none) == (held < chosen.copies)
    if line is some(text) {
      expect text.cut_text("take only ").1 == "{held} of the {chosen.copies}."
    }
  }
}

fn expect_caution_as_modeled(chosen: Settings) {
  start = model.play(chosen).moments[0].copies
  var expected = List<Text>()
  for at, it in chosen.machines {
    count = start.count(placed => placed.machine == at)
    if it.copies_today is some(given) and given != count and expected.is_empty() {
      name = words.machine_name(chosen.machines, at)
      expected.push("{name} starts with {words.copies(count)}, not the {given} given.")
    }
  }

  found = cautions(Rollout(chosen))
  expect found.filter(it => it.contains("starts with")) == expected
  expect found[..expected.size] == expected
}

test "the first caution names the model's first machine that's off its number" (
  sample: Sample,
  seed: u32,
) {
  expect_caution_as_modeled(sample.settings())
  expect_caution_as_modeled(full_size_with_numbers(seed))
}

test "a machine that's off its number comes before any other caution, whatever the outcome" {
  chosen = service(3, [holding(machine(:a, 2), 2), holding(machine(:a, 1), 2)])
  off = "A2 starts with 1 copy, not the 2 given."
  for (changed, outcome, count) in [
    (Settings { ..chosen, missing: whole(3) }, Outcome.finishes, 2),
    (Settings { ..chosen, extra: whole(0) }, Outcome.stalls, 2),
    (Settings { ..chosen, copies: 4 }, Outcome.no_room, 1),
  ] {
    found = cautions(Rollout(changed))
    expect Rollout(changed).outcome == outcome and found[0] == off and found.size == count
  }
}
