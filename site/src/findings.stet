// Puts an update's outcome into sentences.
import ./blockers { Blocker }
import ./diagnosis { Diagnosis }
import ./near_miss
import ./placement { copies_on }
import ./refusals
import ./rollout { Rollout }
import ./room { room_for }
import ./settings { LimitKind, Resource }
import ./words

pub fn headline(played: Rollout) -> Text {
  end = played.last()
  match played.outcome {
    :finishes => "The update finishes in {end.wave.with_noun("wave", "waves")}"
    :stalls => "The update stalls in wave {end.wave}"
    :no_room => "The service doesn't fit, even before the update"
  }
}

pub data Fact { key label: Text, text: Text }

pub fn figures(played: Rollout) -> List<Fact> {
  (wanted, lowest) = (played.settings.copies, played.lowest())
  [
    Fact { label: "Lowest capacity", text: words.capacity(lowest, wanted) },
    Fact { label: "Most at once", text: words.copies(played.peak()) },
    Fact { label: "Updated", text: "{played.last().fleet.new_serving()} of {wanted}" },
  ]
}

pub fn blocking(played: Rollout, diagnosis: Diagnosis) -> List<Fact> {
  diagnosis.blocked_by.map(it => Fact { label: it.label, text: explain(played, diagnosis, it) })
}

fn explain(played: Rollout, diagnosis: Diagnosis, blocker: Blocker) -> Text {
  (chosen, state) = (played.settings, played.last().fleet)
  match blocker {
    :memory => explain_lack(played, :memory)
    :cpu => explain_lack(played, :cpu)
    :sharing => "There's already a copy on {words.machines(state.hosts.count(it => it.copies() > 0))} of {state.hosts.size}."
    :spread => "A zone that leads the emptiest by {chosen.max_lead} or more takes no copy. There are {words.zone_counts(state)}."
    :extra => explain_limit(played, diagnosis, :extra)
    :missing => explain_limit(played, diagnosis, :missing)
    :copies if played.outcome == :no_room =>
      "These machines take only {room_for(chosen, :outgoing)} of the {chosen.copies}."
    :copies => "Even with every old copy gone, these machines take only {room_for(chosen, :incoming)} of the {chosen.copies}."
  }
}

fn explain_limit(played: Rollout, diagnosis: Diagnosis, kind: LimitKind) -> Text {
  advice = match diagnosis.least_raise(kind) {
    some(count) => "Allowing {count} would let it finish."
    none => "Raising it alone wouldn't let it finish."
  }

  if not blockers.stalls_at(played, kind) { return advice }
  problem = match kind {
    :extra => "None are allowed, so a new copy can't start until an old one stops."
    :missing => "{words.copies(played.settings.floor())} must keep serving, so no old copy can stop to make room."
  }

  "{problem} {advice}"
}

fn explain_lack(played: Rollout, resource: Resource) -> Text {
  (chosen, hosts) = (played.settings, played.last().fleet.hosts)
  version = refusals.version_at(played.last())
  needed = words.amount(resource, hosts[0].need(resource, version))
  short = hosts.count(it => it.shortfall(resource, version) > 0)
  subject = if version == :outgoing { "An old copy" } else { "A new copy" }
  place = if short == hosts.size {
    "any machine"
  } else {
    "{words.machines(short)} of {hosts.size}"
  }

  problem = "{subject} needs {needed}, which isn't free on {place}."
  miss = near_miss.nearest(chosen, played.last(), resource) else return problem
  name = words.machine_name(chosen.machines, miss.at)
  "{problem} {name} would take it with {words.amount(resource, miss.shortfall)} more."
}

pub const no_fix = "No single change was found that's enough. Ease two of these settings together."

data Mismatch { at: Int, copies: Int, given: Int }

// The first machine that starts with other than its number.
fn first_mismatch(played: Rollout) -> Mismatch? {
  spec hosts = played.frames[0].fleet.hosts

  claim if result is some(it) {
    0 <= it.at < hosts.size
      and hosts[it.at].machine.copies_today == it.given
      and copies_on(hosts[it.at]) == it.copies
      and it.copies != it.given
  }

  // Every machine before that one starts with its number, and if there's none, they all do.
  claim every at, held in hosts {
    if held.machine.copies_today is some(given) and given != copies_on(held) {
      result is some(it) and it.at <= at
    }
  }

  for at, it in played.frames[0].fleet.hosts {
    given = it.machine.copies_today else continue
    if it.copies() != given { return Mismatch { at, copies: it.copies(), given } }
  }

  none
}

// What's worth knowing beyond the outcome.
pub fn cautions(played: Rollout) -> List<Text> {
  (chosen, state) = (played.settings, played.last().fleet)
  var found = List<Text>()
  if first_mismatch(played) is some(it) {
    name = words.machine_name(chosen.machines, it.at)
    found.push("{name} starts with {words.copies(it.copies)}, not the {it.given} given.")
  }

  if played.outcome == :no_room { return found }

  if played.has_outage() {
    found.push("This causes an outage: at its lowest, no copy is serving.")
  }

  if chosen.ceiling() == chosen.floor() {
    found.push(
      if chosen.extra.amount == 0 and chosen.missing.amount == 0 {
        "Kubernetes refuses a Deployment whose two limits are both zero."
      } else {
        "The missing limit rounds down to zero. Kubernetes would let one copy go missing anyway."
      }
    )
  }

  if played.outcome != :finishes { return found }

  leads = state.leads()
  allowed_lead = if chosen.spread == :strict { chosen.max_lead } else { 1 }
  if chosen.spread != :anywhere and state.zones().any(zone => leads.of_zone(zone) > allowed_lead) {
    found.push("The zones end up uneven, with {words.zone_counts(state)}.")
  }

  if played.needs_luck() {
    found.push(
      "It stalls if the old copies stop in another order. Switch “Unlucky order” to see how."
    )
  }

  found
}
