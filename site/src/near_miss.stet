// Finds the machine that comes nearest to taking a copy that's refused.
import ./fleet { Refusal, refusal }
import ./host { Host }
import ./placement { sharing_allows, spread_allows }
import ./refusals { left_after_next, version_at }
import ./rollout { Frame }
import ./settings { Resource, Settings, max_cpu, max_memory }

// Whether a machine would accept the next copy if it had `more` of one resource free.
spec fn would_accept(
  chosen: Settings,
  frame: Frame,
  held: Host,
  resource: Resource,
  more: Int,
) -> Bool {
  left_after_next(frame, held, :memory) + (if resource == :memory { more } else { 0 }) >= 0
    and left_after_next(frame, held, :cpu) + (if resource == :cpu { more } else { 0 }) >= 0
    and sharing_allows(chosen, held)
    and spread_allows(chosen, frame.fleet.hosts, held.machine.zone, 1)
}

pub data NearMiss { at: Int, shortfall: Int }

// Of the machines that refuse the next copy for this resource alone, the one that's least short. A
// tie goes to the first drawn.
pub fn nearest(chosen: Settings, frame: Frame, resource: Resource) -> NearMiss? {
  spec hosts = frame.fleet.hosts

  // That machine would accept the copy with that much more, and not with less.
  claim if result is some(miss) {
    0 <= miss.at < hosts.size and miss.shortfall > 0 and every more: Int {
      would_accept(chosen, frame, hosts[miss.at], resource, more) == (more >= miss.shortfall)
    }
  }

  // Any less changes no machine's answer, and if none is named, no amount does.
  claim every held in hosts { gains_nothing(chosen, frame, held, resource, result) }

  leads = frame.fleet.leads()
  alone = Refusal {
    lacks_memory: resource == :memory,
    lacks_cpu: resource == :cpu,
    is_taken: false,
    is_ahead: false,
  }

  var best: NearMiss? = none
  for at, held in frame.fleet.hosts {
    if refusal(chosen, leads, held, version_at(frame)) != alone { continue }
    shortfall = held.shortfall(resource, version_at(frame))
    if best is some(miss) and miss.shortfall <= shortfall { continue }
    best = NearMiss { at, shortfall }
  }

  best
}

spec fn gains_nothing(
  chosen: Settings,
  frame: Frame,
  held: Host,
  resource: Resource,
  below: NearMiss?,
) -> Bool {
  more = if below is some(miss) { miss.shortfall - 1 } else { max(max_memory, max_cpu) }
  would_accept(chosen, frame, held, resource, more)
    == would_accept(chosen, frame, held, resource, 0)
}
