// Why the machines turn away the copy that's next at some moment.
import ./fleet { Refusal, refusal }
import ./host { Host, Version }
import ./placement { left_over, sharing_allows, spread_allows }
import ./rollout { Frame }
import ./settings { Resource, Settings }

// The version whose copies are being placed.
pub fn version_at(frame: Frame) -> Version {
  if frame.step == :before { :outgoing } else { :incoming }
}

// The rules that the next copy would break on a machine.
spec fn broken_rules(chosen: Settings, frame: Frame, held: Host) -> Refusal {
  Refusal {
    lacks_memory: left_after_next(frame, held, :memory) < 0,
    lacks_cpu: left_after_next(frame, held, :cpu) < 0,
    is_taken: not sharing_allows(chosen, held),
    is_ahead: not spread_allows(chosen, frame.fleet.hosts, held.machine.zone, 1),
  }
}

pub spec fn left_after_next(frame: Frame, held: Host, resource: Resource) -> Int {
  left_over(held, resource, if frame.step == :before { :outgoing } else { :incoming })
}

// Why each machine would turn the next copy away, in the order of the machines.
pub fn by_machine(chosen: Settings, frame: Frame) -> List<Refusal> {
  claim result.size == frame.fleet.hosts.size
  claim every at, held in frame.fleet.hosts { result[at] == broken_rules(chosen, frame, held) }

  leads = frame.fleet.leads()
  frame.fleet.hosts.map(it => refusal(chosen, leads, it, version_at(frame)))
}
