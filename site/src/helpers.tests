import ./settings { Limit, Machine, Settings, Spread, Zone }

pub fn machine(zone: Zone, gib: Int, reserved: Int = 0) -> Machine {
  Machine { zone, gib, reserved }
}

pub fn whole(amount: Int) -> Limit { Limit { amount } }
pub fn percent(amount: Int) -> Limit { Limit { amount, unit: :percent } }

// Copies of 1 GiB in both versions, with one extra allowed and none missing.
pub fn service(copies: Int, machines: List<Machine>) -> Settings {
  Settings { machines, copies, old_memory: 1024, new_memory: 1024 }
}

type Small = Int where 0 <= it <= 3
type Medium = Int where 1 <= it <= 8

// Small and tight settings for generated tests, of which many stall and many finish.
pub data Sample {
  first: (Zone, Medium, Small),
  others: List<(Zone, Medium, Small)>,
  copies: Medium,
  memory: (Small, Small),
  limits: (Small, Small),
  is_percent: Bool,
  spread: Spread,
  lead: Small,
  sharing: Small,
  is_unlucky: Bool,
}

pub fn Sample.settings(self) -> Settings {
  var machines = @others
  machines.truncate(6)
  machines.push(@first)
  Settings {
    machines: machines.map(((zone, gib, taken)) => machine(zone, gib, reserved: taken * 256)),
    copies: @copies,
    old_memory: (@memory.0 + 1) * 512,
    new_memory: (@memory.1 + 1) * 768,
    spread: @spread,
    max_lead: max(@lead, 1),
    is_one_per_machine: @sharing == 3,
    extra: if @is_percent { percent(@limits.0 * 25) } else { whole(@limits.0) },
    missing: if @is_percent { percent(@limits.1 * 25) } else { whole(@limits.1) },
    is_unlucky: @is_unlucky,
  }
}
