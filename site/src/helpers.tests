import ./settings { Limit, Machine, Settings, Zone }

pub fn machine(zone: Zone, gib: Int, reserved: Int = 0) -> Machine {
  Machine { zone, gib, reserved }
}

pub fn whole(amount: Int) -> Limit { Limit { amount } }
pub fn percent(amount: Int) -> Limit { Limit { amount, unit: :percent } }

// Copies of 1 GiB in both versions, with one extra allowed and none missing.
pub fn service(copies: Int, machines: List<Machine>) -> Settings {
  Settings { machines, copies, old_memory: 1024, new_memory: 1024 }
}
