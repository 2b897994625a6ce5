// Everything that an engineer chooses. Memory is counted in MiB and CPU in thousandths of a core,
// so that all sums are exact.

pub const mib_per_gib = 1024
pub const cpu_per_core = 1000

// These two limits keep the drawing readable.
pub const max_copies = 100
pub const max_machines = 24

pub const max_machine_gib = 1024
pub const max_memory = max_machine_gib * mib_per_gib
pub const max_cores = 256
pub const max_cpu = max_cores * cpu_per_core

pub type Copies = Int where 1 <= it <= max_copies
pub type CopiesToday = Int where 0 <= it <= max_copies
pub type CopyMemory = Int where 1 <= it <= max_memory
pub type Memory = Int where 0 <= it <= max_memory
pub type MachineGib = Int where 1 <= it <= max_machine_gib
pub type Cpu = Int where 0 <= it <= max_cpu
pub type Cores = Int where 1 <= it <= max_cores
pub type Amount = Int where 0 <= it <= 100

// A name is one that Kubernetes accepts, which also makes it safe in a link or a file's name.
pub type Name = Text where is_name(it)

fn is_name(text: Str) -> Bool {
  1 <= text.size <= 63
    and not text.starts_with("-")
    and not text.ends_with("-")
    and text.bytes.all(it => it is 'a'..='z' | '0'..='9' | '-')
}

pub table Zone | letter: Str {
  a            | "A"
  b            | "B"
  c            | "C"
  d            | "D"
}

// `other_memory` and `other_cpu` are what its other work takes: the system and other services.
// `copies_today` is how many old copies it's said to have. With none, that's left to the scheduler.
pub data Machine {
  zone: Zone,
  gib: MachineGib,
  other_memory: Memory = 0,
  cores: Cores,
  other_cpu: Cpu = 0,
  copies_today: CopiesToday? = none,
} where other_memory <= gib * mib_per_gib and other_cpu <= cores * cpu_per_core

// The cores of a machine of which only the memory is known.
pub fn usual_cores(gib: MachineGib) -> Cores { gib.ceil_div(4) }

// Another machine like this one, which nobody has said holds any of today's copies.
pub fn Machine.twin_in(self, zone: Zone) -> Machine { Machine { ..self, zone, copies_today: none } }

// Machines are always listed in the order drawn, which is zone by zone. So wherever a rule says
// "the first drawn", that's the first by position.
pub type Machines = List<Machine> where 1 <= it.size <= max_machines and is_in_drawn_order(it)

fn is_in_drawn_order(all: [Machine]) -> Bool {
  for at in 1..all.size {
    if Int(all[at - 1].zone) > Int(all[at].zone) { return false }
  }

  true
}

pub type Resource = memory | cpu

pub fn Machine.capacity(self, resource: Resource) -> Int {
  match resource {
    :memory => @gib * mib_per_gib
    :cpu => @cores * cpu_per_core
  }
}

pub fn Machine.other_work(self, resource: Resource) -> Int {
  match resource {
    :memory => @other_memory
    :cpu => @other_cpu
  }
}

pub table Spread | label: Str {
  anywhere       | "Anywhere"
  prefer         | "Prefer even"
  strict         | "Require even"
}

pub type Unit = copies | percent
pub type LimitKind = extra | missing
pub data Limit { amount: Amount, unit: Unit = :copies }

pub data Settings {
  name: Name = "checkout",
  machines: Machines,
  copies: Copies,
  old_memory: CopyMemory,
  new_memory: CopyMemory,
  old_cpu: Cpu = 0,
  new_cpu: Cpu = 0,
  spread: Spread = :prefer,
  // Under a strict spread, this is how many copies a zone may be ahead of the emptiest one.
  max_lead: Copies = 1,
  is_one_per_machine: Bool = false,
  extra: Limit = Limit { amount: 1 },
  missing: Limit = Limit { amount: 0 },
  // Nobody gets to choose which old copy stops next, so it's worth seeing a bad order too.
  is_unlucky: Bool = false,
}

pub fn Settings.counts_cpu(self) -> Bool { @old_cpu > 0 or @new_cpu > 0 }

// A percentage of extra copies rounds up, as it does in Kubernetes.
pub fn Settings.extra_copies(self) -> Int {
  claim if @extra.unit == :copies { result == @extra.amount }
  claim if @extra.unit == :percent { (result - 1) * 100 < @copies * @extra.amount <= result * 100 }

  match @extra.unit {
    :copies => @extra.amount
    :percent => (@copies * @extra.amount).ceil_div(100)
  }
}

// A percentage of missing copies rounds down, so that no more go missing than were allowed.
pub fn Settings.missing_copies(self) -> Int {
  claim if @missing.unit == :copies { result == min(@missing.amount, @copies) }
  claim if @missing.unit == :percent {
    result * 100 <= @copies * @missing.amount < (result + 1) * 100
  }

  match @missing.unit {
    :copies => min(@missing.amount, @copies)
    :percent => @copies * @missing.amount / 100
  }
}

// The whole copies that either limit comes to.
pub fn Settings.allowed(self, kind: LimitKind) -> Int {
  claim result == (if kind == :extra { @extra_copies() } else { @missing_copies() })

  match kind {
    :extra => @extra_copies()
    :missing => @missing_copies()
  }
}

// The most copies that may be on the machines at once.
pub fn Settings.ceiling(self) -> Int { @copies + @extra_copies() }

// The fewest copies that must be serving.
pub fn Settings.floor(self) -> Int { @copies - @missing_copies() }

// Changes the unit and keeps the meaning, so that 2 copies don't turn into 2%.
pub fn Settings.count_extra_in(edit self, unit: Unit) {
  whole = @extra_copies()
  amount = if unit == :copies { whole } else { min(whole * 100 / @copies, 100) }
  @extra = Limit { amount, unit }
}

pub fn Settings.count_missing_in(edit self, unit: Unit) {
  whole = @missing_copies()
  amount = if unit == :copies { whole } else { (whole * 100).ceil_div(@copies) }
  @missing = Limit { amount, unit }
}
