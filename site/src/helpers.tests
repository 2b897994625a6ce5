import random

import ./diagnosis { Diagnosis }
import ./report
import ./rollout { Rollout }
import ./settings {
  CopiesToday, Limit, Machine, Settings, Spread, Zone, max_copies, max_cpu, max_machines,
  max_memory, usual_cores,
}

pub fn machine(zone: Zone, gib: Int, other_memory: Int = 0) -> Machine {
  Machine { zone, gib, other_memory, cores: usual_cores(gib) }
}

pub fn with_cores(plain: Machine, cores: Int, other_cpu: Int = 0) -> Machine {
  Machine { ..plain, cores, other_cpu }
}

pub fn holding(plain: Machine, copies_today: Int) -> Machine {
  Machine { ..plain, copies_today: CopiesToday(copies_today) }
}

// The order drawn. This doesn't call the page's own sort, since the tests of links judge that by
// it.
pub fn by_zone(listed: [Machine]) -> List<Machine> {
  Zone.all.flat_map(zone => listed.filter(it => it.zone == zone))
}

pub fn whole(amount: Int) -> Limit { Limit { amount } }
pub fn percent(amount: Int) -> Limit { Limit { amount, unit: :percent } }

// Copies of 1 GiB in both versions, with one extra allowed and none missing.
pub fn service(copies: Int, machines: List<Machine>) -> Settings {
  Settings { machines, copies, old_memory: 1024, new_memory: 1024 }
}

pub fn markdown_for(chosen: Settings) -> Text {
  played = Rollout(chosen)
  report.markdown(played, Diagnosis(played))
}

type Small = Int where 0 <= it <= 3
type Medium = Int where 1 <= it <= 8

data SampleMachine {
  zone: Zone,
  gib: Medium,
  other_memory: Small,
  cores: Medium,
  other_cpu: Small,
  today: Medium?,
}

fn SampleMachine.built(self, has_numbers: Bool) -> Machine {
  plain = with_cores(
    machine(@zone, @gib, other_memory: @other_memory * 256),
    @cores,
    other_cpu: @other_cpu * 250,
  )
  if has_numbers and @today is some(count) { holding(plain, count - 1) } else { plain }
}

// Small and tight settings for generated tests, of which many stall and many finish.
pub data Sample {
  first: SampleMachine,
  others: List<SampleMachine>,
  copies: Medium,
  memory: (Small, Small),
  cpu: (Small, Small)?,
  limits: (Small, Small),
  is_percent: Bool,
  spread: Spread,
  lead: Small,
  sharing: Small,
  is_unlucky: Bool,
  has_numbers: Bool,
}

// The machines with their zones in any order, as a link may list them.
pub fn Sample.listed_machines(self) -> List<Machine> {
  var machines = @others
  machines.truncate(6)
  machines.push(@first)
  machines.map(it => it.built(@has_numbers))
}

pub fn Sample.settings(self) -> Settings {
  cpu = @cpu else (0, 0)
  Settings {
    machines: by_zone(@listed_machines()),
    copies: @copies,
    old_memory: (@memory.0 + 1) * 512,
    new_memory: (@memory.1 + 1) * 768,
    old_cpu: cpu.0 * 500,
    new_cpu: cpu.1 * 750,
    spread: @spread,
    max_lead: max(@lead, 1),
    is_one_per_machine: @sharing == 3,
    extra: if @is_percent { percent(@limits.0 * 25) } else { whole(@limits.0) },
    missing: if @is_percent { percent(@limits.1 * 25) } else { whole(@limits.1) },
    is_unlucky: @is_unlucky,
  }
}

// Settings of any size that the page takes, often the largest. The copies' memory is chosen to
// nearly fill the machines, since an update with room to spare never stalls.
pub fn full_size(seed: u32) -> Settings {
  var rng = random.new(seed)
  (zones, largest) = (1 + rng.below(4), [2, 16, 64, 1024][rng.below(4)])
  machines = List.filled_by(often_the_most(edit rng, max_machines), _ => {
    gib = 1 + rng.below(largest)
    machine(Zone.all[rng.below(zones)], gib, other_memory: rng.below(gib * 512))
  })

  is_one_per_machine = rng.below(5) == 0
  copies = often_the_most(edit rng, if is_one_per_machine { machines.size } else { max_copies })
  share = machines.sum(it => it.gib * 1024 - it.other_memory) / copies
  Settings {
    machines: by_zone(machines),
    copies,
    old_memory: (share * (20 + rng.below(90)) / 100).clamp(1, max_memory),
    new_memory: (share * (30 + rng.below(80)) / 100).clamp(1, max_memory),
    spread: Spread.all[rng.below(3)],
    max_lead: [1, 2, 5, 100][rng.below(4)],
    is_one_per_machine,
    extra: any_limit(edit rng),
    missing: any_limit(edit rng),
    is_unlucky: rng.below(2) == 0,
  }
}

// The same, with CPU that nearly fills the cores. Now and then, only one version asks for any.
pub fn full_size_with_cpu(seed: u32) -> Settings {
  var rng = random.new(seed +% 1), chosen = full_size(seed)
  largest = [2, 8, 32, 256][rng.below(4)]
  chosen.machines = chosen.machines.map(it => {
    cores = 1 + rng.below(largest)
    with_cores(it, cores, other_cpu: rng.below(cores * 500))
  })

  share = chosen.machines.sum(it => it.cores * 1000 - it.other_cpu) / chosen.copies
  idle = rng.below(8)
  if idle != 0 {
    chosen.old_cpu = min(share * (20 + rng.below(70)) / 100, max_cpu)
  }

  if idle != 1 {
    chosen.new_cpu = min(share * (30 + rng.below(80)) / 100, max_cpu)
  }

  chosen
}

// The same, with numbers on some or all machines. They may add up to more or less than the copies.
pub fn full_size_with_numbers(seed: u32) -> Settings {
  var rng = random.new(seed +% 2), chosen = full_size_with_cpu(seed)
  most = min((chosen.copies.ceil_div(chosen.machines.size)) * (1 + rng.below(3)), max_copies)
  quarters = 1 + rng.below(4)
  chosen.machines = chosen.machines.map(it => {
    if rng.below(4) < quarters { holding(it, rng.below(most + 1)) } else { it }
  })

  chosen
}

fn often_the_most(edit rng: random.Rng, most: Int) -> Int { min(1 + rng.below(2 * most), most) }

fn any_limit(edit rng: random.Rng) -> Limit {
  amount = rng.below([2, 4, 30, 101][rng.below(4)])
  if rng.below(2) == 0 { whole(amount) } else { percent(amount) }
}
