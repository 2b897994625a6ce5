// Settings to start from.
import ./settings { Limit, Machine, Settings, Zone, usual_cores }

pub const larger_version = Settings {
  machines: [
    Machine { zone: :a, gib: 16, other_memory: 2048, cores: 4 },
    Machine { zone: :a, gib: 8, other_memory: 1024, cores: 2 },
    Machine { zone: :b, gib: 12, other_memory: 1536, cores: 3 },
    Machine { zone: :b, gib: 12, other_memory: 1536, cores: 3 },
    Machine { zone: :c, gib: 16, other_memory: 3072, cores: 4 },
    Machine { zone: :c, gib: 8, other_memory: 1024, cores: 2 },
  ],
  copies: 12,
  old_memory: 3072,
  new_memory: 4096,
  extra: Limit { amount: 2 },
}

const short_of_cpu = Settings {
  name: "encoder",
  machines: [Zone.a, Zone.b, Zone.c].map(zone => Machine {
    zone,
    gib: 16,
    other_memory: 1024,
    cores: 4,
    other_cpu: 500,
  }),
  copies: 6,
  old_memory: 1024,
  new_memory: 1024,
  old_cpu: 1000,
  new_cpu: 1500,
}

// The same machines in each of three zones.
fn three_zones(each_has: Int, gib: Int, other_memory: Int) -> List<Machine> {
  [Zone.a, Zone.b, Zone.c].flat_map(zone => {
    List.filled(each_has, Machine { zone, gib, other_memory, cores: usual_cores(gib) })
  })
}

const quarter = Limit { amount: 25, unit: :percent }

const room_to_spare = Settings {
  name: "storefront",
  machines: three_zones(2, 8, 1024),
  copies: 12,
  old_memory: 1536,
  new_memory: 1536,
  extra: quarter,
  missing: quarter,
}

const one_per_machine = Settings {
  name: "gateway",
  machines: three_zones(2, 8, 1024),
  copies: 6,
  old_memory: 2048,
  new_memory: 2048,
  is_one_per_machine: true,
}

const small_zone = Settings {
  name: "search",
  machines: [
    Machine { zone: :a, gib: 16, other_memory: 2048, cores: 4 },
    Machine { zone: :b, gib: 16, other_memory: 2048, cores: 4 },
    Machine { zone: :c, gib: 6, other_memory: 1024, cores: 2 },
  ],
  copies: 8,
  old_memory: 2048,
  new_memory: 2048,
  spread: :strict,
}

const rounds_to_nothing = Settings {
  name: "billing",
  machines: three_zones(1, 8, 1024),
  copies: 3,
  old_memory: 2048,
  new_memory: 2048,
  extra: Limit { amount: 0 },
  missing: quarter,
}

const large_fleet = Settings {
  name: "feed",
  machines: three_zones(4, 16, 1536),
  copies: 60,
  old_memory: 2048,
  new_memory: 2560,
  extra: Limit { amount: 10, unit: :percent },
  missing: Limit { amount: 10, unit: :percent },
}

pub data Example { key title: Text, settings: Settings }

pub const all: List<Example> = [
  Example { title: "A new version that needs more memory", settings: larger_version },
  Example { title: "Memory to spare, but no CPU", settings: short_of_cpu },
  Example { title: "Room to spare", settings: room_to_spare },
  Example { title: "One copy on every machine", settings: one_per_machine },
  Example { title: "A small zone that holds back the rest", settings: small_zone },
  Example { title: "A percentage that rounds to nothing", settings: rounds_to_nothing },
  Example {
    title: "An update that needs luck",
    settings: Settings { ..larger_version, old_memory: 2560 },
  },
  Example { title: "Sixty copies on twelve machines", settings: large_fleet },
]
