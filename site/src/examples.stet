// Settings to start from.
import ./settings { Limit, Machine, Settings }

pub const larger_version = Settings {
  machines: [
    Machine { zone: :a, gib: 16, reserved: 2048 },
    Machine { zone: :a, gib: 8, reserved: 1024 },
    Machine { zone: :b, gib: 12, reserved: 1536 },
    Machine { zone: :b, gib: 12, reserved: 1536 },
    Machine { zone: :c, gib: 16, reserved: 3072 },
    Machine { zone: :c, gib: 8, reserved: 1024 },
  ],
  copies: 12,
  old_memory: 3072,
  new_memory: 4096,
  extra: Limit { amount: 2 },
}
