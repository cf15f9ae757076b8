const beside = SoundPath { distance_m: 10 }

fn level_after(minutes: Size, level: MachineLevel, path: SoundPath = beside) -> Decibels? {
  daily_level(energy_per_minute(level, path) * minutes)
}

expect level_after(0, 60) is none
expect level_after(1440, 60) == 60.0

// Twice the energy is 3.01 dB more, and ten times is 10 dB more.
expect level_after(2 * 1440, 60) == 63.1
expect level_after(10 * 1440, 60) == 70.0
expect level_after(720, 60) == 57.0

expect level_after(1440, 90, SoundPath { distance_m: 20 }) == 84.0
expect level_after(1440, 90, SoundPath { distance_m: 1000, screening_db: 7.5 }) == 42.5

// Even the faintest sound counts.
expect level_after(1, 40, SoundPath { distance_m: 20_000, screening_db: 40 }) == 0.0

test "a day that's exactly at a limit is within it, though the division isn't exact" {
  per_minute = energy_per_minute(80, SoundPath { distance_m: 300 })
  expect per_minute * 1296 <= daily_budget(50) < per_minute * 1297
}

test "a level reads as over a limit exactly when the day or the hour is" {
  for tenths in 200..=1200 {
    limit = DailyLimit.of(Decibels.units(tenths)) else panic("it's in range")
    expect daily_level(daily_budget(limit)) == limit
    expect daily_level(daily_budget(limit) + 1) == limit + 0.1
    expect hourly_level(hourly_budget(limit)) == limit
    expect hourly_level(hourly_budget(limit) + 1) == limit + 0.1
  }
}

type Minutes = Int where 1 <= it <= 1440
data Source { level: MachineLevel, path: SoundPath, minutes: Minutes }

test "a total agrees with the textbook formula" (first: Source, others: List<Source>) {
  var energy: Energy = 0, mean_square = 0.0
  for Source { level, path, minutes } in others + [first] {
    energy += energy_per_minute(level, path) * minutes
    heard = F64(level) - 20 * (F64(path.distance_m) / 10).log10() - F64(path.screening_db)
    mean_square += F64(10).pow(heard / 10) * F64(minutes) / 1440
  }

  exact = max(10 * mean_square.log10(), 0)
  shown = daily_level(energy) else panic("it isn't silent")
  expect -1e-6 < F64(shown) - exact < 0.1 + 1e-6
}
