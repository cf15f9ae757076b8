// The acoustics. Levels come in as decibels and are turned into energy, which is all that's ever
// added up. Energy is a whole number, so a total doesn't depend on the order of its bookings, and
// canceling one takes away exactly what it added.

pub type Decibels = Decimal(1)

// A machine's level, as it's measured 10 m away.
pub type MachineLevel = Decibels where 40 <= it <= 140
pub type Screening = Decibels where 0 <= it <= 40
pub type Meters = Int where 10 <= it <= 20_000

// The most that a home may hear, averaged over 24 hours.
pub type DailyLimit = Decibels where 20 <= it <= 120

// The same, averaged over 60 minutes.
pub type HourlyLimit = Decibels where 20 <= it <= 120

// The way that sound travels from one face to one home.
pub data SoundPath { distance_m: Meters, screening_db: Screening = 0 }

// A minute at 0 dB is a billion of these.
pub type Energy = i128 where it >= 0

pub const minutes_per_day = 1440
pub const minutes_per_hour = 60

const reference_distance_m = 10

// The energy of one minute at each tenth of a decibel, up to 200 dB. Only the first 10 dB are
// rounded, so 10 dB more is always exactly ten times as much.
const minute_energies: List<Energy> = List.filled_by(2001, tenths => {
  leading = (F64(10).pow(F64(tenths % 100) / 100) * 1e9).round().to_int() else panic("it's small")
  var energy = Energy(leading)
  for _ in 0..tenths / 100 { energy *= 10 }
  energy
})

// What a home receives from each minute of a machine's work. Energy falls with the square of the
// distance, which is 6 dB for each doubling. Rounding down keeps a day that's exactly at a limit
// within it.
pub fn energy_per_minute(level: MachineLevel, path: SoundPath) -> Energy {
  screened = minute_energies[level.units - path.screening_db.units]
  screened * reference_distance_m * reference_distance_m / (path.distance_m * path.distance_m)
}

// The most energy that a day can have without being over this limit.
pub fn daily_budget(limit: DailyLimit) -> Energy { minute_energies[limit.units] * minutes_per_day }

// The same for 60 minutes.
pub fn hourly_budget(limit: HourlyLimit) -> Energy {
  minute_energies[limit.units] * minutes_per_hour
}

pub fn daily_level(energy: Energy) -> Decibels? { average_level(energy, minutes_per_day) }
pub fn hourly_level(energy: Energy) -> Decibels? { average_level(energy, minutes_per_hour) }

// It's none for silence. It's rounded up, so that it reads as over a limit exactly when the energy
// is.
fn average_level(energy: Energy, minutes: u16) -> Decibels? {
  if energy == 0 { return none }
  tenths = minute_energies.find_where(minute => energy <= minute * minutes)
    else panic("a day's bookings can't add up to 200 dB")
  Decibels.units(tenths)
}
