// The acoustics.

pub type Decibels = Decimal(1)

// A machine's level, as it's measured 10 m away.
pub type MachineLevel = Decibels where 40 <= it <= 140
