// The manager's figures, which describe the quarry and its surroundings.
import json { Json }
import ./sound { DailyLimit, MachineLevel, SoundPath }

// The manager chooses these ids, such as "north-face".
pub type Name = Text
  where 1 <= it.size <= 40 and it.bytes.all(c => c is 'a'..='z' | '0'..='9' | '-'),
    "must be 1 to 40 lower-case letters, digits or hyphens"

pub type MachineKind = drill | breaker | crusher
pub data Machine is Json { kind: MachineKind, level_db: MachineLevel }

pub type Label = Text
  where not it.is_blank() and it.char_count() <= 200, "must be 1 to 200 characters"

pub data Face is Json { description: Label }

pub type Allowance = Int where 0 <= it <= 366

pub type Paths = Map<Text, SoundPath>  // by face

pub data Home is Json {
  address: Label,
  limit_db: DailyLimit,
  loud_days_per_year: Allowance,
  paths: Paths,
}

// These keep it quick to add up every upcoming day again when a figure changes.
pub const max_machines = 200
pub const max_faces = 50
pub const max_homes = 100
