// The manager's figures, which describe the quarry and its surroundings.
import json { Json }
import ./sound { MachineLevel }

// The manager chooses these ids, such as "north-face".
pub type Name = Text
  where 1 <= it.size <= 40 and it.bytes.all(c => c is 'a'..='z' | '0'..='9' | '-'),
    "must be 1 to 40 lower-case letters, digits or hyphens"

pub type MachineKind = drill | breaker | crusher
pub data Machine is Json { kind: MachineKind, level_db: MachineLevel }

pub const max_machines = 200
