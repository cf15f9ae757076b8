// The manager's figures, which describe the quarry and its surroundings.
import error
import json { Json }
import time { Date }
import ./hours { ClockTime, Hours }
import ./sound { DailyLimit, HourlyLimit, MachineLevel, SoundPath, minutes_per_hour }

// The manager chooses these ids, such as "north-face".
pub type Name = Text
  where 1 <= it.size <= 40 and it.bytes.all(c => c is 'a'..='z' | '0'..='9' | '-'),
    "must be 1 to 40 lower-case letters, digits or hyphens"

pub type MachineKind = drill | breaker | crusher
pub data Machine is Json { kind: MachineKind, level_db: MachineLevel }

pub type Label = Text
  where not it.is_blank() and it.char_count() <= 200, "must be 1 to 200 characters"

pub data Face is Json { description: Label }

pub type Allowance = Int where 0 <= it <= 366

pub type Paths = Map<Text, SoundPath>  // by face

pub type Weekday = mon | tue | wed | thu | fri | sat | sun

pub type Weekdays = List<Weekday>
  where not it.is_empty() and Weekday.all.all(day => it.count(given => given == day) <= 1),
    "must be one or more days, with no repeats"

// On these days, it limits each 60 minutes in a row that lie wholly between its start and end.
pub data Ceiling { days: Weekdays, start: ClockTime, end: ClockTime, ceiling_db: HourlyLimit }
  where end.minute - start.minute >= minutes_per_hour,
    "must end at least 60 minutes after it starts, on the same day"

pub fn Ceiling.is_on(self, date: Date) -> Bool { @days.any(day => Int(day) + 1 == date.weekday()) }

pub fn Ceiling.covers(self, hour: Hours) -> Bool {
  @start.minute <= hour.start and hour.end <= @end.minute
}

pub type Ceilings = List<Ceiling> where it.size <= 12, "must be at most 12 ceilings"

pub data Home is Json {
  address: Label,
  limit_db: DailyLimit,
  loud_days_per_year: Allowance,
  paths: Paths,
  ceilings: Ceilings = [],
}

pub fn Home.path_from(self, face: Str) -> SoundPath {
  @paths.get(face) else fail error.conflict(
    "Every home needs a distance from each face that has work.",
    code: "missing_path",
  )
}

// These keep it quick to add up every upcoming day again when a figure changes.
pub const max_machines = 200
pub const max_faces = 50
pub const max_homes = 100
