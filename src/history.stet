// The levels and paths that the manager has replaced, which work that's been done still counts by.
part proofs/past

import time { Date }
import server/store
import ./calendar { Now }
import ./hours { Minute }
import ./site { Paths }
import ./sound { Energy, MachineLevel, SoundPath, minutes_per_day }
import ./state { Booking }

// A figure that held until this date and minute, when this revision replaced it.
pub data Former<T> { figure: T, date: Date, minute: Minute, revision: Int }

// The oldest is first. They're kept once a day is over, since the date may go back. So they only
// grow, and are Frozen so that reading them never copies them.
pub type Formers<T> = Frozen<List<Former<T>>>
pub type FormerLevels = store.Table<Text, Formers<MachineLevel>>  // by machine
pub type FormerPaths = Frozen<Map<Text, Formers<SoundPath>>>      // by face

pub type History {
  pub readonly next_revision: Int = 0,
  pub readonly levels: FormerLevels = store.Table(),
  pub readonly paths: store.Table<Text, FormerPaths> = store.Table(),  // by home
}

pub History is store.Tables

pub fn History.new() -> History { History {} }

pub fn History.former_levels(self, machine: Str) -> Formers<MachineLevel> {
  @levels.get(machine) else Frozen.of([])
}

pub fn History.former_paths(self, home: Str) -> FormerPaths {
  @paths.get(home) else Frozen.of(Map())
}

pub fn from_face(paths: FormerPaths, face: Str) -> [Former<SoundPath>] {
  formers = paths.get(face) else return []
  formers.value
}

pub spec fn levels_of(levels: FormerLevels, machine: Text) -> [Former<MachineLevel>] {
  formers = levels.row(machine) else return []
  formers.value
}

pub spec fn paths_from(paths: FormerPaths?, face: Text) -> [Former<SoundPath>] {
  by_face = paths else return []
  formers = by_face.get(face) else return []
  formers.value
}

// The figure that one minute of a booking counts by. It undoes each revision that came both after
// the work was booked and after that minute began.
pub spec fn figure_at<T: Plain + Equal>(
  formers: [Former<T>],
  present: T?,
  booking: Booking,
  minute: Int,
) -> T? {
  last = formers.last() else return present
  if last.revision < booking.next_revision
      or not is_before(booking.date, minute, last.date, last.minute) {
    return present
  }

  figure_at(formers[..formers.size - 1], some(last.figure), booking, minute)
}

spec fn is_before(date: Date, minute: Int, other_date: Date, other_minute: Int) -> Bool {
  date < other_date or (date == other_date and minute < other_minute)
}

// One machine's level and one path, as they are and as they were.
pub spec data Figures {
  level: MachineLevel?,
  levels: List<Former<MachineLevel>>,
  path: SoundPath?,
  paths: List<Former<SoundPath>>,
}

// `agreement.is_total` rules out a missing figure.
pub spec fn energy_of(level: MachineLevel?, path: SoundPath?) -> Int {
  claim result >= 0

  if level is some(known_level) and path is some(known_path) {
    sound.energy_per_minute(known_level, known_path)
  } else {
    0
  }
}

pub spec fn Figures.energy_at(self, booking: Booking, minute: Int) -> Int {
  energy_of(figure_at(@levels, @level, booking, minute), figure_at(@paths, @path, booking, minute))
}

// The sum over a booking's minutes, from its start until `end`.
pub spec fn Figures.energy_until(self, booking: Booking, end: Int) -> Int {
  claim result >= 0
  decreases end

  if end <= booking.hours.start { return 0 }
  @energy_until(booking, end - 1) + @energy_at(booking, end - 1)
}

// Whether every minute that's still to come counts by the present figure.
pub spec fn is_past<T: Plain + Equal>(formers: [Former<T>], now: Now) -> Bool {
  if formers.last() is some(last) {
    not is_before(now.today, now.minute, last.date, last.minute)
  } else {
    true
  }
}

pub spec fn is_numbered<T: Plain + Equal>(formers: [Former<T>], next_revision: Int) -> Bool {
  if formers.last() is some(last) { last.revision < next_revision } else { true }
}

// Whether each minute that has been worked still has any figure that it had.
pub spec fn keeps_past<T: Plain + Equal>(
  before: [Former<T>],
  was: T?,
  after: [Former<T>],
  new: T?,
  now: Now,
  next_revision: Int,
) -> Bool {
  every booking: Booking {
    every minute: Int {
      if booking.next_revision <= next_revision
          and is_before(booking.date, minute, now.today, now.minute)
          and figure_at(before, was, booking, minute) is not none {
        figure_at(after, new, booking, minute) == figure_at(before, was, booking, minute)
      }
    }
  }
}

// Whether `new` applies from now on, and no earlier.
pub spec fn is_replaced<T: Plain + Equal>(
  before: [Former<T>],
  was: T?,
  after: [Former<T>],
  new: T?,
  now: Now,
  revision: Int,
  next_revision: Int,
) -> Bool {
  keeps_past(before, was, after, new, now, revision)
    and (if new is not none or is_past(before, now) { is_past(after, now) })
    and if is_numbered(before, revision) { is_numbered(after, next_revision) }
}

// `was` is none for a figure that's being added, and `new` for one that's being removed.
pub fn History.replace_level(
  edit self,
  now: Now,
  machine: Str,
  was: MachineLevel?,
  new: MachineLevel?,
) {
  claim identical(@paths, old @paths) and @levels.differs_only_at(old @levels, machine)
  claim @next_revision > old @next_revision
  claim is_replaced(
    levels_of(old @levels, machine),
    was,
    levels_of(@levels, machine),
    new,
    now,
    old @next_revision,
    @next_revision,
  )

  var formers = @former_levels(machine).into_owned()
  if record(edit formers, now, @next_revision, was, new) {
    @levels.put(machine, Frozen.of(formers))
  }

  @next_revision += 1
}

pub fn History.replace_path(
  edit self,
  now: Now,
  home: Str,
  face: Str,
  was: SoundPath?,
  new: SoundPath?,
) {
  claim identical(@levels, old @levels) and @paths.differs_only_at(old @paths, home)
  claim @next_revision > old @next_revision
  claim every other: Text {
    other == face
      or identical(paths_from(@paths.row(home), other), paths_from((old @paths).row(home), other))
  }

  claim is_replaced(
    paths_from((old @paths).row(home), face),
    was,
    paths_from(@paths.row(home), face),
    new,
    now,
    old @next_revision,
    @next_revision,
  )

  var by_face = @former_paths(home).into_owned()
  var formers = by_face.get(face)?.into_owned() else []
  if record(edit formers, now, @next_revision, was, new) {
    by_face[face] = Frozen.of(formers)
    @paths.put(home, Frozen.of(by_face))
  }

  @next_revision += 1
}

pub fn History.replace_paths(edit self, now: Now, home: Str, was: Paths, new: Paths) {
  claim identical(@levels, old @levels) and @paths.differs_only_at(old @paths, home)
  claim @next_revision >= old @next_revision
  claim every face: Text {
    is_replaced(
      paths_from((old @paths).row(home), face),
      was.get(face),
      paths_from(@paths.row(home), face),
      new.get(face),
      now,
      old @next_revision,
      @next_revision,
    )
  }

  faces = Set.of(was.keys() + new.keys()).keys()
  for at, face in faces {
    invariant identical(@levels, old @levels) and @paths.differs_only_at(old @paths, home)
    invariant @next_revision >= old @next_revision
    invariant every other: Text {
      faces[..at].has(other)
        or identical(paths_from(@paths.row(home), other), paths_from((old @paths).row(home), other))
    }

    invariant every done in faces[..at] {
      is_replaced(
        paths_from((old @paths).row(home), done),
        was.get(done),
        paths_from(@paths.row(home), done),
        new.get(done),
        now,
        old @next_revision,
        @next_revision,
      )
    }

    @replace_path(now, home, face, was.get(face), new.get(face))
  }
}

// Returns whether there's anything to save.
fn record<T: Plain + Equal>(
  edit formers: List<Former<T>>,
  now: Now,
  revision: Int,
  was: T?,
  new: T?,
) -> Bool {
  claim result or identical(formers, old formers)

  if was is some(figure) and was != new {
    formers.push(Former { figure, date: now.today, minute: now.minute, revision })
    return true
  }

  // After the clock has gone back, saving the same figure again makes it apply from now.
  if formers.is_empty() { return false }
  edit last = formers[formers.size - 1]
  if (last.date, last.minute) <= (now.today, now.minute) { return false }
  last.date = now.today
  last.minute = now.minute
  true
}

// The minute of this booking's day at which the figure gave way. Work that was booked after that
// never counts by it, whatever the clock says.
fn Former.end_for<T>(self, booking: Booking) -> Minute {
  if @revision < booking.next_revision or @date < booking.date { return 0 }
  if @date == booking.date { @minute } else { minutes_per_day }
}

// The figure that a booking counts by at this minute, and the minute until which it does.
fn stretch<T: Plain + Equal>(
  formers: [Former<T>],
  present: T?,
  booking: Booking,
  start: Minute,
) -> (T?, Minute) {
  require start < booking.hours.end
  claim start < result.1 <= booking.hours.end
  claim every minute in start..result.1 {
    identical(figure_at(formers, present, booking, minute), result.0)
  }

  var figure = present, end = booking.hours.end
  for at, former in reverse formers {
    invariant every minute in start..end {
      identical(
        figure_at(formers, present, booking, minute),
        figure_at(formers[..at], figure, booking, minute),
      )
    }

    if former.end_for(booking) <= start { break }
    figure = former.figure
    end = min(end, former.end_for(booking))
  }

  (figure, end)
}

// What each of a booking's minutes brings to one home from `start`, and the minute until which it
// does. A figure is only missing from both the present and the former ones if the date has gone
// back.
pub fn steady_energy(
  booking: Booking,
  level: MachineLevel?,
  levels: [Former<MachineLevel>],
  path: SoundPath?,
  paths: [Former<SoundPath>],
  start: Minute,
) -> (Energy, Minute) {
  require start < booking.hours.end
  spec figures = Figures { level, levels, path, paths }
  claim start < result.1 <= booking.hours.end
  claim every minute in start..result.1 { figures.energy_at(booking, minute) == result.0 }

  (level_then, level_end) = stretch(levels, level, booking, start)
  (path_then, path_end) = stretch(paths, path, booking, start)
  end = min(level_end, path_end)
  (some(known_level), some(known_path)) = (level_then, path_then) else return (0, end)
  (sound.energy_per_minute(known_level, known_path), end)
}

// What one booking brings to one home, given the present figures and the former ones.
pub fn energy(
  booking: Booking,
  level: MachineLevel?,
  levels: [Former<MachineLevel>],
  path: SoundPath,
  paths: [Former<SoundPath>],
) -> Energy {
  spec figures = Figures { level, levels, path: some(path), paths }
  claim result == figures.energy_until(booking, booking.hours.end)

  var total: Energy = 0, start = booking.hours.start
  while start < booking.hours.end {
    // Adding a stretch at a time comes to the same as adding each minute.
    invariant total == figures.energy_until(booking, start)

    (each_minute, end) = steady_energy(booking, level, levels, path, paths, start)
    total += each_minute * (end - start)
    proof stretch_adds_up(figures, booking, start, end, each_minute)
    start = end
  }

  total
}
