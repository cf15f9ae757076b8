// Adds up what a home hears in each 60 minutes. None of it is saved, since it would take 1,381
// totals for each home and day.
import time { Date }
import ./calendar { Now }
import ./history { Former, FormerPaths }
import ./hours { Hours }
import ./site { Ceiling, Home, Paths }
import ./sound { Energy, MachineLevel, minutes_per_day }
import ./state { Booking, State }

// If the date has gone back, the machine may have been removed, and only has former levels.
pub data Source {
  booking: Booking,
  level: MachineLevel?,
  former_levels: List<Former<MachineLevel>>,
}

pub fn sources_on(state: State, date: Date) -> List<Source> {
  state.booking_rows_on(date).map(((_, booking)) => Source {
    booking,
    level: state.machines.get(booking.machine)?.level_db,
    former_levels: state.history.levels.get(booking.machine) else [],
  })
}

// How much more energy each minute brings than the one before it. This way a long booking takes no
// more time than a short one.
fn rises(sources: [Source], paths: Paths, former_paths: FormerPaths) -> List<i128> {
  var found = List.filled(minutes_per_day + 1, i128(0))
  for Source { booking, level, former_levels } in sources {
    path = paths.get(booking.face)
    formers = former_paths.get(booking.face) else []
    var start = booking.hours.start
    while start < booking.hours.end {
      (energy, end) = history.steady_energy(booking, level, former_levels, path, formers, start)
      found[start] += energy
      found[end] -= energy
      start = end
    }
  }

  found
}

// What one home has heard by each minute of a day, from 00:00 to 24:00.
pub type Heard { by_minute: List<i128> }

pub fn heard_at(state: State, id: Str, home: Home, sources: [Source]) -> Heard {
  var by_minute = rises(sources, home.paths, state.history.paths.get(id) else Map())
  var each_minute: i128 = 0, so_far: i128 = 0
  for edit entry in by_minute {
    each_minute += entry
    entry = so_far
    so_far += each_minute
  }

  Heard { by_minute }
}

fn Heard.during(self, hours: Hours) -> Energy { @by_minute[hours.end] - @by_minute[hours.start] }

// The energy of the loudest of these hours that the ceiling covers.
pub fn Heard.loudest(self, ceiling: Ceiling, hours: [Hours]) -> Energy {
  var most: Energy = 0
  for hour in hours {
    if ceiling.covers(hour) { most = max(most, @during(hour)) }
  }

  most
}

// How much more energy an hour can take before it's over a ceiling. It's negative if it's over.
pub data Margin { hour: Hours, spare: i128 }

// The lowest of the ceilings that cover an hour is the one that it would go over first.
fn lowest_budget(ceilings: [Ceiling], budgets: [Energy], hour: Hours) -> Energy? {
  var lowest: Energy? = none
  for at, ceiling in ceilings {
    if ceiling.covers(hour) { lowest = min(lowest else budgets[at], budgets[at]) }
  }

  lowest
}

fn Heard.margins(self, ceilings: [Ceiling], hours: [Hours]) -> List<Margin> {
  budgets = ceilings.map(ceiling => sound.hourly_budget(ceiling.ceiling_db))
  var found = List<Margin>()
  found.reserve(hours.size)
  for hour in hours {
    budget = lowest_budget(ceilings, budgets, hour) else continue
    found.push(Margin { hour, spare: budget - @during(hour) })
  }

  found
}

// One home's, for each hour of a day that its ceilings cover. They're the same whichever face is
// considered, so they're shared.
pub type Margins = Frozen<List<Margin>>

// Those of each of these homes, in the same order.
pub fn margins_on(state: State, homes: [(Text, Home)], date: Date) -> List<Margins> {
  ceilings = homes.map(((id, home)) => state.ceilings_on(id, home, date))
  if ceilings.all(own => own.is_empty()) { return List.filled(homes.size, Frozen.of([])) }

  (sources, hours) = (sources_on(state, date), calendar.hours_on(date))
  var found = List<Margins>()
  for at, (id, home) in homes {
    found.push(Frozen.of(heard_at(state, id, home, sources).margins(ceilings[at], hours)))
  }

  found
}

fn Heard.is_over(self, ceilings: [Ceiling], hours: [Hours]) -> Bool {
  // Most ceilings are above even the loudest hour, and need no closer look.
  var most: Energy = 0
  for hour in hours { most = max(most, @during(hour)) }
  ceilings.any(ceiling => {
    budget = sound.hourly_budget(ceiling.ceiling_db)
    most > budget and @loudest(ceiling, hours) > budget
  })
}

// Those of these homes at which an hour with work still to come is over a ceiling.
pub fn homes_over(state: State, now: Now, homes: [(Text, Home)], date: Date) -> List<Text> {
  ceilings = homes.map(((id, home)) => state.ceilings_on(id, home, date))
  if ceilings.all(own => own.is_empty()) { return [] }

  (sources, work) = (sources_on(state, date), state.bookings_on(date).map(booking => booking.hours))
  hours = calendar.hours_on(date)
    .filter(hour => work.any(booked => now.has_yet_to_work(date, booked, hour)))
  var found = List<Text>()
  for at, (id, home) in homes {
    if heard_at(state, id, home, sources).is_over(ceilings[at], hours) { found.push(id) }
  }

  found
}
