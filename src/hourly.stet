// Adds up what a home hears in each 60 minutes. None of it is saved, since it would take 1,381
// totals for each home and day.
import time { Date }
import ./calendar { Now }
import ./history { Former, FormerPaths }
import ./hours { Hours }
import ./site { Ceiling, Home, Paths }
import ./sound { Energy, MachineLevel, minutes_per_day }
import ./state { Booking, State }

// If the date has gone back, the machine may have been removed, and only has former levels.
pub data Source {
  booking: Booking,
  level: MachineLevel?,
  former_levels: List<Former<MachineLevel>>,
}

pub fn sources_on(state: State, date: Date) -> List<Source> {
  state.booking_rows_on(date).map(((_, booking)) => Source {
    booking,
    level: state.machines.get(booking.machine)?.level_db,
    former_levels: state.history.levels.get(booking.machine) else [],
  })
}

// How much more energy each minute brings than the one before it. This way a long booking takes no
// more time than a short one.
fn rises(sources: [Source], paths: Paths, former_paths: FormerPaths) -> List<i128> {
  var found = List.filled(minutes_per_day + 1, i128(0))
  for Source { booking, level, former_levels } in sources {
    path = paths.get(booking.face)
    formers = former_paths.get(booking.face) else []
    var start = booking.hours.start
    while start < booking.hours.end {
      (energy, end) = history.steady_energy(booking, level, former_levels, path, formers, start)
      found[start] += energy
      found[end] -= energy
      start = end
    }
  }

  found
}

// What one home has heard by each minute of a day, from 00:00 to 24:00.
pub type Heard { by_minute: List<i128> }

pub fn heard_at(state: State, id: Str, home: Home, sources: [Source]) -> Heard {
  var by_minute = rises(sources, home.paths, state.history.paths.get(id) else Map())
  var each_minute: i128 = 0, so_far: i128 = 0
  for edit entry in by_minute {
    each_minute += entry
    entry = so_far
    so_far += each_minute
  }

  Heard { by_minute }
}

fn Heard.during(self, hours: Hours) -> Energy { @by_minute[hours.end] - @by_minute[hours.start] }

// The energy of the loudest of these hours that the ceiling covers.
pub fn Heard.loudest(self, ceiling: Ceiling, hours: [Hours]) -> Energy {
  var most: Energy = 0
  for hour in hours {
    if ceiling.covers(hour) { most = max(most, @during(hour)) }
  }

  most
}

// How much more energy an hour can take before it's over a ceiling. It's negative if it's over.
pub data Margin { hour: Hours, spare: i128 }

// The lowest of the ceilings that cover an hour is the one that it would go over first.
fn lowest_budget(ceilings: [Ceiling], hour: Hours) -> Energy? {
  var lowest: Energy? = none
  for ceiling in ceilings {
    if not ceiling.covers(hour) { continue }
    budget = sound.hourly_budget(ceiling.ceiling_db)
    lowest = min(lowest else budget, budget)
  }

  lowest
}

fn Heard.margins(self, ceilings: [Ceiling], hours: [Hours]) -> List<Margin> {
  var found = List<Margin>()
  for hour in hours {
    budget = lowest_budget(ceilings, hour) else continue
    found.push(Margin { hour, spare: budget - @during(hour) })
  }

  found
}

// One home's, for each hour of a day that its ceilings cover. They're the same whichever face is
// considered, so they're shared.
pub type Margins = Frozen<List<Margin>>

// Those of each of these homes, in the same order.
pub fn margins_on(state: State, homes: [(Text, Home)], date: Date) -> List<Margins> {
  ceilings = homes.map(((id, home)) => state.ceilings_on(id, home, date))
  if ceilings.all(own => own.is_empty()) { return List.filled(homes.size, Frozen.of([])) }

  (sources, hours) = (sources_on(state, date), calendar.hours_on(date))
  var found = List<Margins>()
  for at, (id, home) in homes {
    found.push(Frozen.of(heard_at(state, id, home, sources).margins(ceilings[at], hours)))
  }

  found
}

// Those of these homes at which an hour with work still to come is over a ceiling.
pub fn homes_over(state: State, now: Now, homes: [(Text, Home)], date: Date) -> List<Text> {
  work = state.bookings_on(date).map(booking => booking.hours)
  var found = List<Text>()
  for at, margins in margins_on(state, homes, date) {
    is_over = margins.any(margin => {
      margin.spare < 0 and work.any(hours => now.has_yet_to_work(date, hours, margin.hour))
    })

    if is_over { found.push(homes[at].0) }
  }

  found
}
