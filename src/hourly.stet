// Adds up what a home hears in each 60 minutes. None of it is saved, since it would take 1,381
// totals for each home and day.
part proofs/margins

import time { Date }
import zone { Zone }
import ./agreement {
  Acoustics, acoustics, heard_during, heard_in_minute, heard_until, home_is_within, is_over_ceiling,
}
import ./calendar { Now, is_an_hour }
import ./history { FormerPaths }
import ./hours { Hours, Minute }
import ./site { Ceiling, Home, Paths }
import ./sound { Energy, minutes_per_day }
import ./sources { Source, are_of_rows, are_sources, sources_on }
import ./state { Booking, Bookings, State }
import ./terms

// How much more energy each minute brings than the one before it. This way a long booking takes no
// more time than a short one.
fn rises_from(sources: [Source], paths: Paths, former_paths: FormerPaths) -> List<i128> {
  claim result.size == 1441
  claim every minute in 0..1440 {
    energy_in(result, minute)
      == sources.sum(source => source.energy_in_minute(paths, former_paths, minute))
  }

  var rises = List.filled(minutes_per_day + 1, i128(0))
  for source in sources { add_source(source, edit rises, paths, former_paths) }
  rises
}

spec fn energy_in(rises: [i128], minute: Int) -> Int {
  opaque
  if 0 <= minute < rises.size { rises[..minute + 1].sum() } else { 0 }
}

fn add_source(source: Source, edit rises: List<i128>, paths: Paths, former_paths: FormerPaths) {
  require rises.size == 1441
  claim rises.size == 1441
  claim every minute in 0..1440 {
    energy_in(rises, minute)
      == energy_in(old rises, minute) + source.energy_in_minute(paths, former_paths, minute)
  }

  path = paths.get(source.booking.face)
  formers = history.from_face(former_paths, source.booking.face)
  var start = source.booking.hours.start
  while start < source.booking.hours.end {
    invariant every minute in 0..1440 {
      energy_in(rises, minute)
        == energy_in(old rises, minute)
          + if minute < start { source.energy_in_minute(paths, former_paths, minute) } else { 0 }
    }

    (energy, end) = history.steady_energy(
      source.booking, source.level, source.former_levels, path, formers, start,
    )
    rise_by(edit rises, start, energy)
    rise_by(edit rises, end, -energy)
    start = end
  }
}

fn rise_by(edit rises: List<i128>, from: Minute, energy: i128) {
  require rises.size == 1441
  claim rises.size == 1441
  claim every minute in 0..1440 {
    energy_in(rises, minute)
      == energy_in(old rises, minute) + if minute >= from { energy } else { 0 }
  }

  rises[from] += energy
}

// What one home has heard by each minute of a day, from 00:00 to 24:00.
pub type Heard { by_minute: List<i128> } where by_minute.size == 1441

spec fn Heard.between(self, hours: Hours) -> Int { @by_minute[hours.end] - @by_minute[hours.start] }

pub spec fn Heard.is_of(self, at: Acoustics, bookings: Bookings, date: Date) -> Bool {
  every hours: Hours { @between(hours) == heard_during(at, bookings, date, hours) }
}

pub fn heard_at(state: State, id: Str, home: Home, sources: [Source]) -> Heard {
  claim every date: Date {
    if are_sources(sources, state, date) and identical(state.homes.row(id), some(home)) {
      result.is_of(acoustics(state, id), state.bookings, date)
    }
  }

  former_paths = state.history.former_paths(id)
  rises = rises_from(sources, home.paths, former_paths)
  heard = add_up(rises)
  prove every date: Date {
    if are_sources(sources, state, date) and identical(state.homes.row(id), some(home)) {
      heard.is_of(acoustics(state, id), state.bookings, date)
    }
  } by {
    sources_are_heard(sources, state, date, id, home, former_paths)
    minutes_add_up(heard, rises, acoustics(state, id), state.bookings, date)
  }

  heard
}

fn add_up(rises: [i128]) -> Heard {
  require rises.size == 1441
  claim result.by_minute[0] == 0
  claim every minute in 0..1440 {
    result.by_minute[minute + 1] == result.by_minute[minute] + energy_in(rises, minute)
  }

  var by_minute = List.filled(minutes_per_day + 1, i128(0)), each_minute: i128 = 0
  for minute in 0..minutes_per_day {
    // A minute's energy is the sum of the rises up to it.
    invariant each_minute == rises[..minute].sum()

    each_minute += rises[minute]
    by_minute[minute + 1] = by_minute[minute] + each_minute
  }

  Heard { by_minute }
}

fn Heard.during(self, hours: Hours) -> Energy { @by_minute[hours.end] - @by_minute[hours.start] }

// The energy of the loudest of these hours that the ceiling covers.
pub fn Heard.loudest(self, ceiling: Ceiling, hours: [Hours]) -> Energy {
  claim every hour in hours { not ceiling.covers(hour) or @between(hour) <= result }
  claim result == 0 or any hour in hours { ceiling.covers(hour) and @between(hour) == result }

  var most: Energy = 0
  for hour in hours {
    if ceiling.covers(hour) { most = max(most, @during(hour)) }
  }

  most
}

// How much more energy an hour can take before it's over a ceiling. It's negative if it's over.
pub data Margin { hour: Hours, spare: i128 }

spec fn Margin.is_of(self, ceilings: [Ceiling], heard: Int) -> Bool {
  opaque
  (every ceiling in ceilings {
    not ceiling.covers(@hour) or heard + @spare <= sound.hourly_budget(ceiling.ceiling_db)
  })
    and any ceiling in ceilings {
      ceiling.covers(@hour) and heard + @spare == sound.hourly_budget(ceiling.ceiling_db)
    }
}

spec fn is_free(ceilings: [Ceiling], hour: Hours) -> Bool {
  opaque
  every ceiling in ceilings { not ceiling.covers(hour) }
}

// Whether they're right, and leave out no hour that a ceiling covers.
pub spec fn are_margins(
  margins: [Margin],
  ceilings: [Ceiling],
  at: Acoustics,
  bookings: Bookings,
  zone: Zone,
  date: Date,
) -> Bool {
  opaque
  (every margin in margins {
    is_an_hour(zone, date, margin.hour)
      and margin.is_of(ceilings, heard_during(at, bookings, date, margin.hour))
  })
    and every hour: Hours {
      not is_an_hour(zone, date, hour)
        or is_free(ceilings, hour)
        or any margin in margins { margin.hour == hour }
    }
}

pub spec fn are_all_margins(
  margins: [Margins],
  state: State,
  zone: Zone,
  homes: [(Text, Home)],
  date: Date,
) -> Bool {
  margins.size == homes.size and every i, (id, _) in homes {
    are_margins(
      margins[i],
      agreement.ceilings_on(state, id, date),
      acoustics(state, id),
      state.bookings,
      zone,
      date,
    )
  }
}

// Whether work from `start` to `end` fits in each of the hours that it's in.
pub spec fn have_room(margins: [Margin], per_minute: Int, start: Int, end: Int) -> Bool {
  opaque
  every margin in margins {
    minutes = min(end, margin.hour.end) - max(start, margin.hour.start)
    minutes <= 0 or per_minute * minutes <= margin.spare
  }
}

// The lowest of the ceilings that cover an hour is the one that it would go over first.
fn lowest_budget(ceilings: [Ceiling], budgets: [Energy], hour: Hours) -> Energy? {
  require budgets.size == ceilings.size
  claim every at, ceiling in ceilings {
    if ceiling.covers(hour) { result is some(budget) and budget <= budgets[at] }
  }

  claim if result is some(budget) {
    any at, ceiling in ceilings { ceiling.covers(hour) and budget == budgets[at] }
  }

  var lowest: Energy? = none
  for at, ceiling in ceilings {
    if ceiling.covers(hour) { lowest = min(lowest else budgets[at], budgets[at]) }
  }

  lowest
}

fn Heard.margins(self, ceilings: [Ceiling], hours: [Hours]) -> List<Margin> {
  claim every margin in result {
    hours.has(margin.hour) and margin.is_of(ceilings, @between(margin.hour))
  }

  claim every hour in hours {
    is_free(ceilings, hour) or any margin in result { margin.hour == hour }
  }

  budgets = ceilings.map(ceiling => sound.hourly_budget(ceiling.ceiling_db))
  var found = List<Margin>()
  found.reserve(hours.size)
  for hour in hours {
    budget = lowest_budget(ceilings, budgets, hour) else continue
    found.push(Margin { hour, spare: budget - @during(hour) })
  }

  found
}

// One home's, for each hour of a day that its ceilings cover. They're the same whichever face is
// considered, so they're shared.
pub type Margins = Frozen<List<Margin>>

// Every home's, in the order of their ids.
pub fn margins_on(state: State, zone: Zone, date: Date) -> List<Margins> {
  claim are_all_margins(result, state, zone, state.homes.entries(), date)

  ids = state.homes.all().keys()
  ceilings = ids.map(id => terms.ceilings_on(state, id, date))

  // The proof is much quicker if it knows this first.
  prove every i, (id, _) in state.homes.entries() {
    ids[i] == id and identical(ceilings[i], agreement.ceilings_on(state, id, date))
  }

  if ceilings.all(own => own.is_empty()) { return List.filled(ceilings.size, Frozen.of([])) }

  (sources, hours) = (sources_on(state, date), calendar.hours_on(zone, date))
  homes = state.homes.all().to_list()
  var found = List<Margins>()
  for at, (id, home) in homes {
    heard = heard_at(state, id, home, sources)
    margins = heard.margins(ceilings[at], hours)
    prove heard.is_of(acoustics(state, id), state.bookings, date)
    prove are_margins(margins, ceilings[at], acoustics(state, id), state.bookings, zone, date)
    found.push(Frozen.of(margins))
  }

  found
}

fn Heard.is_over(self, ceilings: [Ceiling], hours: [Hours]) -> Bool {
  claim result == any hour in hours { is_over_ceiling(ceilings, hour, @between(hour)) }

  // Most ceilings are above even the loudest hour, and need no closer look.
  var most: Energy = 0
  for hour in hours { most = max(most, @during(hour)) }
  ceilings.any(ceiling => {
    budget = sound.hourly_budget(ceiling.ceiling_db)
    most > budget and @loudest(ceiling, hours) > budget
  })
}

// Each 60 minutes of that day in which there's work still to come.
fn hours_to_come(state: State, zone: Zone, now: Now, date: Date) -> List<Hours> {
  claim every hour: Hours {
    result.has(hour)
      == (is_an_hour(zone, date, hour)
        and agreement.has_work_to_come(state.bookings, now, date, hour))
  }

  work = state.bookings_on(date).map(booking => booking.hours)
  prove every hour: Hours {
    work.any(booked => now.has_yet_to_work(date, booked, hour))
      == agreement.has_work_to_come(state.bookings, now, date, hour)
  }

  calendar.hours_on(zone, date)
    .filter(hour => work.any(booked => now.has_yet_to_work(date, booked, hour)))
}

// Those of these homes at which an hour with work still to come is over a ceiling.
pub fn homes_over(
  state: State,
  zone: Zone,
  now: Now,
  homes: [(Text, Home)],
  date: Date,
) -> List<Text> {
  proved require agreement.are_saved(state, homes)
  claim every id: Text {
    result.has(id)
      == (agreement.is_among(homes, id) and not home_is_within(state, zone, now, id, date))
  }

  ceilings = homes.map(((id, _)) => terms.ceilings_on(state, id, date))
  if ceilings.all(own => own.is_empty()) { return [] }

  (sources, hours) = (sources_on(state, date), hours_to_come(state, zone, now, date))
  var found = List<Text>()
  for at, (id, home) in homes {
    is_over = heard_at(state, id, home, sources).is_over(ceilings[at], hours)
    prove is_over != home_is_within(state, zone, now, id, date)
    if is_over { found.push(id) }
  }

  found
}
