// Keeps each home's saved total for a day in step with that day's bookings.
import time { Date }
import ./agreement { acoustics, are_saved, is_among, is_total }
import ./clock_back
import ./history { FormerPaths }
import ./site { Home }
import ./sound { Energy }
import ./sources { Source, sources_on }
import ./state { Bookings, Exposure, Machines, State }
import ./terms

// Works out each home's total afresh from the day's bookings. Unless it keeps the limits that the
// day has, it takes the homes' present ones.
pub fn total_day(edit state: State, date: Date, homes: [(Text, Home)], keeps_limits: Bool) {
  proved require are_saved(state, homes)
  claim identical(state, State { ..old state, exposures: state.exposures })
  claim if succeeds { are_totaled(state, homes, date) }
  claim if succeeds {
    have_limits(old state.exposures, state.exposures, homes, date, keeps_limits)
  }

  claim if can_total(state.machines, state.bookings, homes, date) { succeeds }
  claim agreement.counts_follow(old state.exposures, state.exposures, date)
  claim every key: (Text, Date) {
    (is_among(homes, key.0) and key.1 == date)
      or state.exposures.row(key) == (old state).exposures.row(key)
  }

  if homes.is_empty() { return }
  sources = sources_on(state, date)
  spec rows = state.booking_rows_on(date)
  prove sources.size == rows.size and every i in 0..rows.size { sources[i].is_of(state, rows[i].1) }
  clock_back.check_machines(sources)
  limits = homes.map(((id, home)) => if keeps_limits {
    terms.limit_on(state, id, home, date)
  } else {
    home.limit_db
  })

  for at, (id, home) in homes {
    invariant identical(state, State { ..old state, exposures: state.exposures })
    invariant are_totaled(state, homes[..at], date)
    invariant have_limits(old state.exposures, state.exposures, homes[..at], date, keeps_limits)
    invariant agreement.counts_follow(old state.exposures, state.exposures, date)
    invariant every key: (Text, Date) {
      (is_among(homes[..at], key.0) and key.1 == date)
        or state.exposures.row(key) == (old state).exposures.row(key)
    }

    former_paths = state.history.former_paths(id)
    exposure = Exposure { energy: total_energy(sources, home, former_paths), limit_db: limits[at] }
    total = if sources.is_empty() { none } else { some(exposure) }
    proof agreement.day_is_heard(state, rows, acoustics(state, id), date)
    prove every i in 0..rows.size {
      identical(
        sources[i].figures(home.paths, former_paths),
        acoustics(state, id).figures(rows[i].1),
      )
    }

    prove every i in 0..rows.size {
      sources[i].whole_energy(home.paths, former_paths)
        == agreement.noise(acoustics(state, id), rows[i].1)
    }

    prove exposure.energy == rows.sum(row => agreement.noise(acoustics(state, id), row.1))
    prove is_total(total, acoustics(state, id), state.bookings, date)
    state.set_exposure(id, date, total)
  }
}

pub spec fn are_totaled(state: State, homes: [(Text, Home)], date: Date) -> Bool {
  every (id, _) in homes {
    is_total(state.exposures.row((id, date)), acoustics(state, id), state.bookings, date)
  }
}

// Whether each of their totals has the limit that the day had before, or else the present one.
pub spec fn have_limits(
  before: agreement.Exposures,
  after: agreement.Exposures,
  homes: [(Text, Home)],
  date: Date,
  keeps_limits: Bool,
) -> Bool {
  every (id, home) in homes {
    if after.row((id, date)) is some(total) {
      total.limit_db
        == if keeps_limits { agreement.limit_on(before, id, home, date) } else { home.limit_db }
    }
  }
}

pub spec fn can_total(
  machines: Machines,
  bookings: Bookings,
  homes: [(Text, Home)],
  date: Date,
) -> Bool {
  every (_, home) in homes {
    every (_, booking) in bookings.entries() {
      booking.date != date
        or (machines.row(booking.machine) is not none and home.paths.has(booking.face))
    }
  }
}

fn total_energy(sources: [Source], home: Home, former_paths: FormerPaths) -> Energy {
  proved require every source in sources { source.level is not none }
  claim succeeds == sources.all(source => home.paths.has(source.booking.face))
  claim if succeeds {
    result == sources.sum(source => source.whole_energy(home.paths, former_paths))
  }

  var energy: Energy = 0
  for at, source in sources {
    invariant energy == sources[..at].sum(earlier => earlier.whole_energy(home.paths, former_paths))

    Source { booking, level, former_levels } = source
    path = home.path_from(booking.face)
    energy += history.energy(
      booking,
      level,
      former_levels,
      path,
      history.from_face(former_paths, booking.face),
    )
  }

  energy
}

pub fn drop_later_totals(edit state: State, today: Date, id: Str) {
  claim identical(state, State { ..old state, exposures: state.exposures })
  claim every key: (Text, Date) {
    state.exposures.row(key)
      == if key.0 == id and key.1 > today { none } else { (old state).exposures.row(key) }
  }

  claim every other: Text {
    every year: Int {
      other == id
        or agreement.loud_days(state.exposures, other, year)
          == agreement.loud_days(old state.exposures, other, year)
    }
  }

  keys = state.exposures.all().under(id).keys()
  for at, (_, date) in keys {
    invariant every key: (Text, Date) {
      state.exposures.row(key)
        == if key.1 > today and keys[..at].has(key) { none } else { (old state).exposures.row(key) }
    }

    if date > today { state.set_exposure(id, date, none) }
  }
}

// Whether that day is loud at this home, in a year that has more loud days than the home allows.
pub fn is_over_allowance(state: State, id: Str, date: Date) -> Bool {
  state.exposures.get((id, date))?.is_loud() == true
    and state.homes.read(id, home => home.loud_days_per_year) is some(allowance)
    and state.loud_days_used(id, date.year) > allowance
}
