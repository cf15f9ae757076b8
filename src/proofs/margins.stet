// Shows that a home's margins have all that its ceilings say about any work.
part of hourly

proof fn sources_are_heard(
  sources: [Source],
  state: State,
  date: Date,
  id: Text,
  home: Home,
  former_paths: FormerPaths,
) {
  require are_sources(sources, state, date), is_home(state, id, home, former_paths)
  claim every minute in 0..1440 {
    sources.sum(source => source.energy_in_minute(home.paths, former_paths, minute))
      == heard_in_minute(acoustics(state, id), state.bookings, date, minute)
  } by {
    prove every rows: List<(Text, Booking)> {
      if are_of_rows(sources, rows, state, date) {
        sources.sum(source => source.energy_in_minute(home.paths, former_paths, minute))
          == heard_in_minute(acoustics(state, id), state.bookings, date, minute)
      }
    } by {
      sources_add_up(sources, rows, state, date, id, home, former_paths, minute)
    }
  }
}

proof fn sources_add_up(
  sources: [Source],
  rows: [(Text, Booking)],
  state: State,
  date: Date,
  id: Text,
  home: Home,
  former_paths: FormerPaths,
  minute: Int,
) {
  require are_of_rows(sources, rows, state, date)
  require is_home(state, id, home, former_paths)
  claim sources.sum(source => source.energy_in_minute(home.paths, former_paths, minute))
    == heard_in_minute(acoustics(state, id), state.bookings, date, minute)

  at = acoustics(state, id)
  prove every i in 0..rows.size {
    identical(sources[i].figures(home.paths, former_paths), at.figures(rows[i].1))
  }

  agreement.same_rows_same_sum(
    rows,
    state.bookings.entries(),
    row => agreement.noise_in_minute(at, row.1, date, minute),
  )
}

spec fn is_home(state: State, id: Text, home: Home, former_paths: FormerPaths) -> Bool {
  identical(state.homes.row(id), some(home))
    and if state.history.paths.row(id) is some(saved) {
      identical(saved, former_paths)
    } else {
      former_paths.size == 0
    }
}

pub proof fn margins_decide(
  margins: [Margin],
  ceilings: [Ceiling],
  at: Acoustics,
  bookings: Bookings,
  zone: Zone,
  work: Booking,
) {
  require are_margins(margins, ceilings, at, bookings, zone, work.date)
  claim agreement.would_be_over(ceilings, at, bookings, zone, work)
    != have_room(margins, agreement.noise_per_minute(at, work), work.hours.start, work.hours.end)
}

proof fn minutes_add_up(
  heard: Heard,
  rises: [i128],
  at: Acoustics,
  bookings: Bookings,
  date: Date,
) {
  require heard.by_minute[0] == 0
  require every minute in 0..1440 {
    heard.by_minute[minute + 1] == heard.by_minute[minute] + energy_in(rises, minute)
  }

  require every minute in 0..1440 {
    energy_in(rises, minute) == heard_in_minute(at, bookings, date, minute)
  }

  claim heard.is_of(at, bookings, date)

  prove every end in 0..=1440 { heard.by_minute[end] == heard_until(at, bookings, date, end) }
}
