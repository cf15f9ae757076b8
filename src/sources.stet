// A day's bookings with their machines' levels. totals.stet adds these up by the day, and
// hourly.stet by the hour.
import time { Date }
import ./agreement
import ./history { FormerPaths, Formers }
import ./site { Paths }
import ./sound { MachineLevel }
import ./state { Booking, State }

// `level` is none if the date has gone back to work whose machine has since been removed. The two
// sums differ over that:
// - A day's total is saved, so it needs every present figure. `clock_back.check_machines` refuses
//   to add such a day up.
// - An hour's is only read, so it counts that work by the former levels, as in `loudest_db`.
pub data Source { booking: Booking, level: MachineLevel?, former_levels: Formers<MachineLevel> }

pub fn sources_on(state: State, date: Date) -> List<Source> {
  claim are_sources(result, state, date)

  state.booking_rows_on(date).map(((_, booking)) => Source {
    booking,
    level: state.machines.get(booking.machine)?.level_db,
    former_levels: state.history.former_levels(booking.machine),
  })
}

// Whether these are that day's bookings, each with its machine's levels.
pub spec fn are_sources(sources: [Source], state: State, date: Date) -> Bool {
  opaque
  any rows: List<(Text, Booking)> { are_of_rows(sources, rows, state, date) }
}

pub spec fn are_of_rows(
  sources: [Source],
  rows: [(Text, Booking)],
  state: State,
  date: Date,
) -> Bool {
  opaque
  agreement.are_rows_of(rows, state.bookings, date)
    and sources.size == rows.size
    and every i in 0..rows.size { sources[i].is_of(state, rows[i].1) }
}

pub spec fn Source.is_of(self, state: State, booking: Booking) -> Bool {
  @booking == booking
    and @level == state.machines.row(booking.machine)?.level_db
    and identical(@former_levels.value, history.levels_of(state.history.levels, booking.machine))
}

pub spec fn Source.figures(self, paths: Paths, former_paths: FormerPaths) -> history.Figures {
  history.Figures {
    level: @level,
    levels: @former_levels.value,
    path: paths.get(@booking.face),
    paths: history.from_face(former_paths, @booking.face),
  }
}

// What one booking brings to a home in one minute.
pub spec fn Source.energy_in_minute(
  self,
  paths: Paths,
  former_paths: FormerPaths,
  minute: Int,
) -> Int {
  if minute < @booking.hours.start or minute >= @booking.hours.end { return 0 }
  @figures(paths, former_paths).energy_at(@booking, minute)
}

// What all of its minutes bring.
pub spec fn Source.whole_energy(self, paths: Paths, former_paths: FormerPaths) -> Int {
  @figures(paths, former_paths).energy_until(@booking, @booking.hours.end)
}
