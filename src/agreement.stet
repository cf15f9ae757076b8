// What the quarry has agreed to, in terms of the stored rows. Only claims use these definitions,
// so they're slow and plain.
part proofs/sums

import time { Date }
import ./site { Home }
import ./sound
import ./state { Booking, Bookings, Exposure, Machines, State }

pub spec fn has_figures(machines: Machines, booking: Booking, home: Home) -> Bool {
  machines.row(booking.machine) is not none and home.paths.has(booking.face)
}

// The sound energy that one booking brings to a home. `is_total` rules out a missing figure.
pub spec fn noise(machines: Machines, booking: Booking, home: Home) -> Int {
  machine = machines.row(booking.machine) else return 0
  path = home.paths.get(booking.face) else return 0
  sound.energy_per_minute(machine.level_db, path) * (booking.hours.end - booking.hours.start)
}

pub spec fn noise_on(machines: Machines, booking: Booking, home: Home, date: Date) -> Int {
  if booking.date == date { noise(machines, booking, home) } else { 0 }
}

pub spec fn heard(machines: Machines, bookings: Bookings, home: Home, date: Date) -> Int {
  opaque
  bookings.entries().sum(entry => noise_on(machines, entry.1, home, date))
}

pub spec fn has_work(bookings: Bookings, date: Date) -> Bool {
  any entry in bookings.entries() { entry.1.date == date }
}

// Whether this is what should be saved for the home on that day.
pub spec fn is_total(
  saved: Exposure?,
  machines: Machines,
  bookings: Bookings,
  home: Home,
  date: Date,
) -> Bool {
  opaque
  total = saved else return not has_work(bookings, date)
  has_work(bookings, date)
    and total.energy == heard(machines, bookings, home, date)
    and total.limit_db == home.limit_db
    and every entry in bookings.entries() {
      if entry.1.date == date { has_figures(machines, entry.1, home) }
    }
}

// From today on, each home's saved totals are those of the bookings, by the present figures. A home
// that has been removed has none after today.
pub spec fn adds_up(state: State, today: Date) -> Bool {
  every id: Text {
    every date: Date {
      if date >= today {
        if state.homes.row(id) is some(home) {
          is_total(state.exposures.row((id, date)), state.machines, state.bookings, home, date)
        } else {
          date == today or state.exposures.row((id, date)) is none
        }
      }
    }
  }
}

// `State.rules` proves that each change keeps it so. These cover the time before and between them.
pub proof fn new_diary_adds_up(today: Date) { claim adds_up(State {}, today) }

pub proof fn still_adds_up_later(state: State, today: Date, later: Date) {
  require adds_up(state, today), today <= later
  claim adds_up(state, later)
}
