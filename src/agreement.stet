// What the quarry has agreed to, in terms of the stored rows. Only claims use these definitions,
// so they're slow and plain.
part proofs/order, proofs/sums

import time { Date }
import server/store
import ./calendar { Now }
import ./hours { Hours }
import ./site { Home }
import ./sound
import ./state { Booking, Bookings, Exposure, ExposureIndexes, Machines, State }

pub type Exposures = store.Table<(Text, Date), Exposure, store.InMemory, ExposureIndexes>

pub spec fn has_figures(machines: Machines, booking: Booking, home: Home) -> Bool {
  machines.row(booking.machine) is not none and home.paths.has(booking.face)
}

// The sound energy that each minute of a booking brings to a home. `is_total` rules out a missing
// figure.
pub spec fn noise_per_minute(machines: Machines, booking: Booking, home: Home) -> Int {
  machine = machines.row(booking.machine) else return 0
  path = home.paths.get(booking.face) else return 0
  sound.energy_per_minute(machine.level_db, path)
}

pub spec fn noise(machines: Machines, booking: Booking, home: Home) -> Int {
  claim result >= 0

  noise_per_minute(machines, booking, home) * (booking.hours.end - booking.hours.start)
}

pub spec fn noise_on(machines: Machines, booking: Booking, home: Home, date: Date) -> Int {
  if booking.date == date { noise(machines, booking, home) } else { 0 }
}

pub spec fn heard(machines: Machines, bookings: Bookings, home: Home, date: Date) -> Int {
  opaque
  bookings.entries().sum(entry => noise_on(machines, entry.1, home, date))
}

pub spec fn has_work(bookings: Bookings, date: Date) -> Bool {
  any entry in bookings.entries() { entry.1.date == date }
}

// Whether this is what should be saved for the home on that day.
pub spec fn is_total(
  saved: Exposure?,
  machines: Machines,
  bookings: Bookings,
  home: Home,
  date: Date,
) -> Bool {
  opaque
  total = saved else return not has_work(bookings, date)
  has_work(bookings, date)
    and total.energy == heard(machines, bookings, home, date)
    and total.limit_db == home.limit_db
    and every entry in bookings.entries() {
      if entry.1.date == date { has_figures(machines, entry.1, home) }
    }
}

// From today on, each home's saved totals are those of the bookings, by the present figures. A home
// that has been removed has none after today.
pub spec fn adds_up(state: State, today: Date) -> Bool {
  every id: Text {
    every date: Date {
      if date >= today {
        if state.homes.row(id) is some(home) {
          is_total(state.exposures.row((id, date)), state.machines, state.bookings, home, date)
        } else {
          date == today or state.exposures.row((id, date)) is none
        }
      }
    }
  }
}

pub spec fn is_over(saved: Exposure?) -> Bool {
  saved is some(total) and total.energy > sound.daily_budget(total.limit_db)
}

pub spec fn loud_days(exposures: Exposures, id: Text, year: Int) -> Int {
  opaque
  exposures.entries().count(row => row.0.0 == id and row.0.1.year == year and is_over(row.1))
}

pub spec fn days_over(exposures: Exposures, id: Text, year: Int) -> [Date] {
  claim result.size == loud_days(exposures, id, year)
  claim result.all_distinct(date => date)
  claim every date: Date {
    result.has(date) == (date.year == year and is_over(exposures.row((id, date))))
  }

  exposures.entries()
    .filter(row => row.0.0 == id and row.0.1.year == year and is_over(row.1))
    .map(row => row.0.1)
}

spec fn loud_days_in(saved: Exposure?) -> Int {
  if is_over(saved) { 1 } else { 0 }
}

// A home used one loud day if this date went over its limit, and got one back if it came within it.
// No other home's count moved, and no other year's.
pub spec fn counts_follow(before: Exposures, after: Exposures, date: Date) -> Bool {
  every id: Text {
    every year: Int {
      loud_days(after, id, year) - loud_days(before, id, year)
        == if year == date.year {
          loud_days_in(after.row((id, date))) - loud_days_in(before.row((id, date)))
        } else {
          0
        }
    }
  }
}

// Past days alone may be more than the allowance, if the manager has lowered it since.
pub spec fn keeps_allowance(exposures: Exposures, id: Text, home: Home, today: Date) -> Bool {
  every date: Date {
    if date >= today and is_over(exposures.row((id, date))) {
      loud_days(exposures, id, date.year) <= home.loud_days_per_year
    }
  }
}

// What every change has to keep true of the saved totals. Rules 1 to 3 in NOTES.md rest on it.
pub spec fn is_kept(state: State, today: Date) -> Bool {
  adds_up(state, today) and every id: Text {
    if state.homes.row(id) is some(home) { keeps_allowance(state.exposures, id, home, today) }
  }
}

pub spec fn minutes_worked(booking: Booking, now: Now) -> Int {
  Hours { start, end } = booking.hours
  if booking.date == now.today { return max(min(end, now.minute) - start, 0) }
  if booking.date < now.today { end - start } else { 0 }
}

spec fn noise_made_today(machines: Machines, booking: Booking, home: Home, now: Now) -> Int {
  if booking.date != now.today { return 0 }
  noise_per_minute(machines, booking, home) * minutes_worked(booking, now)
}

pub spec fn same_work_done(before: Bookings, after: Bookings, now: Now) -> Bool {
  every id: Text {
    before.row(id)?.part_done(now) == after.row(id)?.part_done(now)
  }
}

// After a change, today's total at each home still has all the work that had been done before it.
// That's by the figures as they now are, since a new one applies to all of today.
pub proof fn noise_made_stays(before: State, after: State, now: Now, id: Text, home: Home) {
  require is_kept(after, now.today), same_work_done(before.bookings, after.bookings, now)
  require identical(after.homes.row(id), some(home))
  claim before.bookings.entries().sum(row => noise_made_today(after.machines, row.1, home, now))
    <= (after.exposures.row((id, now.today))?.energy else 0)

  noise_made_is_heard(after.machines, before.bookings, after.bookings, home, now)
}

// `is_kept` gives this for today and every later day.
pub spec fn day_adds_up(state: State, date: Date) -> Bool {
  every (id, home) in state.homes.entries() {
    is_total(state.exposures.row((id, date)), state.machines, state.bookings, home, date)
  }
}

pub spec fn is_measured(state: State, face: Text) -> Bool {
  every (_, home) in state.homes.entries() { home.paths.has(face) }
}

pub spec fn needs_loud_day(state: State, wanted: Booking, home: Home) -> Bool {
  already = heard(state.machines, state.bookings, home, wanted.date)
  already <= sound.daily_budget(home.limit_db) < already + noise(state.machines, wanted, home)
}

pub spec fn homes_made_loud(state: State, wanted: Booking) -> [Text] {
  state.homes.entries().filter(row => needs_loud_day(state, wanted, row.1)).map(row => row.0)
}

spec fn is_apart(wanted: Booking, date: Date, hours: Hours) -> Bool {
  date != wanted.date or hours.end <= wanted.hours.start or wanted.hours.end <= hours.start
}

// Whether this work misses granted quiet and its machine's other work, and needs no loud day that
// it can't have.
pub spec fn allows(state: State, wanted: Booking, may_use_loud_days: Bool) -> Bool {
  (every (_, period) in state.quiet_periods.entries() {
    period.status is not :granted or is_apart(wanted, period.date, period.hours)
  })
    and (every (_, other) in state.bookings.entries() {
      other.machine != wanted.machine or is_apart(wanted, other.date, other.hours)
    })
    and every (id, home) in state.homes.entries() {
      if needs_loud_day(state, wanted, home) {
        may_use_loud_days
          and loud_days(state.exposures, id, wanted.date.year) < home.loud_days_per_year
      }
    }
}

// `State.rules` proves that each change keeps it. These cover the time before and between them.
pub proof fn kept_by_new_diary(today: Date) { claim is_kept(State {}, today) }

pub proof fn still_kept_later(state: State, today: Date, later: Date) {
  require is_kept(state, today), today <= later
  claim is_kept(state, later)
}
