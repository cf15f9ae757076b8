// What the quarry has agreed to, in terms of the stored rows. Only claims use these definitions,
// so they're slow and plain.
part proofs/hours, proofs/order, proofs/sums

import time { Date }
import zone { Zone }
import server/store
import ./calendar { Now, is_an_hour }
import ./history { Figures, FormerLevels, FormerPaths, History, levels_of, paths_from }
import ./hours { Hours }
import ./site { Ceiling, Ceilings, Home, Paths }
import ./sound { DailyLimit, SoundPath }
import ./state { Booking, Bookings, Exposure, ExposureIndexes, Machines, State }

pub type Exposures = store.Table<(Text, Date), Exposure, store.InMemory, ExposureIndexes>

// All that decides how loud any work is at one home. A home that's been removed has no `paths`.
pub spec data Acoustics {
  machines: Machines,
  former_levels: FormerLevels,
  paths: Paths?,
  former_paths: FormerPaths?,
}

pub spec fn acoustics(state: State, id: Text) -> Acoustics {
  acoustics_from(state.machines, state.homes, state.history, id)
}

// This takes just the tables that it reads, so a proof sees at once that the others don't matter.
spec fn acoustics_from(
  machines: Machines,
  homes: store.Table<Text, Home>,
  record: History,
  id: Text,
) -> Acoustics {
  opaque
  Acoustics {
    machines,
    former_levels: record.levels,
    paths: homes.row(id)?.paths,
    former_paths: record.paths.row(id),
  }
}

pub spec fn Acoustics.path(self, face: Text) -> SoundPath? {
  paths = @paths else return none
  paths.get(face)
}

pub spec fn Acoustics.figures(self, booking: Booking) -> Figures {
  Figures {
    level: @machines.row(booking.machine)?.level_db,
    levels: levels_of(@former_levels, booking.machine),
    path: @path(booking.face),
    paths: paths_from(@former_paths, booking.face),
  }
}

pub spec fn has_figures(at: Acoustics, booking: Booking) -> Bool {
  at.machines.row(booking.machine) is not none and at.path(booking.face) is not none
}

// The sound energy that each minute of a booking brings to a home, by the present figures.
pub spec fn noise_per_minute(at: Acoustics, booking: Booking) -> Int {
  history.energy_of(at.machines.row(booking.machine)?.level_db, at.path(booking.face))
}

// What all of it brings, with each minute by its own figures.
pub spec fn noise(at: Acoustics, booking: Booking) -> Int {
  claim result >= 0

  at.figures(booking).energy_until(booking, booking.hours.end)
}

pub spec fn noise_on(at: Acoustics, booking: Booking, date: Date) -> Int {
  if booking.date == date { noise(at, booking) } else { 0 }
}

pub spec fn heard(at: Acoustics, bookings: Bookings, date: Date) -> Int {
  opaque
  bookings.entries().sum(entry => noise_on(at, entry.1, date))
}

pub spec fn noise_in_minute(at: Acoustics, booking: Booking, date: Date, minute: Int) -> Int {
  claim result >= 0

  if booking.date != date or minute < booking.hours.start or minute >= booking.hours.end {
    return 0
  }

  at.figures(booking).energy_at(booking, minute)
}

pub spec fn heard_in_minute(at: Acoustics, bookings: Bookings, date: Date, minute: Int) -> Int {
  opaque
  bookings.entries().sum(entry => noise_in_minute(at, entry.1, date, minute))
}

// The sum over a day's minutes, from midnight until `end`.
pub spec fn heard_until(at: Acoustics, bookings: Bookings, date: Date, end: Int) -> Int {
  decreases end

  if end <= 0 { return 0 }
  heard_until(at, bookings, date, end - 1) + heard_in_minute(at, bookings, date, end - 1)
}

pub spec fn heard_during(at: Acoustics, bookings: Bookings, date: Date, hour: Hours) -> Int {
  opaque
  heard_until(at, bookings, date, hour.end) - heard_until(at, bookings, date, hour.start)
}

pub spec fn has_work(bookings: Bookings, date: Date) -> Bool {
  any entry in bookings.entries() { entry.1.date == date }
}

pub spec fn has_work_begun(bookings: Bookings, now: Now) -> Bool {
  any entry in bookings.entries() {
    entry.1.date == now.today and entry.1.hours.start < now.minute
  }
}

// Whether this has the energy that should be saved for the home on that day.
pub spec fn is_total(saved: Exposure?, at: Acoustics, bookings: Bookings, date: Date) -> Bool {
  opaque
  total = saved else return not has_work(bookings, date)
  has_work(bookings, date)
    and total.energy == heard(at, bookings, date)
    and every entry in bookings.entries() {
      if entry.1.date == date { has_figures(at, entry.1) }
    }
}

// From today on, each home's saved totals are those of the bookings. A home that has been removed
// has none after today.
pub spec fn adds_up(state: State, today: Date) -> Bool {
  every id: Text {
    every date: Date {
      if date >= today {
        if state.homes.row(id) is not none {
          is_total(state.exposures.row((id, date)), acoustics(state, id), state.bookings, date)
        } else {
          date == today or state.exposures.row((id, date)) is none
        }
      }
    }
  }
}

pub spec fn limit_on(exposures: Exposures, id: Text, home: Home, date: Date) -> DailyLimit {
  exposures.row((id, date))?.limit_db else home.limit_db
}

// Whether each total that was saved for that day is still there, and has the same limit.
pub spec fn no_limit_changes_on(before: Exposures, after: Exposures, date: Date) -> Bool {
  every id: Text {
    if before.row((id, date)) is some(total) { after.row((id, date))?.limit_db == total.limit_db }
  }
}

// Each day is judged by its home's present limit, apart from today once its work has begun.
pub spec fn has_present_limits(state: State, now: Now) -> Bool {
  every id: Text {
    every date: Date {
      if date >= now.today and state.homes.row(id) is some(home) {
        limit_on(state.exposures, id, home, date) == home.limit_db
          or (date == now.today and has_work_begun(state.bookings, now))
      }
    }
  }
}

// No former figure applies to a minute that's still to come.
pub spec fn is_all_past(record: History, now: Now) -> Bool {
  (every machine: Text { history.is_past(levels_of(record.levels, machine), now) })
    and every id: Text {
      every face: Text { history.is_past(paths_from(record.paths.row(id), face), now) }
    }
}

// Nor does one apply to work that's booked from now on, whatever the clock says.
pub spec fn is_all_numbered(record: History) -> Bool {
  (every machine: Text {
    history.is_numbered(levels_of(record.levels, machine), record.next_revision)
  })
    and every id: Text {
      every face: Text {
        history.is_numbered(paths_from(record.paths.row(id), face), record.next_revision)
      }
    }
}

// The list that a home is held to on that date, with those for other days of the week.
pub spec fn ceilings_held(state: State, id: Text, date: Date) -> Ceilings? {
  if state.former_ceilings.row(id) is some(former) and date <= former.last_day {
    return former.ceilings
  }

  state.homes.row(id)?.ceilings
}

pub spec fn ceilings_on(state: State, id: Text, date: Date) -> [Ceiling] {
  in_force(ceilings_held(state, id, date), date)
}

pub spec fn in_force(held: Ceilings?, date: Date) -> [Ceiling] {
  opaque
  ceilings = held else return []
  ceilings.filter(ceiling => ceiling.is_on(date))
}

// Whether each home that had ceilings on that date, or had none, still has the same.
pub spec fn same_ceilings(before: State, after: State, date: Date) -> Bool {
  every id: Text {
    ceilings_held(before, id, date) is none
      or identical(ceilings_held(after, id, date), ceilings_held(before, id, date))
  }
}

// Each day is judged by its home's present ceilings, apart from today once its work has begun.
pub spec fn has_present_ceilings(state: State, now: Now) -> Bool {
  every id: Text {
    if state.former_ceilings.row(id) is some(former) and former.last_day >= now.today {
      former.last_day == now.today
        and (state.homes.row(id) is none or has_work_begun(state.bookings, now))
    }
  }
}

// Those two rules, for a change that saves or removes a home.
pub spec fn follows_ceiling_rules(before: State, after: State, now: Now) -> Bool {
  (if has_present_ceilings(before, now) { has_present_ceilings(after, now) })
    and if has_work_begun(before.bookings, now) { same_ceilings(before, after, now.today) }
}

pub spec fn is_over_ceiling(ceilings: [Ceiling], hour: Hours, energy: Int) -> Bool {
  opaque
  any ceiling in ceilings {
    ceiling.start.minute <= hour.start
      and hour.end <= ceiling.end.minute
      and energy > sound.hourly_budget(ceiling.ceiling_db)
  }
}

// Whether any minute of that hour has work that isn't yet under way.
pub spec fn has_work_to_come(bookings: Bookings, now: Now, date: Date, hour: Hours) -> Bool {
  opaque
  first = if date == now.today { max(hour.start, now.minute) } else { hour.start }
  date >= now.today and any (_, booking) in bookings.entries() {
    booking.date == date and max(first, booking.hours.start) < min(hour.end, booking.hours.end)
  }
}

// Whether no 60 minutes of that day with work still to come are over one of these ceilings.
pub spec fn is_within(
  ceilings: [Ceiling],
  at: Acoustics,
  bookings: Bookings,
  zone: Zone,
  now: Now,
  date: Date,
) -> Bool {
  opaque
  every hour: Hours {
    if is_an_hour(zone, date, hour) and has_work_to_come(bookings, now, date, hour) {
      not is_over_ceiling(ceilings, hour, heard_during(at, bookings, date, hour))
    }
  }
}

pub spec fn home_is_within(state: State, zone: Zone, now: Now, id: Text, date: Date) -> Bool {
  is_within(ceilings_on(state, id, date), acoustics(state, id), state.bookings, zone, now, date)
}

// Rule 10 in NOTES.md, which every change has to keep true.
pub spec fn keeps_ceilings(state: State, zone: Zone, now: Now) -> Bool {
  every id: Text {
    every date: Date {
      state.homes.row(id) is none or home_is_within(state, zone, now, id, date)
    }
  }
}

pub spec fn is_over(saved: Exposure?) -> Bool {
  saved is some(total) and total.energy > sound.daily_budget(total.limit_db)
}

pub spec fn loud_days(exposures: Exposures, id: Text, year: Int) -> Int {
  opaque
  exposures.entries().count(row => row.0.0 == id and row.0.1.year == year and is_over(row.1))
}

pub spec fn days_over(exposures: Exposures, id: Text, year: Int) -> [Date] {
  claim result.size == loud_days(exposures, id, year)
  claim result.all_distinct(date => date)
  claim every date: Date {
    result.has(date) == (date.year == year and is_over(exposures.row((id, date))))
  }

  exposures.entries()
    .filter(row => row.0.0 == id and row.0.1.year == year and is_over(row.1))
    .map(row => row.0.1)
}

spec fn loud_days_in(saved: Exposure?) -> Int {
  if is_over(saved) { 1 } else { 0 }
}

// A home used one loud day if this date went over its limit, and got one back if it came within it.
// No other home's count moved, and no other year's.
pub spec fn counts_follow(before: Exposures, after: Exposures, date: Date) -> Bool {
  every id: Text {
    every year: Int {
      loud_days(after, id, year) - loud_days(before, id, year)
        == if year == date.year {
          loud_days_in(after.row((id, date))) - loud_days_in(before.row((id, date)))
        } else {
          0
        }
    }
  }
}

// Past days alone may be more than the allowance, if the manager has lowered it since.
pub spec fn keeps_allowance(exposures: Exposures, id: Text, home: Home, today: Date) -> Bool {
  every date: Date {
    if date >= today and is_over(exposures.row((id, date))) {
      loud_days(exposures, id, date.year) <= home.loud_days_per_year
    }
  }
}

// What every change has to keep true of the saved totals. Rules 1 to 3 in NOTES.md rest on it.
pub spec fn is_kept(state: State, now: Now) -> Bool {
  adds_up(state, now.today)
    and has_present_limits(state, now)
    and is_all_past(state.history, now)
    and is_all_numbered(state.history)
    and (every (_, booking) in state.bookings.entries() {
      booking.next_revision <= state.history.next_revision
    })
    and every id: Text {
      if state.homes.row(id) is some(home) { keeps_allowance(state.exposures, id, home, now.today) }
    }
}

pub spec fn minutes_worked(booking: Booking, now: Now) -> Int {
  Hours { start, end } = booking.hours
  if booking.date == now.today { return max(min(end, now.minute) - start, 0) }
  if booking.date < now.today { end - start } else { 0 }
}

spec fn noise_made_today(at: Acoustics, booking: Booking, now: Now) -> Int {
  if booking.date != now.today { return 0 }
  at.figures(booking).energy_until(booking, booking.hours.start + minutes_worked(booking, now))
}

spec fn heard_so_far(at: Acoustics, bookings: Bookings, now: Now) -> Int {
  bookings.entries().sum(row => noise_made_today(at, row.1, now))
}

pub spec fn same_work_done(before: Bookings, after: Bookings, now: Now) -> Bool {
  every id: Text {
    before.row(id)?.part_done(now) == after.row(id)?.part_done(now)
  }
}

// Each minute that has been worked, on any day, keeps its level and its path to each home. That
// includes homes that have been removed.
pub spec fn same_figures_worked(before: State, after: State, now: Now) -> Bool {
  (every machine: Text {
    history.keeps_past(
      levels_of(before.history.levels, machine),
      before.machines.row(machine)?.level_db,
      levels_of(after.history.levels, machine),
      after.machines.row(machine)?.level_db,
      now,
      before.history.next_revision,
    )
  })
    and every id: Text {
      every face: Text {
        history.keeps_past(
          paths_from(before.history.paths.row(id), face),
          acoustics(before, id).path(face),
          paths_from(after.history.paths.row(id), face),
          acoustics(after, id).path(face),
          now,
          before.history.next_revision,
        )
      }
    }
}

// After a change, today's total at each home still has all that it had heard before it. If that
// had used a loud day, the day is still loud.
pub proof fn noise_made_stays(before: State, after: State, now: Now, id: Text) {
  require is_kept(before, now), is_kept(after, now), after.homes.row(id) is not none
  require same_work_done(before.bookings, after.bookings, now),
    same_figures_worked(before, after, now)
  require if has_work_begun(before.bookings, now) {
    no_limit_changes_on(before.exposures, after.exposures, now.today)
  }

  claim heard_so_far(acoustics(before, id), before.bookings, now)
    <= (after.exposures.row((id, now.today))?.energy else 0)
  claim if before.exposures.row((id, now.today)) is some(total)
      and heard_so_far(acoustics(before, id), before.bookings, now)
        > sound.daily_budget(total.limit_db) {
    is_over(after.exposures.row((id, now.today)))
  }

  if not has_work_begun(before.bookings, now) {
    sum_bounds(
      before.bookings.entries(),
      row => noise_made_today(acoustics(before, id), row.1, now),
      0,
      0,
    )
  }

  noise_made_is_heard(before, after, id, now)
}

pub proof fn work_to_come_has_present_figures(
  state: State,
  now: Now,
  id: Text,
  booking: Booking,
  minute: Int,
) {
  require is_kept(state, now)
  require booking.date > now.today or (booking.date == now.today and minute >= now.minute)
  claim acoustics(state, id).figures(booking).energy_at(booking, minute)
    == noise_per_minute(acoustics(state, id), booking)
}

// `is_kept` gives this for today and every later day.
pub spec fn day_adds_up(state: State, date: Date) -> Bool {
  every (id, _) in state.homes.entries() {
    is_total(state.exposures.row((id, date)), acoustics(state, id), state.bookings, date)
  }
}

pub spec fn is_among(homes: [(Text, Home)], id: Text) -> Bool {
  any row in homes { row.0 == id }
}

pub spec fn are_saved(state: State, homes: [(Text, Home)]) -> Bool {
  every (id, home) in homes { identical(state.homes.row(id), some(home)) }
}

pub spec fn is_measured(state: State, face: Text) -> Bool {
  every (_, home) in state.homes.entries() { home.paths.has(face) }
}

pub spec fn needs_loud_day(state: State, wanted: Booking, id: Text, home: Home) -> Bool {
  already = heard(acoustics(state, id), state.bookings, wanted.date)
  more = noise_per_minute(acoustics(state, id), wanted) * (wanted.hours.end - wanted.hours.start)
  already <= sound.daily_budget(limit_on(state.exposures, id, home, wanted.date)) < already + more
}

pub spec fn homes_made_loud(state: State, wanted: Booking) -> [Text] {
  state.homes.entries().filter(row => needs_loud_day(state, wanted, row.0, row.1)).map(row => row.0)
}

// Whether any 60 minutes that this work is in would then be over one of the home's ceilings.
pub spec fn breaks_ceiling(state: State, zone: Zone, wanted: Booking, id: Text) -> Bool {
  would_be_over(
    ceilings_on(state, id, wanted.date),
    acoustics(state, id),
    state.bookings,
    zone,
    wanted,
  )
}

pub spec fn would_be_over(
  ceilings: [Ceiling],
  at: Acoustics,
  bookings: Bookings,
  zone: Zone,
  wanted: Booking,
) -> Bool {
  opaque
  any hour: Hours {
    minutes = min(hour.end, wanted.hours.end) - max(hour.start, wanted.hours.start)
    is_an_hour(zone, wanted.date, hour)
      and minutes > 0
      and is_over_ceiling(
        ceilings,
        hour,
        heard_during(at, bookings, wanted.date, hour) + noise_per_minute(at, wanted) * minutes,
      )
  }
}

spec fn is_apart(wanted: Booking, date: Date, hours: Hours) -> Bool {
  date != wanted.date or hours.end <= wanted.hours.start or wanted.hours.end <= hours.start
}

// Whether this work misses granted quiet and its machine's other work, keeps every ceiling, and
// needs no loud day that it can't have.
pub spec fn allows(state: State, zone: Zone, wanted: Booking, may_use_loud_days: Bool) -> Bool {
  (every (_, period) in state.quiet_periods.entries() {
    period.status is not :granted or is_apart(wanted, period.date, period.hours)
  })
    and (every (_, other) in state.bookings.entries() {
      other.machine != wanted.machine or is_apart(wanted, other.date, other.hours)
    })
    and (every (id, _) in state.homes.entries() { not breaks_ceiling(state, zone, wanted, id) })
    and every (id, home) in state.homes.entries() {
      if needs_loud_day(state, wanted, id, home) {
        may_use_loud_days
          and loud_days(state.exposures, id, wanted.date.year) < home.loud_days_per_year
      }
    }
}

// `State.rules` proves that each change keeps it. These cover the time before and between them.
pub proof fn kept_by_new_diary(now: Now) { claim is_kept(State {}, now) }

pub proof fn still_kept_later(state: State, now: Now, later: Now) {
  require is_kept(state, now)
  require now.today < later.today or (now.today == later.today and now.minute <= later.minute)
  claim is_kept(state, later)
}

pub proof fn ceilings_kept_by_new_diary(zone: Zone, now: Now) {
  claim keeps_ceilings(State {}, zone, now) and has_present_ceilings(State {}, now)
}

pub proof fn ceilings_still_kept_later(state: State, zone: Zone, now: Now, later: Now) {
  require now.today < later.today or (now.today == later.today and now.minute <= later.minute)
  claim if keeps_ceilings(state, zone, now) { keeps_ceilings(state, zone, later) }
  claim if has_present_ceilings(state, now) { has_present_ceilings(state, later) }
}
