// What one home can expect to hear. It says nothing about any other home.
part proofs/accuracy, proofs/privacy

import error
import json { Json }
import time { Date }
import zone { Zone }
import server/http { Request, SignedIn }
import server/verbs { Verbs }
import ./access
import ./calendar { max_days_ahead }
import ./hourly { Heard }
import ./hours { ClockTime }
import ./site { Ceiling, Home, MachineKind }
import ./sound { Decibels }
import ./sources { sources_on }
import ./state { Booking, database, Exposure, Machines, QuietPeriod, State }
import ./terms

pub fn add_routes(edit router: http.Router<Text>) { router.read("GET /homes/:id/forecast", show) }

data Work { kind: MachineKind, face: Text, start: ClockTime, end: ClockTime }
data Quiet { start: ClockTime, end: ClockTime }

data CeilingView { start: ClockTime, end: ClockTime, ceiling_db: Decibels, loudest_db: Decibels? }
CeilingView is Json { writes_null = true }

data Day {
  date: Date,
  level_db: Decibels?,
  limit_db: Decibels,
  is_loud: Bool,
  ceilings: List<CeilingView>,
  work: List<Work>,
  quiet_periods: List<Quiet>,
}

Day is Json { writes_null = true }

data LoudDays { year: Int, allowed: Int, used: List<Date>, left: Int }

data Forecast is Json {
  address: Text,
  limit_db: Decibels,
  loud_days: List<LoudDays>,
  days: List<Day>,
}

type DayCount = Int where 1 <= it <= 31
data Wanted is http.Query { from: Date?, days: DayCount = 7 }

// Put any new logic in `forecast`, which proofs/privacy.stet covers.
fn show(caller: SignedIn<Text>, request: Request, id: Str, wanted: Wanted) -> Forecast {
  dates = wanted.dates(calendar.at(Clock.now()).today)
  years = Set.of(dates.map(date => Int(date.year))).keys()
  zone = calendar.given_zone()
  database.read(request, state => forecast(state, zone, caller, id, dates, years))
}

fn forecast(
  state: State,
  zone: Zone,
  caller: SignedIn<Text>,
  id: Str,
  dates: [Date],
  years: [Int],
) -> Forecast {
  home = access.home_to_forecast(state, caller, id)
  Forecast {
    address: home.address,
    limit_db: home.limit_db,
    loud_days: years.map(year => loud_days(state, id, year, home.loud_days_per_year)),
    days: dates.map(date => day(state, zone, id, home, date)),
  }
}

fn Wanted.dates(self, today: Date) -> List<Date> {
  first = @from else today
  error.check(
    0 <= time.days_between(today, first) <= max_days_ahead,
    "A forecast begins today, or up to {max_days_ahead} days ahead.",
    code: "bad_date",
  )
  first.through(first.plus_days(@days - 1) else panic("it's not yet the year 9998"))
}

fn loud_days(state: State, home: Str, year: Int, allowed: Int) -> LoudDays {
  used = state.loud_dates(home, year)

  // The allowance may have been lowered after those days were used.
  LoudDays { year, allowed, used, left: max(allowed - used.size, 0) }
}

// If the date has gone back, a machine may have been removed since it worked.
fn known_work(machines: Machines, bookings: [Booking]) -> List<Work> {
  bookings.sorted_by(booking => booking.hours.start).filter_map(booking => Work {
    kind: try machines.get(booking.machine)?.kind,
    face: booking.face,
    start: ClockTime(booking.hours.start),
    end: ClockTime(booking.hours.end),
  })
}

fn ceiling_views(zone: Zone, date: Date, ceilings: [Ceiling], heard: Heard) -> List<CeilingView> {
  hours = calendar.hours_on(zone, date)
  ceilings.map(ceiling => CeilingView {
    start: ceiling.start,
    end: ceiling.end,
    ceiling_db: ceiling.ceiling_db,
    loudest_db: sound.hourly_level(heard.loudest(ceiling, hours)),
  })
}

fn day(state: State, zone: Zone, id: Str, home: Home, date: Date) -> Day {
  work = known_work(state.machines, state.bookings_on(date))
  quiet_periods = state.quiet_at(id, date)
    .sorted_by(hours => hours.start)
    .map(hours => Quiet { start: ClockTime(hours.start), end: ClockTime(hours.end) })

  in_force = terms.ceilings_on(state, id, date)
  ceilings = if in_force.is_empty() {
    List<CeilingView>()
  } else {
    ceiling_views(zone, date, in_force, hourly.heard_at(state, id, home, sources_on(state, date)))
  }

  exposure = state.exposures.get((id, date))  // A day with no work has none.
  level_db = sound.daily_level(exposure?.energy else 0)
  limit_db = exposure?.limit_db else home.limit_db
  is_loud = exposure?.is_loud() else false
  Day { date, level_db, limit_db, is_loud, ceilings, work, quiet_periods }
}
