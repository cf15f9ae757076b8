// The stored data. rules.stet has the rules that every change to it has to follow.
part rules

import time { Date }
import server/saved_state
import server/store
import ./agreement { is_over, loud_days }
import ./calendar { Now }
import ./history { History }
import ./hours { Hours }
import ./site { Ceilings, Face, Home, Machine }
import ./sound { DailyLimit, Energy }

pub data Booking {
  date: Date,
  hours: Hours,
  machine: Text,
  face: Text,
  foreman: Text,
  next_revision: Int = 0,  // as `History` had it when the work was booked
}

pub fn Booking.part_done(self, now: Now) -> Booking? {
  claim if result is some(part) {
    part == Booking { ..self, hours: part.hours } and part.hours.start == @hours.start
  }

  claim (result?.hours.minutes() else 0) == agreement.minutes_worked(self, now)

  if not now.has_begun(@date, @hours) { return none }
  if now.has_ended(@date, @hours) { return self }
  Booking { ..self, hours: Hours { start: @hours.start, end: now.minute } }
}

// This is by day number, since a proof can follow a range of integers but not one of dates.
pub data BookingIndexes { day: store.Index<Int> }

pub BookingIndexes is store.Indexes<Text, Booking> {
  fn add_keys(edit self, _id: Text, booking: Booking) { @day.add(booking.date.day_number()) }
}

pub const max_bookings_per_day = 100

// What one home hears over one day. It keeps the limit, so that a later change to the home's
// figures doesn't rewrite a day whose work has begun.
pub data Exposure { energy: Energy, limit_db: DailyLimit }

pub fn Exposure.is_loud(self) -> Bool { @energy > sound.daily_budget(@limit_db) }

// A home that's removed on a day with no work has no total, so this holds its limit for that day.
// It can't be mistaken for a total, since even the faintest minute of work brings some energy.
pub fn Exposure.only_a_limit(limit_db: DailyLimit) -> Exposure { Exposure { energy: 0, limit_db } }

pub fn Exposure.is_only_a_limit(self) -> Bool { @energy == 0 }

// There's no counter of loud days that could drift. They're the rows in `loud`, and a home has one
// row for each day with work, and for the day that it's removed.
pub data ExposureIndexes {
  loud: store.Index<(Text, Int)>,  // by home and year
  day: store.Index<Date>,
}

pub ExposureIndexes is store.Indexes<(Text, Date), Exposure> {
  fn add_keys(edit self, key: (Text, Date), exposure: Exposure) {
    (home, date) = key
    @day.add(date)
    if exposure.is_loud() { @loud.add((home, date.year)) }
  }
}

// The ceilings that a home had when it was saved after a day's work had begun, or was removed. They
// hold until that day is over.
pub data FormerCeilings { ceilings: Ceilings, last_day: Date }

pub type Reason = Text where it.char_count() <= 500
pub type QuietStatus = requested | granted | declined

pub data QuietPeriod {
  date: Date,
  hours: Hours,
  home: Text,
  requester: Text,
  reason: Reason,
  status: QuietStatus,
}

pub data QuietIndexes {
  requester: store.Index<(Text, Date)>,
  waiting: store.Index<Date>,
  granted: store.Index<Date>,
}

pub QuietIndexes is store.Indexes<Text, QuietPeriod> {
  fn add_keys(edit self, _id: Text, period: QuietPeriod) {
    @requester.add((period.requester, period.date))
    if period.status is :requested { @waiting.add(period.date) }
    if period.status is :granted { @granted.add(period.date) }
  }
}

pub type Machines = store.Table<Text, Machine>
pub type Bookings = store.Table<Text, Booking, store.InMemory, BookingIndexes>

pub type State {
  pub machines: Machines = store.Table(),
  pub faces: store.Table<Text, Face> = store.Table(),
  pub homes: store.Table<Text, Home> = store.Table(),
  pub history: History = History(),
  pub former_ceilings: store.Table<Text, FormerCeilings> = store.Table(),  // by home
  pub residents: store.Table<Text, Text> = store.Table(),  // each neighbor's home, by member id
  pub bookings: Bookings = store.Table(),
  pub exposures: store.Table<(Text, Date), Exposure, store.InMemory, ExposureIndexes> =
    store.Table(),
  pub quiet_periods: store.Table<Text, QuietPeriod, store.InMemory, QuietIndexes> = store.Table(),
}

pub State is store.Tables

pub const database = saved_state.Database<State>.new()

pub fn State.bookings_on(self, date: Date) -> List<Booking> {
  claim every id: Text {
    if @bookings.row(id) is some(booking) and booking.date == date { result.has(booking) }
  }

  claim every booking in result {
    booking.date == date and any row in @bookings.entries() { row.1 == booking }
  }

  @bookings.all_with_key(it => it.day, date.day_number()).values()
}

// The same, each with its id.
pub fn State.booking_rows_on(self, date: Date) -> List<(Text, Booking)> {
  claim agreement.has_distinct_ids(result)
  claim every row in result { row.1.date == date and @bookings.entries().has(row) }
  claim every row in @bookings.entries() { row.1.date != date or result.has(row) }

  @bookings.all_with_key(it => it.day, date.day_number()).to_list()
}

pub fn State.bookings_from(self, first: Date) -> List<Booking> {
  claim every row in @bookings.entries() { row.1.date < first or result.has(row.1) }
  claim every booking in result {
    booking.date >= first and agreement.has_work(@bookings, booking.date)
  }

  @bookings.all_by(it => it.day).from(first.day_number()).values()
}

pub fn State.has_work_begun(self, now: Now) -> Bool {
  claim result == agreement.has_work_begun(@bookings, now)

  @bookings_on(now.today).any(booking => now.has_begun(booking.date, booking.hours))
}

pub fn State.granted_on(self, date: Date) -> List<QuietPeriod> {
  claim every id: Text {
    if @quiet_periods.row(id) is some(period)
        and period.date == date
        and period.status is :granted {
      result.has(period)
    }
  }

  claim every period in result {
    period.date == date
      and period.status is :granted
      and any row in @quiet_periods.entries() { row.1 == period }
  }

  @quiet_periods.all_with_key(it => it.granted, date).values()
}

// The quiet that one home has been granted.
pub fn State.quiet_at(self, home: Str, date: Date) -> List<Hours> {
  claim result
    == @quiet_periods.entries()
      .filter(row => row.1.home == home and row.1.date == date and row.1.status is :granted)
      .map(row => row.1.hours)

  granted = @quiet_periods.all_with_key(it => it.granted, date).to_list()
  own = granted.filter(row => row.1.home == home)
  spec expected = @quiet_periods.entries()
    .filter(row => row.1.home == home and row.1.date == date and row.1.status is :granted)
  prove every row in granted {
    row.1.date == date and row.1.status is :granted and @quiet_periods.entries().has(row)
  }

  prove every row in @quiet_periods.entries() {
    if row.1.date == date and row.1.status is :granted { granted.has(row) }
  }

  prove every row in own { expected.has(row) }
  prove every row in expected { own.has(row) }
  proof agreement.one_order(own, expected, (a, b) => a.0 < b.0)
  own.map(row => row.1.hours)
}

pub fn State.is_free_of_work(self, date: Date, hours: Hours) -> Bool {
  claim result == every id: Text {
    if @bookings.row(id) is some(booking) and booking.date == date {
      not booking.hours.overlaps(hours)
    }
  }

  @bookings
    .all_with_key(it => it.day, date.day_number())
    .to_list()
    .all(((_, booking)) => not booking.hours.overlaps(hours))
}

pub fn State.is_free_of_quiet(self, date: Date, hours: Hours) -> Bool {
  claim result == every id: Text {
    if @quiet_periods.row(id) is some(period)
        and period.date == date
        and period.status is :granted {
      not period.hours.overlaps(hours)
    }
  }

  @quiet_periods
    .all_with_key(it => it.granted, date)
    .to_list()
    .all(((_, period)) => not period.hours.overlaps(hours))
}

// This counts the loud days that are booked, as well as those that are past.
pub fn State.loud_days_used(self, home: Str, year: Int) -> Int {
  claim result == min(loud_days(@exposures, home, year), 1 << 50)  // The store counts no higher.

  used = @exposures.count_by(it => it.loud, (home, year))
  proof agreement.index_counts_loud_days(@exposures, home, year)
  used
}

pub fn State.loud_dates(self, home: Str, year: Int) -> List<Date> {
  spec over = agreement.days_over(@exposures, home, year)
  claim result.size == over.size and result == over.sorted()

  dates = @exposures.all_with_key(it => it.loud, (home, year)).keys().map(((_, date)) => date)
  proof agreement.index_counts_loud_days(@exposures, home, year)
  prove every date: Date { dates.has(date) == over.has(date) }
  proof agreement.sorts_alike(dates, over, dates.sorted(), over.sorted())
  dates.sorted()
}

// What each home hears on that day, even one that has since been removed.
pub fn State.totals_on(self, date: Date) -> List<((Text, Date), Exposure)> {
  @exposures
    .all_with_key(it => it.day, date)
    .to_list()
    .filter(((_, exposure)) => not exposure.is_only_a_limit())
}

pub fn State.set_exposure(edit self, home: Str, date: Date, exposure: Exposure?) {
  // A day counts once if it's loud, and otherwise not at all, however often it's saved.
  claim agreement.counts_follow(old @exposures, @exposures, date)
  claim @exposures.row((home, date)) == exposure
  claim identical(self, State { ..old self, exposures: @exposures })
  claim @exposures.differs_only_at(old @exposures, (home, date))

  if exposure is some(total) {
    @exposures.put((home, date), total)
  } else {
    @exposures.remove((home, date))
  }
}
