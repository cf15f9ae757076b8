// The stored data, and the rules that every change to it has to follow.
import time { Date }
import server/saved_state { Tx }
import server/store
import ./access { foreman_role, manager_role }
import ./agreement { has_present_ceilings, is_kept, is_over, keeps_ceilings, loud_days }
import ./calendar { Now }
import ./history { History }
import ./hours { Hours }
import ./site { Ceilings, Face, Home, Machine, max_faces, max_homes, max_machines }
import ./sound { DailyLimit, Energy }

pub data Booking {
  date: Date,
  hours: Hours,
  machine: Text,
  face: Text,
  foreman: Text,
  next_revision: Int = 0,  // as `History` had it when the work was booked
}

pub fn Booking.part_done(self, now: Now) -> Booking? {
  claim if result is some(part) {
    part == Booking { ..self, hours: part.hours } and part.hours.start == @hours.start
  }

  claim (result?.hours.minutes() else 0) == agreement.minutes_worked(self, now)

  if not now.has_begun(@date, @hours) { return none }
  if now.has_ended(@date, @hours) { return self }
  Booking { ..self, hours: Hours { start: @hours.start, end: now.minute } }
}

fn Booking.is_part_of(self, whole: Booking) -> Bool {
  @date == whole.date and whole.hours.start <= @hours.start and @hours.end <= whole.hours.end
}

// This is by day number, since a proof can follow a range of integers but not one of dates.
pub data BookingIndexes { day: store.Index<Int> }

pub BookingIndexes is store.Indexes<Text, Booking> {
  fn add_keys(edit self, _id: Text, booking: Booking) { @day.add(booking.date.day_number()) }
}

pub const max_bookings_per_day = 100

// What one home hears over one day. It keeps the limit, so that a later change to the home's
// figures doesn't rewrite a day whose work has begun.
pub data Exposure { energy: Energy, limit_db: DailyLimit }

pub fn Exposure.is_loud(self) -> Bool { @energy > sound.daily_budget(@limit_db) }

// A home that's removed on a day with no work has no total, so this holds its limit for that day.
// It can't be mistaken for a total, since even the faintest minute of work brings some energy.
pub fn Exposure.only_a_limit(limit_db: DailyLimit) -> Exposure { Exposure { energy: 0, limit_db } }

pub fn Exposure.is_only_a_limit(self) -> Bool { @energy == 0 }

// There's no counter of loud days that could drift. They're the rows in `loud`, and a home has one
// row for each day with work, and for the day that it's removed.
pub data ExposureIndexes {
  loud: store.Index<(Text, Int)>,  // by home and year
  day: store.Index<Date>,
}

pub ExposureIndexes is store.Indexes<(Text, Date), Exposure> {
  fn add_keys(edit self, key: (Text, Date), exposure: Exposure) {
    (home, date) = key
    @day.add(date)
    if exposure.is_loud() { @loud.add((home, date.year)) }
  }
}

// The ceilings that a home had when it was saved after a day's work had begun, or was removed. They
// hold until that day is over.
pub data FormerCeilings { ceilings: Ceilings, last_day: Date }

pub type Reason = Text where it.char_count() <= 500
pub type QuietStatus = requested | granted | declined

pub data QuietPeriod {
  date: Date,
  hours: Hours,
  home: Text,
  requester: Text,
  reason: Reason,
  status: QuietStatus,
}

pub data QuietIndexes {
  requester: store.Index<(Text, Date)>,
  waiting: store.Index<Date>,
  granted: store.Index<Date>,
}

pub QuietIndexes is store.Indexes<Text, QuietPeriod> {
  fn add_keys(edit self, _id: Text, period: QuietPeriod) {
    @requester.add((period.requester, period.date))
    if period.status is :requested { @waiting.add(period.date) }
    if period.status is :granted { @granted.add(period.date) }
  }
}

pub type Machines = store.Table<Text, Machine>
pub type Bookings = store.Table<Text, Booking, store.InMemory, BookingIndexes>

pub type State {
  pub machines: Machines = store.Table(),
  pub faces: store.Table<Text, Face> = store.Table(),
  pub homes: store.Table<Text, Home> = store.Table(),
  pub history: History = History(),
  pub former_ceilings: store.Table<Text, FormerCeilings> = store.Table(),  // by home
  pub residents: store.Table<Text, Text> = store.Table(),  // each neighbor's home, by member id
  pub bookings: Bookings = store.Table(),
  pub exposures: store.Table<(Text, Date), Exposure, store.InMemory, ExposureIndexes> =
    store.Table(),
  pub quiet_periods: store.Table<Text, QuietPeriod, store.InMemory, QuietIndexes> = store.Table(),
}

pub State is store.Tables

pub const database = saved_state.Database<State>.new()

pub fn State.bookings_on(self, date: Date) -> List<Booking> {
  claim every id: Text {
    if @bookings.row(id) is some(booking) and booking.date == date { result.has(booking) }
  }

  claim every booking in result {
    booking.date == date and any row in @bookings.entries() { row.1 == booking }
  }

  @bookings.all_with_key(it => it.day, date.day_number()).values()
}

// The same, each with its id.
pub fn State.booking_rows_on(self, date: Date) -> List<(Text, Booking)> {
  claim agreement.has_distinct_ids(result)
  claim every row in result { row.1.date == date and @bookings.entries().has(row) }
  claim every row in @bookings.entries() { row.1.date != date or result.has(row) }

  @bookings.all_with_key(it => it.day, date.day_number()).to_list()
}

pub fn State.bookings_from(self, first: Date) -> List<Booking> {
  claim every row in @bookings.entries() { row.1.date < first or result.has(row.1) }
  claim every booking in result {
    booking.date >= first and agreement.has_work(@bookings, booking.date)
  }

  @bookings.all_by(it => it.day).from(first.day_number()).values()
}

pub fn State.has_work_begun(self, now: Now) -> Bool {
  claim result == agreement.has_work_begun(@bookings, now)

  @bookings_on(now.today).any(booking => now.has_begun(booking.date, booking.hours))
}

pub fn State.granted_on(self, date: Date) -> List<QuietPeriod> {
  claim every id: Text {
    if @quiet_periods.row(id) is some(period)
        and period.date == date
        and period.status is :granted {
      result.has(period)
    }
  }

  claim every period in result {
    period.date == date
      and period.status is :granted
      and any row in @quiet_periods.entries() { row.1 == period }
  }

  @quiet_periods.all_with_key(it => it.granted, date).values()
}

// The quiet that one home has been granted.
pub fn State.quiet_at(self, home: Str, date: Date) -> List<Hours> {
  claim result
    == @quiet_periods.entries()
      .filter(row => row.1.home == home and row.1.date == date and row.1.status is :granted)
      .map(row => row.1.hours)

  granted = @quiet_periods.all_with_key(it => it.granted, date).to_list()
  own = granted.filter(row => row.1.home == home)
  spec expected = @quiet_periods.entries()
    .filter(row => row.1.home == home and row.1.date == date and row.1.status is :granted)
  prove every row in granted {
    row.1.date == date and row.1.status is :granted and @quiet_periods.entries().has(row)
  }

  prove every row in @quiet_periods.entries() {
    if row.1.date == date and row.1.status is :granted { granted.has(row) }
  }

  prove every row in own { expected.has(row) }
  prove every row in expected { own.has(row) }
  proof agreement.one_order(own, expected, (a, b) => a.0 < b.0)
  own.map(row => row.1.hours)
}

pub fn State.is_free_of_work(self, date: Date, hours: Hours) -> Bool {
  claim result == every id: Text {
    if @bookings.row(id) is some(booking) and booking.date == date {
      not booking.hours.overlaps(hours)
    }
  }

  @bookings
    .all_with_key(it => it.day, date.day_number())
    .to_list()
    .all(((_, booking)) => not booking.hours.overlaps(hours))
}

pub fn State.is_free_of_quiet(self, date: Date, hours: Hours) -> Bool {
  claim result == every id: Text {
    if @quiet_periods.row(id) is some(period)
        and period.date == date
        and period.status is :granted {
      not period.hours.overlaps(hours)
    }
  }

  @quiet_periods
    .all_with_key(it => it.granted, date)
    .to_list()
    .all(((_, period)) => not period.hours.overlaps(hours))
}

// This counts the loud days that are booked, as well as those that are past.
pub fn State.loud_days_used(self, home: Str, year: Int) -> Int {
  claim result == min(loud_days(@exposures, home, year), 1 << 50)  // The store counts no higher.

  used = @exposures.count_by(it => it.loud, (home, year))
  proof agreement.index_counts_loud_days(@exposures, home, year)
  used
}

pub fn State.loud_dates(self, home: Str, year: Int) -> List<Date> {
  spec over = agreement.days_over(@exposures, home, year)
  claim result.size == over.size and result == over.sorted()

  dates = @exposures.all_with_key(it => it.loud, (home, year)).keys().map(((_, date)) => date)
  proof agreement.index_counts_loud_days(@exposures, home, year)
  prove every date: Date { dates.has(date) == over.has(date) }
  proof agreement.sorts_alike(dates, over, dates.sorted(), over.sorted())
  dates.sorted()
}

// What each home hears on that day, even one that has since been removed.
pub fn State.totals_on(self, date: Date) -> List<((Text, Date), Exposure)> {
  @exposures
    .all_with_key(it => it.day, date)
    .to_list()
    .filter(((_, exposure)) => not exposure.is_only_a_limit())
}

pub fn State.set_exposure(edit self, home: Str, date: Date, exposure: Exposure?) {
  // A day counts once if it's loud, and otherwise not at all, however often it's saved.
  claim agreement.counts_follow(old @exposures, @exposures, date)
  claim @exposures.row((home, date)) == exposure
  claim identical(self, State { ..old self, exposures: @exposures })
  claim @exposures.differs_only_at(old @exposures, (home, date))

  if exposure is some(total) {
    @exposures.put((home, date), total)
  } else {
    @exposures.remove((home, date))
  }
}

pub State is saved_state.Stored {
  keeps_members = true

  fn rules(before: State, after: State, edit tx: Tx) {
    // A new table won't compile until it's listed here.
    State {
      machines: _,
      faces: _,
      homes: _,
      history: _,
      former_ceilings: _,
      residents,
      bookings: _,
      exposures: _,
      quiet_periods: _,
    } = after

    same_residents = residents.all_changes(before.residents, (_, _, _) => false)
    tx.guard_rule(
      "only the manager says who lives where",
      same_residents or tx.role >= manager_role,
    )

    figure_rules(before, after, edit tx)
    booking_rules(before, after, edit tx)
    loud_day_rules(before, after, edit tx)
    quiet_rules(before, after, edit tx)

    // Work or quiet may be saved first, so this takes two rules. They're only proved of each route
    // if they stand here, and not in a helper.
    work_is_clear = after.bookings.all_changes(before.bookings, (_, earlier, saved) => {
      booking = saved else return true
      if earlier is some(whole) and booking.is_part_of(whole) { return true }
      after.is_free_of_quiet(booking.date, booking.hours)
    })

    kept_work_is_clear = tx.keeps_rule("no work is booked in a granted quiet period", work_is_clear)
    proved require kept_work_is_clear

    quiet_is_clear = after.quiet_periods.all_changes(before.quiet_periods, (_, _, saved) => {
      period = saved else return true
      period.status is not :granted or after.is_free_of_work(period.date, period.hours)
    })

    kept_quiet_is_clear =
      tx.keeps_rule("no quiet period is granted over booked work", quiet_is_clear)
    proved require kept_quiet_is_clear

    // Otherwise work could be let in by moving a granted period, or by declining it after all.
    is_final = after.quiet_periods.all_changes(before.quiet_periods, (_, earlier, later) => {
      (some(was), some(period)) = (earlier, later) else return true
      was.status is :requested and period == QuietPeriod { ..was, status: period.status }
    })

    kept_final = tx.keeps_rule("a request for quiet only changes by being decided, once", is_final)
    proved require kept_final

    // Or by deleting it.
    by_requester = after.quiet_periods.all_changes(before.quiet_periods, (_, earlier, later) => {
      match (earlier, later) {
        (none, some(period)) => period.requester == tx.user_id
        (some(period), none) => if before.residents.get(period.requester) == period.home {
          period.requester == tx.user_id
        } else {
          tx.role >= manager_role
        }
        else => true
      }
    })

    kept_by_requester = tx.keeps_rule(
      "only its requester adds or withdraws quiet, or the manager withdraws it once they've left",
      by_requester,
    )
    proved require kept_by_requester

    by_own_foreman = after.bookings.all_old_rows(before.bookings, booking => {
      booking.foreman == tx.user_id or tx.role >= manager_role
    })

    kept_by_own_foreman =
      tx.keeps_rule("only its foreman or the manager changes a booking", by_own_foreman)
    proved require kept_by_own_foreman

    now = calendar.at(tx.now)
    same_work = after.bookings.all_changes(before.bookings, (_, earlier, later) => {
      earlier?.part_done(now) == later?.part_done(now)
    })

    kept_same_work = tx.keeps_rule("work that has been done never changes", same_work)
    proved require kept_same_work

    same_totals =
      after.exposures.all_changes(before.exposures, ((_, date), _, _) => date >= now.today)
    kept_same_totals = tx.keeps_rule("a past day's totals never change", same_totals)
    proved require kept_same_totals

    keeps_today = after.exposures.all_changes(before.exposures, ((id, date), earlier, later) => {
      date != now.today
        or after.homes.has(id)
        or (earlier is none and later?.is_only_a_limit() == true)
    })

    kept_today = tx.keeps_rule("a home that's removed keeps today's total", keeps_today)
    proved require kept_today

    same_limit = after.exposures.all_changes(before.exposures, ((_, date), earlier, later) => {
      date != now.today
        or earlier is none
        or later?.limit_db == earlier?.limit_db
        or not before.has_work_begun(now)
    })

    kept_same_limit = tx.keeps_rule("once work has begun, today's limits never change", same_limit)
    proved require kept_same_limit

    // Checking the totals as the server runs would mean adding up each day twice, so that's only
    // proved. `agreement.noise_made_stays` draws rule 7 for today's totals from these lines.
    if not tx.skips_proof {
      proved require if is_kept(before, now) { is_kept(after, now) }
      proved require agreement.same_work_done(before.bookings, after.bookings, now)
      proved require agreement.same_figures_worked(before, after, now)
      proved require if agreement.has_work_begun(before.bookings, now) {
        agreement.same_limits(before.exposures, after.exposures, now.today)
      }

      zone = calendar.given_zone()
      proved require if is_kept(before, now) and keeps_ceilings(before, zone, now) {
        keeps_ceilings(after, zone, now)
      }

      proved require if has_present_ceilings(before, now) { has_present_ceilings(after, now) }
      proved require if agreement.has_work_begun(before.bookings, now) {
        agreement.same_ceilings(before, after, now.today)
      }
    }
  }
}

inline fn figure_rules(before: State, after: State, edit tx: Tx) {
  unchanged = after.machines.all_changes(before.machines, (_, _, _) => false)
    and after.faces.all_changes(before.faces, (_, _, _) => false)
    and after.homes.all_changes(before.homes, (_, _, _) => false)
    and after.former_ceilings.all_changes(before.former_ceilings, (_, _, _) => false)
    and after.history.next_revision == before.history.next_revision
  tx.guard_rule("only the manager changes the figures", unchanged or tx.role >= manager_role)

  within_limits = after.machines.size() <= max_machines
    and after.faces.size() <= max_faces
    and after.homes.size() <= max_homes
  tx.guard_rule(
    "the site stays within its size limits",
    within_limits,
    message: "A site has at most 200 machines, 50 faces and 100 homes.",
  )
}

inline fn booking_rules(before: State, after: State, edit tx: Tx) {
  by_foreman = after.bookings.all_changes(before.bookings, (_, _, _) => tx.role >= foreman_role)
  tx.guard_rule("only a foreman or the manager books work", by_foreman)

  within_limit = after.bookings.all_new_values(
    before.bookings,
    booking => booking.date,
    date => after.bookings.count_by(it => it.day, date.day_number()) <= max_bookings_per_day,
  )
  tx.guard_rule("a day has at most 100 bookings", within_limit)
}

inline fn loud_day_rules(before: State, after: State, edit tx: Tx) {
  within_allowance = after.exposures.all_changes(before.exposures, ((id, date), _, exposure) => {
    if exposure?.is_loud() != true { return true }
    after.homes.get(id) is some(home)
      and after.loud_days_used(id, date.year) <= home.loud_days_per_year
  })

  tx.guard_rule("a loud day is within its home's allowance", within_allowance)
}

inline fn quiet_rules(before: State, after: State, edit tx: Tx) {
  by_manager = after.quiet_periods.all_changes(before.quiet_periods, (_, earlier, later) => {
    later is none or (earlier is none and later?.status == :requested) or tx.role >= manager_role
  })

  tx.guard_rule("only the manager decides on a quiet period", by_manager)
}
