// Adds up what each home hears, and books work against those totals.
import error
import json { Json }
import time { Date }
import zone { Zone }
import server/http { Response }
import ./agreement {
  Acoustics, acoustics, allows, are_saved, is_among, home_is_within, keeps_ceilings, day_adds_up,
  is_kept, is_measured, is_total, loud_days, same_limits,
}
import ./calendar { Now }
import ./history { FormerPaths, Formers }
import ./hourly { Margins }
import ./planning { Listener, Refusal, Situation }
import ./site { Home }
import ./situations
import ./sound { Energy, MachineLevel, SoundPath }
import ./state { Booking, Bookings, Exposure, Machines, State }

// An accepted booking comes with the homes at which it uses a loud day.
pub type Outcome = accepted(List<Text>) | refused(Refusal)

pub fn book(
  edit state: State,
  zone: Zone,
  id: Str,
  booking: Booking,
  may_use_loud_days: Bool,
) -> Outcome {
  proved require booking.next_revision == state.history.next_revision
  claim every now: Now {
    if succeeds and now.today <= booking.date and is_kept(old state, now) { is_kept(state, now) }
  }

  claim if day_adds_up(old state, booking.date) { succeeds == is_measured(old state, booking.face) }

  claim if succeeds and day_adds_up(old state, booking.date) {
    (result is :accepted(_)) == allows(old state, zone, booking, may_use_loud_days)
  }

  claim every date: Date {
    if succeeds { same_limits(old state.exposures, state.exposures, date) }
  }

  claim identical(state, State {
    ..old state,
    bookings: state.bookings,
    exposures: state.exposures,
  })

  claim if succeeds and result is :refused(_) { identical(state, old state) }
  claim if succeeds and result is :accepted(_) {
    (old state).bookings.row(id) is none
      and state.bookings.row(id) == booking
      and state.bookings.differs_only_at(old state.bookings, id)
  }

  claim if succeeds and day_adds_up(old state, booking.date) and result is :accepted(homes) {
    homes == agreement.homes_made_loud(old state, booking)
  }

  // Each of the homes that it names uses exactly one loud day, and no other home uses any.
  claim if succeeds
      and day_adds_up(old state, booking.date)
      and agreement.is_all_numbered(old state.history)
      and result is :accepted(homes) {
    every home: Text {
      every year: Int {
        loud_days(state.exposures, home, year) - loud_days(old state.exposures, home, year)
          == if homes.has(home) and year == booking.date.year { 1 } else { 0 }
      }
    }
  }

  margins = hourly.margins_on(state, zone, booking.date)
  facts = situations.gather(state, zone, booking, may_use_loud_days, margins)
  if facts.refusal(booking.hours) is some(refusal) { return :refused(refusal) }

  add_work(edit state, id, booking)
  :accepted(facts.homes_made_loud(booking.hours))
}

fn add_work(edit state: State, id: Str, booking: Booking) {
  proved require booking.next_revision == state.history.next_revision
  proved require state.machines.row(booking.machine) is not none
    and is_measured(state, booking.face)
  proved require every (home_id, home) in state.homes.entries() {
    if day_adds_up(state, booking.date)
        and agreement.needs_loud_day(state, booking, home_id, home) {
      loud_days(state.exposures, home_id, booking.date.year) < home.loud_days_per_year
    }
  }

  claim every now: Now {
    if succeeds and now.today <= booking.date and is_kept(old state, now) { is_kept(state, now) }
  }

  claim if day_adds_up(old state, booking.date) { succeeds }
  claim every date: Date {
    if succeeds { same_limits(old state.exposures, state.exposures, date) }
  }

  claim identical(state, State {
    ..old state,
    bookings: state.bookings,
    exposures: state.exposures,
  })

  claim (old state).bookings.row(id) is none
    and state.bookings.row(id) == booking
    and state.bookings.differs_only_at(old state.bookings, id)

  claim if succeeds
      and day_adds_up(old state, booking.date)
      and agreement.is_all_numbered(old state.history) {
    every home: Text {
      every year: Int {
        loud_days(state.exposures, home, year) - loud_days(old state.exposures, home, year)
          == if agreement.homes_made_loud(old state, booking).has(home)
              and year == booking.date.year {
                1
              } else {
                0
              }
      }
    }
  }

  prove every (_, home) in state.homes.entries() {
    every (_, other) in state.bookings.entries() {
      if day_adds_up(state, booking.date) and other.date == booking.date {
        state.machines.row(other.machine) is not none and home.paths.has(other.face)
      }
    }
  }

  state.bookings.insert(id, booking)
  prove if day_adds_up(old state, booking.date) {
    can_total(state.machines, state.bookings, state.homes.entries(), booking.date)
  }

  proof agreement.other_days_stand(old state.bookings, state.bookings, id, booking.date)
  total_day(edit state, booking.date, state.homes.all().to_list(), keeps_limits: true)

  prove every home: Text {
    if agreement.is_all_numbered(old state.history) {
      agreement.heard(acoustics(old state, home), state.bookings, booking.date)
        == agreement.heard(acoustics(old state, home), old state.bookings, booking.date)
          + agreement.noise_per_minute(acoustics(old state, home), booking)
            * (booking.hours.end - booking.hours.start)
    }
  } by {
    if agreement.is_all_numbered(old state.history) {
      history.new_work_is_plain(acoustics(old state, home).figures(booking), booking)
    }

    agreement.heard_follows(
      acoustics(old state, home),
      old state.bookings,
      state.bookings,
      id,
      booking.date,
    )
  }

  prove agreement.has_work(state.bookings, booking.date)
  prove every (home_id, home) in state.homes.entries() {
    state.exposures.row((home_id, booking.date))?.limit_db
      == agreement.limit_on(old state.exposures, home_id, home, booking.date)
  }

  // The day goes over its limit at just the homes that needed a loud day.
  prove every (home_id, home) in state.homes.entries() {
    if day_adds_up(old state, booking.date) and agreement.is_all_numbered(old state.history) {
      (agreement.is_over(state.exposures.row((home_id, booking.date)))
          == (agreement.is_over((old state).exposures.row((home_id, booking.date)))
            or agreement.needs_loud_day(old state, booking, home_id, home)))
        and not (agreement.is_over((old state).exposures.row((home_id, booking.date)))
          and agreement.needs_loud_day(old state, booking, home_id, home))
    }
  }
}

// Work that's under way is cut short, and the part that was done is kept and returned.
pub fn cancel(edit state: State, now: Now, id: Str) -> Booking? {
  claim if is_kept(old state, now) and is_yet_to_begin(old state, now, id) { succeeds }
  claim if succeeds and is_kept(old state, now) { is_kept(state, now) }
  claim if succeeds and agreement.has_work_begun(old state.bookings, now) {
    same_limits(old state.exposures, state.exposures, now.today)
  }

  claim identical(state, State {
    ..old state,
    bookings: state.bookings,
    exposures: state.exposures,
  })

  claim every zone: Zone {
    if succeeds and keeps_ceilings(old state, zone, now) { keeps_ceilings(state, zone, now) }
  } by {
    if succeeds {
      agreement.canceling_keeps_ceilings(old state, state, zone, id, now)
    }
  }

  // What was still to come is gone, and nobody else's work is touched.
  claim if succeeds {
    result == (old state).bookings.row(id)?.part_done(now)
      and state.bookings.row(id) == result
      and state.bookings.differs_only_at(old state.bookings, id)
  }

  booking = error.found(state.bookings.get(id))
  if now.has_ended(booking.date, booking.hours) {
    fail error.conflict("That work has been done.", code: "already_worked")
  }

  prove if is_kept(state, now) {
    can_total(state.machines, state.bookings, state.homes.entries(), booking.date)
  }

  done = booking.part_done(now)
  if done is some(part) { state.bookings.put(id, part) } else { state.bookings.remove(id) }
  proof agreement.other_days_stand(old state.bookings, state.bookings, id, booking.date)
  total_day(edit state, booking.date, state.homes.all().to_list(), keeps_limits: true)

  prove every at: Acoustics {
    agreement.heard(at, state.bookings, booking.date)
      <= agreement.heard(at, old state.bookings, booking.date)
  } by {
    if done is some(part) {
      history.part_is_no_louder(at.figures(booking), part, booking)
    }

    agreement.heard_follows(at, old state.bookings, state.bookings, id, booking.date)
  }

  check_reopened_day(state, booking.date)
  done
}

pub spec fn is_yet_to_begin(state: State, now: Now, id: Text) -> Bool {
  state.bookings.row(id) is some(booking) and agreement.minutes_worked(booking, now) == 0
}

// The diary as it would be if a booking that hasn't begun weren't there.
pub fn without(state: State, now: Now, id: Str) -> State {
  proved require is_yet_to_begin(state, now, id)
  claim if is_kept(state, now) { succeeds and is_kept(result, now) }
  claim if succeeds {
    result.bookings.row(id) is none and agreement.only_booking_differs(state, result, id)
  }

  claim every key: (Text, Date) {
    if succeeds and state.bookings.row(id)?.date != key.1 {
      result.exposures.row(key) == state.exposures.row(key)
    }
  }

  claim if succeeds and agreement.has_work_begun(state.bookings, now) {
    same_limits(state.exposures, result.exposures, now.today)
  }

  claim every zone: Zone {
    if succeeds and keeps_ceilings(state, zone, now) { keeps_ceilings(result, zone, now) }
  }

  var rest = copy state
  _ = cancel(edit rest, now, id)
  rest
}

// An allowance may be lowered once a loud day is past, and that day may then come round again.
pub fn check_reopened_day(state: State, date: Date) {
  claim every now: Now {
    if now.today <= date and is_kept(state, now) { succeeds }
  }

  for id in state.homes.all().keys() {
    if state.exposures.get((id, date))?.is_loud() == true
        and state.homes.get(id) is some(home)
        and state.loud_days_used(id, date.year) > home.loud_days_per_year {
      refusal = error.conflict(
        "The date has gone back to a day that needs more loud days than this home now allows.",
        code: "clock_went_back",
      )
      fail error.with_field(refusal, "homes.{id}")
    }
  }
}

// Whether this day's saved totals are all that new work has to fit. Once the clock has gone back,
// they may be out of date or over an allowance, or the day's work may have lost a figure.
pub fn is_sound(state: State, date: Date) -> Bool {
  claim every now: Now {
    if now.today <= date and is_kept(state, now) { result }
  }

  homes = state.homes.all().to_list()
  var draft = copy state
  {
    check_reopened_day(state, date)

    // allow(lost-edit): it's a dry run
    total_day(edit draft, date, homes, keeps_limits: true)
  } catch _ {
    return false
  }

  homes.all(((id, _)) => {
    draft.exposures.get((id, date))?.energy == state.exposures.get((id, date))?.energy
  })
}

// Whether the day could be added up with this work in it, and would be within every allowance.
pub fn can_take(state: State, work: Booking) -> Bool {
  var draft = copy state

  // allow(lost-edit): it's a dry run
  draft.bookings.insert("trial", work)
  {
    total_day(edit draft, work.date, state.homes.all().to_list(), keeps_limits: true)
    check_reopened_day(draft, work.date)
  } catch _ {
    return false
  }

  true
}

// Adds up today and every later day again at these homes, after a change to the figures. It fails
// if the booked work no longer fits, and the manager then has to cancel some of it first.
pub fn reassess(edit state: State, zone: Zone, now: Now, homes: [(Text, Home)]) {
  proved require are_saved(state, homes)
  claim identical(state, State { ..old state, exposures: state.exposures })
  claim every date: Date {
    if succeeds and is_due(state, now.today, date) {
      are_totaled(state, homes, date)
        and have_limits(
          old state.exposures,
          state.exposures,
          homes,
          date,
          date == now.today and agreement.has_work_begun(state.bookings, now),
        )
    }
  }

  claim every key: (Text, Date) {
    (is_among(homes, key.0) and is_due(state, now.today, key.1))
      or state.exposures.row(key) == (old state).exposures.row(key)
  }

  claim every id: Text {
    every year: Int {
      is_among(homes, id)
        or loud_days(state.exposures, id, year) == loud_days(old state.exposures, id, year)
    }
  }

  claim if succeeds {
    every (id, home) in homes {
      every date: Date {
        if is_due(state, now.today, date) and agreement.is_over(state.exposures.row((id, date))) {
          loud_days(state.exposures, id, date.year) <= home.loud_days_per_year
        }
      }
    }
  }

  claim if succeeds and agreement.has_work_begun(old state.bookings, now) {
    same_limits(old state.exposures, state.exposures, now.today)
  }

  claim if succeeds {
    every (id, _) in homes {
      every date: Date { home_is_within(state, zone, now, id, date) }
    }
  }

  dates = dates_due(state, now.today)
  has_begun = state.has_work_begun(now)
  for at, date in dates {
    invariant every (id, home) in homes {
      if has_begun {
        agreement.limit_on(state.exposures, id, home, now.today)
          == agreement.limit_on(old state.exposures, id, home, now.today)
      }
    }

    invariant every day in dates[..at] {
      have_limits(old state.exposures, state.exposures, homes, day, has_begun and day == now.today)
    }

    invariant every day in dates[..at] { are_totaled(state, homes, day) }

    total_day(edit state, date, homes, keeps_limits: has_begun and date == now.today)
  }

  check_ceilings(state, zone, now, homes, dates)

  // This waits until every day is done, since one may give back the loud day that another needs.
  for (id, home) in homes { check_allowance(state, id, home, dates) }
}

data OverCeiling is Json { error: Refusal, message: Text, homes: List<Text>, dates: List<Date> }

// Finished work alone is never in the way, since nobody could cancel it.
fn check_ceilings(state: State, zone: Zone, now: Now, homes: [(Text, Home)], dates: [Date]) {
  proved require are_saved(state, homes)
  claim succeeds == every date in dates {
    every (id, _) in homes { home_is_within(state, zone, now, id, date) }
  }

  var homes_over = Set<Text>(), dates_over = List<Date>()
  for at, date in dates {
    invariant dates_over.is_empty() == every done in dates[..at] {
      every (id, _) in homes { home_is_within(state, zone, now, id, done) }
    }

    over = hourly.homes_over(state, zone, now, homes, date)
    if over.is_empty() { continue }
    homes_over.extend(over)
    dates_over.push(date)
  }

  if dates_over.is_empty() { return }

  reply = OverCeiling {
    error: :over_ceiling,
    message: "Work that's still to come would go over an hourly ceiling. Cancel it first.",
    homes: homes_over.keys().sorted(),
    dates: dates_over.sorted(),
  }

  // Only a failure can leave a change half done, and this one has no place for lists.
  refusal = error.conflict(code: "over_ceiling")
  fail error.with_attachment(refusal, "reply", json.encode(reply).into_bytes())
}

// Answers a refusal that came with a reply of its own, and passes any other on.
pub fn attached_reply(refusal: error.Error) -> Response {
  [(_, body)] = refusal.attachments() else fail refusal
  http.json(refusal.status, body.utf8() else panic("it's JSON"))
}

fn check_allowance(state: State, id: Str, home: Home, dates: [Date]) {
  claim succeeds == every date in dates {
    if agreement.is_over(state.exposures.row((id, date))) {
      loud_days(state.exposures, id, date.year) <= home.loud_days_per_year
    }
  }

  for date in dates {
    is_loud = state.exposures.get((id, date))?.is_loud() else false
    if is_loud and state.loud_days_used(id, date.year) > home.loud_days_per_year {
      refusal = error.conflict(
        "The work booked in {date.year} would need more loud days than this home allows.",
        code: "no_loud_days_left",
      )
      fail error.with_field(refusal, "homes.{id}")
    }
  }
}

// Today is due even if it has no work, since a home that was removed earlier today still has its
// total from then.
spec fn is_due(state: State, today: Date, date: Date) -> Bool {
  date == today or (date > today and agreement.has_work(state.bookings, date))
}

fn dates_due(state: State, today: Date) -> List<Date> {
  claim every date: Date { result.has(date) == is_due(state, today, date) }

  var dates = Set.of(state.bookings_from(today).map(booking => booking.date))
  dates.add(today)
  dates.keys()
}

spec fn are_totaled(state: State, homes: [(Text, Home)], date: Date) -> Bool {
  every (id, _) in homes {
    is_total(state.exposures.row((id, date)), acoustics(state, id), state.bookings, date)
  }
}

// Whether each of their totals has the limit that the day had before, or else the present one.
spec fn have_limits(
  before: agreement.Exposures,
  after: agreement.Exposures,
  homes: [(Text, Home)],
  date: Date,
  keeps_limits: Bool,
) -> Bool {
  every (id, home) in homes {
    if after.row((id, date)) is some(total) {
      total.limit_db
        == if keeps_limits { agreement.limit_on(before, id, home, date) } else { home.limit_db }
    }
  }
}

spec fn can_total(
  machines: Machines,
  bookings: Bookings,
  homes: [(Text, Home)],
  date: Date,
) -> Bool {
  every (_, home) in homes {
    every (_, booking) in bookings.entries() {
      booking.date != date
        or (machines.row(booking.machine) is not none and home.paths.has(booking.face))
    }
  }
}

data Source { booking: Booking, level: MachineLevel, former_levels: Formers<MachineLevel> }

spec fn Source.is_of(self, state: State, booking: Booking) -> Bool {
  @booking == booking
    and state.machines.row(booking.machine)?.level_db == @level
    and identical(@former_levels.value, history.levels_of(state.history.levels, booking.machine))
}

fn sources_of(state: State, rows: [(Text, Booking)]) -> List<Source> {
  claim succeeds == every (_, booking) in rows { state.machines.row(booking.machine) is not none }
  claim if succeeds {
    result.size == rows.size and every i in 0..rows.size { result[i].is_of(state, rows[i].1) }
  }

  var sources = List<Source>()
  for (_, booking) in rows {
    machine = state.machines.get(booking.machine) else fail error.conflict(
      "The date has gone back to work whose machine has since been removed.",
      code: "clock_went_back",
    )
    former_levels = state.history.former_levels(booking.machine)
    sources.push(Source { booking, level: machine.level_db, former_levels })
  }

  sources
}

// Works out each home's total afresh from the day's bookings. Unless it keeps the limits that the
// day has, it takes the homes' present ones.
fn total_day(edit state: State, date: Date, homes: [(Text, Home)], keeps_limits: Bool) {
  proved require are_saved(state, homes)
  claim identical(state, State { ..old state, exposures: state.exposures })
  claim if succeeds { are_totaled(state, homes, date) }
  claim if succeeds {
    have_limits(old state.exposures, state.exposures, homes, date, keeps_limits)
  }

  claim if can_total(state.machines, state.bookings, homes, date) { succeeds }
  claim agreement.counts_follow(old state.exposures, state.exposures, date)
  claim every key: (Text, Date) {
    (is_among(homes, key.0) and key.1 == date)
      or state.exposures.row(key) == (old state).exposures.row(key)
  }

  if homes.is_empty() { return }
  rows = state.booking_rows_on(date)
  sources = sources_of(state, rows)
  limits = homes.map(((id, home)) => if keeps_limits {
    state.limit_on(id, home, date)
  } else {
    home.limit_db
  })

  for at, (id, home) in homes {
    invariant identical(state, State { ..old state, exposures: state.exposures })
    invariant are_totaled(state, homes[..at], date)
    invariant have_limits(old state.exposures, state.exposures, homes[..at], date, keeps_limits)
    invariant agreement.counts_follow(old state.exposures, state.exposures, date)
    invariant every key: (Text, Date) {
      (is_among(homes[..at], key.0) and key.1 == date)
        or state.exposures.row(key) == (old state).exposures.row(key)
    }

    former_paths = state.history.former_paths(id)
    exposure = Exposure { energy: total_energy(sources, home, former_paths), limit_db: limits[at] }
    total = if sources.is_empty() { none } else { some(exposure) }
    proof agreement.day_is_heard(state, rows, acoustics(state, id), date)
    prove every i in 0..rows.size {
      identical(sources[i].figures(home, former_paths), acoustics(state, id).figures(rows[i].1))
    }

    prove every i in 0..rows.size {
      sources[i].energy_at(home, former_paths) == agreement.noise(acoustics(state, id), rows[i].1)
    }

    prove exposure.energy == rows.sum(row => agreement.noise(acoustics(state, id), row.1))
    prove is_total(total, acoustics(state, id), state.bookings, date)
    state.set_exposure(id, date, total)
  }
}

fn total_energy(sources: [Source], home: Home, former_paths: FormerPaths) -> Energy {
  claim succeeds == sources.all(source => home.paths.has(source.booking.face))
  claim if succeeds {
    result == sources.sum(source => source.energy_at(home, former_paths))
  }

  var energy: Energy = 0
  for at, source in sources {
    invariant energy == sources[..at].sum(earlier => earlier.energy_at(home, former_paths))

    Source { booking, level, former_levels } = source
    path = home.path_from(booking.face)
    energy += history.energy(
      booking,
      level,
      former_levels,
      path,
      history.from_face(former_paths, booking.face),
    )
  }

  energy
}

spec fn Source.figures(self, home: Home, former_paths: FormerPaths) -> history.Figures {
  history.Figures {
    level: some(@level),
    levels: @former_levels.value,
    path: home.paths.get(@booking.face),
    paths: history.from_face(former_paths, @booking.face),
  }
}

spec fn Source.energy_at(self, home: Home, former_paths: FormerPaths) -> Int {
  @figures(home, former_paths).energy_until(@booking, @booking.hours.end)
}
