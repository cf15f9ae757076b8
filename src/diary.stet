// Books and cancels work.
import error
import time { Date }
import zone { Zone }
import ./agreement {
  Acoustics, acoustics, allows, day_adds_up, is_kept, is_measured, keeps_ceilings, loud_days,
  no_limit_changes_on,
}
import ./calendar { Now }
import ./clock_back
import ./history
import ./hourly
import ./planning { Refusal }
import ./situations
import ./state { Booking, State }
import ./totals { can_total, total_day }

// An accepted booking comes with the homes at which it uses a loud day.
pub type Outcome = accepted(List<Text>) | refused(Refusal)

pub fn book(
  edit state: State,
  zone: Zone,
  id: Str,
  booking: Booking,
  may_use_loud_days: Bool,
) -> Outcome {
  proved require booking.next_revision == state.history.next_revision
  claim every now: Now {
    if succeeds and now.today <= booking.date and is_kept(old state, now) { is_kept(state, now) }
  }

  claim if day_adds_up(old state, booking.date) { succeeds == is_measured(old state, booking.face) }

  claim if succeeds and day_adds_up(old state, booking.date) {
    (result is :accepted(_)) == allows(old state, zone, booking, may_use_loud_days)
  }

  claim every date: Date {
    if succeeds {
      no_limit_changes_on(old state.exposures, state.exposures, date)
    }
  }

  claim identical(state, State {
    ..old state,
    bookings: state.bookings,
    exposures: state.exposures,
  })

  claim if succeeds and result is :refused(_) { identical(state, old state) }
  claim if succeeds and result is :accepted(_) {
    (old state).bookings.row(id) is none
      and state.bookings.row(id) == booking
      and state.bookings.differs_only_at(old state.bookings, id)
  }

  claim if succeeds and day_adds_up(old state, booking.date) and result is :accepted(homes) {
    homes == agreement.homes_made_loud(old state, booking)
  }

  // Each of the homes that it names uses exactly one loud day, and no other home uses any.
  claim if succeeds
      and day_adds_up(old state, booking.date)
      and agreement.is_all_numbered(old state.history)
      and result is :accepted(homes) {
    every home: Text {
      every year: Int {
        loud_days(state.exposures, home, year) - loud_days(old state.exposures, home, year)
          == if homes.has(home) and year == booking.date.year { 1 } else { 0 }
      }
    }
  }

  margins = hourly.margins_on(state, zone, booking.date)
  facts = situations.gather(state, zone, booking, may_use_loud_days, margins)
  if facts.refusal(booking.hours) is some(refusal) { return :refused(refusal) }

  add_work(edit state, id, booking)
  :accepted(facts.homes_made_loud(booking.hours))
}

fn add_work(edit state: State, id: Str, booking: Booking) {
  proved require booking.next_revision == state.history.next_revision
  proved require state.machines.row(booking.machine) is not none
    and is_measured(state, booking.face)
  proved require every (home_id, home) in state.homes.entries() {
    if day_adds_up(state, booking.date)
        and agreement.needs_loud_day(state, booking, home_id, home) {
      loud_days(state.exposures, home_id, booking.date.year) < home.loud_days_per_year
    }
  }

  claim every now: Now {
    if succeeds and now.today <= booking.date and is_kept(old state, now) { is_kept(state, now) }
  }

  claim if day_adds_up(old state, booking.date) { succeeds }
  claim every date: Date {
    if succeeds {
      no_limit_changes_on(old state.exposures, state.exposures, date)
    }
  }

  claim identical(state, State {
    ..old state,
    bookings: state.bookings,
    exposures: state.exposures,
  })

  claim (old state).bookings.row(id) is none
    and state.bookings.row(id) == booking
    and state.bookings.differs_only_at(old state.bookings, id)

  claim if succeeds
      and day_adds_up(old state, booking.date)
      and agreement.is_all_numbered(old state.history) {
    every home: Text {
      every year: Int {
        loud_days(state.exposures, home, year) - loud_days(old state.exposures, home, year)
          == if agreement.homes_made_loud(old state, booking).has(home)
              and year == booking.date.year {
                1
              } else {
                0
              }
      }
    }
  }

  prove every (_, home) in state.homes.entries() {
    every (_, other) in state.bookings.entries() {
      if day_adds_up(state, booking.date) and other.date == booking.date {
        state.machines.row(other.machine) is not none and home.paths.has(other.face)
      }
    }
  }

  state.bookings.insert(id, booking)
  prove if day_adds_up(old state, booking.date) {
    can_total(state.machines, state.bookings, state.homes.entries(), booking.date)
  }

  proof agreement.other_days_stand(old state.bookings, state.bookings, id, booking.date)
  total_day(edit state, booking.date, state.homes.all().to_list(), keeps_limits: true)

  prove every home: Text {
    if agreement.is_all_numbered(old state.history) {
      agreement.heard(acoustics(old state, home), state.bookings, booking.date)
        == agreement.heard(acoustics(old state, home), old state.bookings, booking.date)
          + agreement.noise_per_minute(acoustics(old state, home), booking)
            * (booking.hours.end - booking.hours.start)
    }
  } by {
    if agreement.is_all_numbered(old state.history) {
      history.new_work_is_plain(acoustics(old state, home).figures(booking), booking)
    }

    agreement.heard_follows(
      acoustics(old state, home),
      old state.bookings,
      state.bookings,
      id,
      booking.date,
    )
  }

  prove agreement.has_work(state.bookings, booking.date)
  prove every (home_id, home) in state.homes.entries() {
    state.exposures.row((home_id, booking.date))?.limit_db
      == agreement.limit_on(old state.exposures, home_id, home, booking.date)
  }

  // The day goes over its limit at just the homes that needed a loud day.
  prove every (home_id, home) in state.homes.entries() {
    if day_adds_up(old state, booking.date) and agreement.is_all_numbered(old state.history) {
      (agreement.is_over(state.exposures.row((home_id, booking.date)))
          == (agreement.is_over((old state).exposures.row((home_id, booking.date)))
            or agreement.needs_loud_day(old state, booking, home_id, home)))
        and not (agreement.is_over((old state).exposures.row((home_id, booking.date)))
          and agreement.needs_loud_day(old state, booking, home_id, home))
    }
  }
}

// Work that's under way is cut short, and the part that was done is kept and returned.
pub fn cancel(edit state: State, now: Now, id: Str) -> Booking? {
  claim if is_kept(old state, now) and is_yet_to_begin(old state, now, id) { succeeds }
  claim if succeeds and is_kept(old state, now) { is_kept(state, now) }
  claim if succeeds and agreement.has_work_begun(old state.bookings, now) {
    no_limit_changes_on(old state.exposures, state.exposures, now.today)
  }

  claim identical(state, State {
    ..old state,
    bookings: state.bookings,
    exposures: state.exposures,
  })

  claim every zone: Zone {
    if succeeds and keeps_ceilings(old state, zone, now) { keeps_ceilings(state, zone, now) }
  } by {
    if succeeds {
      agreement.canceling_keeps_ceilings(old state, state, zone, id, now)
    }
  }

  // What was still to come is gone, and nobody else's work is touched.
  claim if succeeds {
    result == (old state).bookings.row(id)?.part_done(now)
      and state.bookings.row(id) == result
      and state.bookings.differs_only_at(old state.bookings, id)
  }

  booking = error.found(state.bookings.get(id))
  if now.has_ended(booking.date, booking.hours) {
    fail error.conflict("That work has been done.", code: "already_worked")
  }

  prove if is_kept(state, now) {
    can_total(state.machines, state.bookings, state.homes.entries(), booking.date)
  }

  done = booking.part_done(now)
  if done is some(part) { state.bookings.put(id, part) } else { state.bookings.remove(id) }
  proof agreement.other_days_stand(old state.bookings, state.bookings, id, booking.date)
  total_day(edit state, booking.date, state.homes.all().to_list(), keeps_limits: true)

  prove every at: Acoustics {
    agreement.heard(at, state.bookings, booking.date)
      <= agreement.heard(at, old state.bookings, booking.date)
  } by {
    if done is some(part) {
      history.part_is_no_louder(at.figures(booking), part, booking)
    }

    agreement.heard_follows(at, old state.bookings, state.bookings, id, booking.date)
  }

  clock_back.check_allowances(state, booking.date)
  done
}

pub spec fn is_yet_to_begin(state: State, now: Now, id: Text) -> Bool {
  state.bookings.row(id) is some(booking) and agreement.minutes_worked(booking, now) == 0
}

// The diary as it would be if a booking that hasn't begun weren't there.
pub fn without(state: State, now: Now, id: Str) -> State {
  proved require is_yet_to_begin(state, now, id)
  claim if is_kept(state, now) { succeeds and is_kept(result, now) }
  claim if succeeds {
    result.bookings.row(id) is none and agreement.only_booking_differs(state, result, id)
  }

  claim every key: (Text, Date) {
    if succeeds and state.bookings.row(id)?.date != key.1 {
      result.exposures.row(key) == state.exposures.row(key)
    }
  }

  claim if succeeds and agreement.has_work_begun(state.bookings, now) {
    no_limit_changes_on(state.exposures, result.exposures, now.today)
  }

  claim every zone: Zone {
    if succeeds and keeps_ceilings(state, zone, now) { keeps_ceilings(result, zone, now) }
  }

  var rest = copy state
  _ = cancel(edit rest, now, id)
  rest
}
