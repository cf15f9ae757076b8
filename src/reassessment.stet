// Judges the booked work again when the manager changes a figure.
import error
import time { Date }
import zone { Zone }
import ./agreement { are_saved, home_is_within, is_among, loud_days, no_limit_changes_on }
import ./calendar { Now }
import ./hourly
import ./site { Home }
import ./state { State }
import ./totals { are_totaled, have_limits, is_over_allowance, total_day }

// Where and when work that's still to come would be over a ceiling. Both lists are in order.
pub data OverCeiling { homes: List<Text>, dates: List<Date> }

// Adds up today and every later day again at these homes, after a change to the figures. It fails
// if the booked work no longer fits, and the manager then has to cancel some of it first.
pub fn reassess(edit state: State, zone: Zone, now: Now, homes: [(Text, Home)]) {
  proved require are_saved(state, homes)
  claim identical(state, State { ..old state, exposures: state.exposures })
  claim every date: Date {
    if succeeds and is_due(state, now.today, date) {
      are_totaled(state, homes, date)
        and have_limits(
          old state.exposures,
          state.exposures,
          homes,
          date,
          date == now.today and agreement.has_work_begun(state.bookings, now),
        )
    }
  }

  claim every key: (Text, Date) {
    (is_among(homes, key.0) and is_due(state, now.today, key.1))
      or state.exposures.row(key) == (old state).exposures.row(key)
  }

  claim every id: Text {
    every year: Int {
      is_among(homes, id)
        or loud_days(state.exposures, id, year) == loud_days(old state.exposures, id, year)
    }
  }

  claim if succeeds {
    every (id, home) in homes {
      every date: Date {
        if is_due(state, now.today, date) and agreement.is_over(state.exposures.row((id, date))) {
          loud_days(state.exposures, id, date.year) <= home.loud_days_per_year
        }
      }
    }
  }

  claim if succeeds and agreement.has_work_begun(old state.bookings, now) {
    no_limit_changes_on(old state.exposures, state.exposures, now.today)
  }

  claim if succeeds {
    every (id, _) in homes {
      every date: Date { home_is_within(state, zone, now, id, date) }
    }
  }

  dates = dates_due(state, now.today)
  has_begun = state.has_work_begun(now)
  for at, date in dates {
    invariant every (id, home) in homes {
      if has_begun {
        agreement.limit_on(state.exposures, id, home, now.today)
          == agreement.limit_on(old state.exposures, id, home, now.today)
      }
    }

    invariant every day in dates[..at] {
      have_limits(old state.exposures, state.exposures, homes, day, has_begun and day == now.today)
    }

    invariant every day in dates[..at] { are_totaled(state, homes, day) }

    total_day(edit state, date, homes, keeps_limits: has_begun and date == now.today)
  }

  check_ceilings(state, zone, now, homes, dates)

  // This waits until every day is done, since one may give back the loud day that another needs.
  for (id, _) in homes { check_allowance(state, id, dates) }
}

// Finished work alone is never in the way, since nobody could cancel it.
fn check_ceilings(state: State, zone: Zone, now: Now, homes: [(Text, Home)], dates: [Date]) {
  proved require are_saved(state, homes)
  claim succeeds == every date in dates {
    every (id, _) in homes { home_is_within(state, zone, now, id, date) }
  }

  var homes_over = Set<Text>(), dates_over = List<Date>()
  for at, date in dates {
    invariant dates_over.is_empty() == every done in dates[..at] {
      every (id, _) in homes { home_is_within(state, zone, now, id, done) }
    }

    over = hourly.homes_over(state, zone, now, homes, date)
    if over.is_empty() { continue }
    homes_over.extend(over)
    dates_over.push(date)
  }

  if dates_over.is_empty() { return }
  fail OverCeiling { homes: homes_over.keys().sorted(), dates: dates_over.sorted() }
}

fn check_allowance(state: State, id: Str, dates: [Date]) {
  claim succeeds == every date in dates {
    if state.homes.row(id) is some(home) and agreement.is_over(state.exposures.row((id, date))) {
      loud_days(state.exposures, id, date.year) <= home.loud_days_per_year
    }
  }

  for date in dates {
    if is_over_allowance(state, id, date) {
      refusal = error.conflict(
        "The work booked in {date.year} would need more loud days than this home allows.",
        code: "no_loud_days_left",
      )
      fail error.with_field(refusal, "homes.{id}")
    }
  }
}

// Today is due even if it has no work, since a home that was removed earlier today still has its
// total from then.
spec fn is_due(state: State, today: Date, date: Date) -> Bool {
  date == today or (date > today and agreement.has_work(state.bookings, date))
}

fn dates_due(state: State, today: Date) -> List<Date> {
  claim every date: Date { result.has(date) == is_due(state, today, date) }

  var dates = Set.of(state.bookings_from(today).map(booking => booking.date))
  dates.add(today)
  dates.keys()
}
