// Proves that a forecast shows what the diary holds for its home. Nothing calls this. On `forecast`
// itself, these claims would make the proof in privacy.stet much slower.
part of forecast

import ../agreement { Acoustics }
import ../hours { Hours }
import ../sound { Energy }
import ../state { Bookings }

spec fn Day.shows(self, date: Date, total: Exposure?, home: Home?) -> Bool {
  @date == date
    and some(@limit_db) == (total?.limit_db else home?.limit_db)
    and @is_loud == agreement.is_over(total)
    and @level_db == sound.daily_level(total?.energy else 0)
}

pub fn forecast_shows_totals(
  state: State,
  zone: Zone,
  caller: SignedIn<Text>,
  id: Str,
  dates: [Date],
  years: [Int],
) -> Forecast {
  claim if succeeds {
    result.days.size == dates.size and every i in 0..dates.size {
      result.days[i].shows(dates[i], state.exposures.row((id, dates[i])), state.homes.row(id))
    }
  }

  claim if succeeds {
    result.loud_days.size == years.size and every i in 0..years.size {
      result.loud_days[i].used == agreement.days_over(state.exposures, id, years[i]).sorted()
    }
  }

  forecast(state, zone, caller, id, dates, years)
}

// Whether no 60 minutes within the ceiling bring the home more than this, and some bring as much.
spec fn is_loudest(
  energy: Int,
  ceiling: Ceiling,
  at: Acoustics,
  bookings: Bookings,
  zone: Zone,
  date: Date,
) -> Bool {
  (every hour: Hours {
    if calendar.is_an_hour(zone, date, hour) and ceiling.covers(hour) {
      agreement.heard_during(at, bookings, date, hour) <= energy
    }
  })
    and (energy == 0 or any hour: Hours {
      calendar.is_an_hour(zone, date, hour)
        and ceiling.covers(hour)
        and agreement.heard_during(at, bookings, date, hour) == energy
    })
}

spec fn CeilingView.shows(
  self,
  ceiling: Ceiling,
  at: Acoustics,
  bookings: Bookings,
  zone: Zone,
  date: Date,
) -> Bool {
  opaque
  (@start, @end, @ceiling_db) == (ceiling.start, ceiling.end, ceiling.ceiling_db)
    and any energy: Energy {
      is_loudest(energy, ceiling, at, bookings, zone, date)
        and @loudest_db == sound.hourly_level(energy)
    }
}

spec fn Day.shows_ceilings(self, state: State, zone: Zone, id: Text, date: Date) -> Bool {
  ceilings = agreement.ceilings_on(state, id, date)
  @ceilings.size == ceilings.size and every i, ceiling in ceilings {
    @ceilings[i].shows(ceiling, agreement.acoustics(state, id), state.bookings, zone, date)
  }
}

pub fn day_shows_ceilings(state: State, zone: Zone, id: Str, home: Home, date: Date) -> Day {
  proved require identical(state.homes.row(id), some(home))
  claim result.shows_ceilings(state, zone, id, date)

  shown = day(state, zone, id, home, date)
  (ceilings, hours) = (terms.ceilings_on(state, id, date), calendar.hours_on(zone, date))
  heard = hourly.heard_at(state, id, home, sources_on(state, date))
  energies = ceilings.map(ceiling => heard.loudest(ceiling, hours))
  spec at = agreement.acoustics(state, id)
  prove heard.is_of(at, state.bookings, date)
  prove every i, ceiling in ceilings {
    is_loudest(energies[i], ceiling, at, state.bookings, zone, date)
  }

  prove shown.ceilings.size == ceilings.size
  prove every i, view in shown.ceilings { view.loudest_db == sound.hourly_level(energies[i]) }
  shown
}
