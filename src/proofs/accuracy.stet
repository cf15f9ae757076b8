// Proves that a forecast shows what the diary holds for its home. Nothing calls this. On `forecast`
// itself, these claims would make the proof in privacy.stet much slower.
part of forecast

import ../agreement

spec fn Day.shows(self, date: Date, total: Exposure?, home: Home?) -> Bool {
  @date == date
    and some(@limit_db) == (total?.limit_db else home?.limit_db)
    and @is_loud == agreement.is_over(total)
    and @level_db == sound.daily_level(total?.energy else 0)
}

pub fn forecast_shows_totals(
  state: State,
  zone: Zone,
  caller: SignedIn<Text>,
  id: Str,
  dates: [Date],
  years: [Int],
) -> Forecast {
  claim if succeeds {
    result.days.size == dates.size and every i in 0..dates.size {
      result.days[i].shows(dates[i], state.exposures.row((id, dates[i])), state.homes.row(id))
    }
  }

  claim if succeeds {
    result.loud_days.size == years.size and every i in 0..years.size {
      result.loud_days[i].used == agreement.days_over(state.exposures, id, years[i]).sorted()
    }
  }

  forecast(state, zone, caller, id, dates, years)
}
