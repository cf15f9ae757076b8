// Proves that a neighbor's forecast doesn't depend on what's private to others. Nothing calls this.
part of forecast

// One edit to something that belongs to a home, or to whoever asked for quiet there.
pub type Secret =
  | figures(home: Text, figures: Home?)
  | total(home: Text, date: Date, total: Exposure?)
  | request(id: Text, period: QuietPeriod?)

type Outcome = replied(Forecast) | refused(error.Error)

fn outcome(state: State, caller: SignedIn<Text>, id: Str, dates: [Date], years: [Int]) -> Outcome {
  :replied(forecast(state, caller, id, dates, years) catch refusal { return :refused(refusal) })
}

pub fn secret_changes_no_forecast(
  edit state: State,
  secret: Secret,
  caller: SignedIn<Text>,
  id: Str,
  dates: [Date],
  years: [Int],
) -> ProofOnly<Bool> fails nothing {
  claim result

  if caller.role != 0 { return proof_only(true) }
  own = state.residents.get(caller.id)
  before = outcome(state, caller, id, dates, years)
  match secret {
    :figures(home, figures) => {
      if own == home { return proof_only(true) }
      if figures is some(new) { state.homes.put(home, new) } else { state.homes.remove(home) }
    }
    :total(home, date, total) => {
      if own == home { return proof_only(true) }
      if total is some(new) {
        state.exposures.put((home, date), new)
      } else {
        state.exposures.remove((home, date))
      }
    }
    :request(key, period) => {
      if [state.quiet_periods.get(key), period].any(
        it => it is some(found) and found.status is :granted and own == found.home
      ) {
        return proof_only(true)
      }

      if period is some(new) {
        state.quiet_periods.put(key, new)
      } else {
        state.quiet_periods.remove(key)
      }
    }
  }

  after = outcome(state, caller, id, dates, years)
  proof_only(identical(before, after))
}
