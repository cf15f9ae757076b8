// Proves that a neighbor's forecast doesn't depend on what's private to others. Nothing calls this.
part of forecast

import ../history { History }

type Outcome = replied(Forecast) | refused(error.Error)

fn outcome(state: State, caller: SignedIn<Text>, id: Str, dates: [Date], years: [Int]) -> Outcome {
  :replied(forecast(state, caller, id, dates, years) catch refusal { return :refused(refusal) })
}

pub fn other_figures_change_no_forecast(
  edit state: State,
  home: Text,
  figures: Home?,
  caller: SignedIn<Text>,
  id: Str,
  dates: [Date],
  years: [Int],
) -> ProofOnly<Bool> fails nothing {
  claim result

  if caller.role != 0 or state.residents.get(caller.id) == home { return proof_only(true) }
  before = outcome(state, caller, id, dates, years)
  if figures is some(new) { state.homes.put(home, new) } else { state.homes.remove(home) }
  after = outcome(state, caller, id, dates, years)
  proof_only(identical(before, after))
}

pub fn other_totals_change_no_forecast(
  edit state: State,
  home: Text,
  date: Date,
  total: Exposure?,
  caller: SignedIn<Text>,
  id: Str,
  dates: [Date],
  years: [Int],
) -> ProofOnly<Bool> fails nothing {
  claim result

  if caller.role != 0 or state.residents.get(caller.id) == home { return proof_only(true) }
  before = outcome(state, caller, id, dates, years)
  if total is some(new) {
    state.exposures.put((home, date), new)
  } else {
    state.exposures.remove((home, date))
  }

  after = outcome(state, caller, id, dates, years)

  // The proof is much steadier a part at a time.
  proof {
    prove if before is :replied(a) and after is :replied(b) { identical(a.days, b.days) }
    prove if before is :replied(a) and after is :replied(b) { identical(a.loud_days, b.loud_days) }
  }

  proof_only(identical(before, after))
}

pub fn other_requests_change_no_forecast(
  edit state: State,
  key: Text,
  period: QuietPeriod?,
  caller: SignedIn<Text>,
  id: Str,
  dates: [Date],
  years: [Int],
) -> ProofOnly<Bool> fails nothing {
  claim result

  own = state.residents.get(caller.id)
  is_shown = [state.quiet_periods.get(key), period].any(
    it => it is some(found) and found.status is :granted and own == found.home
  )
  if caller.role != 0 or is_shown { return proof_only(true) }
  before = outcome(state, caller, id, dates, years)
  if period is some(new) {
    state.quiet_periods.put(key, new)
  } else {
    state.quiet_periods.remove(key)
  }

  after = outcome(state, caller, id, dates, years)
  proof_only(identical(before, after))
}

pub fn former_figures_change_no_forecast(
  edit state: State,
  take other: History,
  caller: SignedIn<Text>,
  id: Str,
  dates: [Date],
  years: [Int],
) -> ProofOnly<Bool> fails nothing {
  claim result

  before = outcome(state, caller, id, dates, years)
  state.history = other
  after = outcome(state, caller, id, dates, years)
  proof_only(identical(before, after))
}
