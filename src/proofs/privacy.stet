// Proves that a neighbor's forecast doesn't depend on what's private to others. Nothing calls this.
part of forecast

import ../history { History }
import ../state { FormerCeilings }

type Outcome = replied(Forecast) | refused(error.Error)

fn outcome(
  state: State,
  zone: Zone,
  caller: SignedIn<Text>,
  id: Str,
  dates: [Date],
  years: [Int],
) -> Outcome {
  :replied(forecast(state, zone, caller, id, dates, years) catch refusal {
    return :refused(refusal)
  })
}

pub fn other_figures_change_no_forecast(
  edit state: State,
  zone: Zone,
  home: Text,
  figures: Home?,
  caller: SignedIn<Text>,
  id: Str,
  dates: [Date],
  years: [Int],
) -> ProofOnly<Bool> fails nothing {
  claim result

  if caller.role != 0 or state.residents.get(caller.id) == home { return proof_only(true) }
  before = outcome(state, zone, caller, id, dates, years)
  if figures is some(new) { state.homes.put(home, new) } else { state.homes.remove(home) }
  after = outcome(state, zone, caller, id, dates, years)
  proof_only(identical(before, after))
}

pub fn other_totals_change_no_forecast(
  edit state: State,
  zone: Zone,
  home: Text,
  date: Date,
  total: Exposure?,
  caller: SignedIn<Text>,
  id: Str,
  dates: [Date],
  years: [Int],
) -> ProofOnly<Bool> fails nothing {
  claim result

  if caller.role != 0 or state.residents.get(caller.id) == home { return proof_only(true) }
  before = outcome(state, zone, caller, id, dates, years)
  if total is some(new) {
    state.exposures.put((home, date), new)
  } else {
    state.exposures.remove((home, date))
  }

  after = outcome(state, zone, caller, id, dates, years)

  // The proof is much steadier a part at a time.
  proof {
    prove if before is :replied(a) and after is :replied(b) { identical(a.days, b.days) }
    prove if before is :replied(a) and after is :replied(b) { identical(a.loud_days, b.loud_days) }
  }

  proof_only(identical(before, after))
}

pub fn other_requests_change_no_forecast(
  edit state: State,
  zone: Zone,
  key: Text,
  period: QuietPeriod?,
  caller: SignedIn<Text>,
  id: Str,
  dates: [Date],
  years: [Int],
) -> ProofOnly<Bool> fails nothing {
  claim result

  own = state.residents.get(caller.id)
  is_shown = [state.quiet_periods.get(key), period].any(
    it => it is some(found) and found.status is :granted and own == found.home
  )
  if caller.role != 0 or is_shown { return proof_only(true) }
  before = outcome(state, zone, caller, id, dates, years)
  if period is some(new) {
    state.quiet_periods.put(key, new)
  } else {
    state.quiet_periods.remove(key)
  }

  after = outcome(state, zone, caller, id, dates, years)
  proof {
    prove if before is :replied(a) and after is :replied(b) { identical(a.days, b.days) }
    prove if before is :replied(a) and after is :replied(b) { identical(a.loud_days, b.loud_days) }
  }

  proof_only(identical(before, after))
}

// A forecast's loudest hours count by the machines' former levels and its own home's former paths.
pub fn former_figures_change_no_forecast(
  edit state: State,
  zone: Zone,
  take other: History,
  caller: SignedIn<Text>,
  id: Str,
  dates: [Date],
  years: [Int],
) -> ProofOnly<Bool> fails nothing {
  claim result

  spec is_outsider =
    caller.role == 0 and not (state.residents.get(caller.id) is some(own) and own == id)
  spec has_own_figures = identical(other.levels, state.history.levels)
    and identical(other.paths.row(id), state.history.paths.row(id))
  before = outcome(state, zone, caller, id, dates, years)
  state.history = other
  after = outcome(state, zone, caller, id, dates, years)
  proof_only(if is_outsider or has_own_figures { identical(before, after) })
}

pub fn other_ceilings_change_no_forecast(
  edit state: State,
  zone: Zone,
  home: Text,
  former: FormerCeilings?,
  caller: SignedIn<Text>,
  id: Str,
  dates: [Date],
  years: [Int],
) -> ProofOnly<Bool> fails nothing {
  claim result

  if caller.role != 0 or state.residents.get(caller.id) == home { return proof_only(true) }
  before = outcome(state, zone, caller, id, dates, years)
  if former is some(new) {
    state.former_ceilings.put(home, new)
  } else {
    state.former_ceilings.remove(home)
  }

  after = outcome(state, zone, caller, id, dates, years)
  proof_only(identical(before, after))
}
