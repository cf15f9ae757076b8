// A home's terms are its daily limit and its hourly ceilings. Each day is held to the present ones,
// except that today's are fixed once work has begun, even if the home is removed and added again.
//
// Fixed ceilings are saved in `former_ceilings`. A fixed limit is saved in the day's Exposure, and
// `totals.total_day` carries it over whenever it's told to keep the day's limits.
import time { Date }
import ./agreement
import ./calendar { Now }
import ./site { Ceiling, Ceilings, Home }
import ./sound { DailyLimit }
import ./state { Exposure, FormerCeilings, State }

// The limit that a day is judged by.
pub fn limit_on(state: State, id: Str, home: Home, date: Date) -> DailyLimit {
  claim result == agreement.limit_on(state.exposures, id, home, date)

  state.exposures.get((id, date))?.limit_db else home.limit_db
}

// The list that a home is held to on that date, or none if there's no such home then.
pub fn ceilings_held(state: State, id: Str, date: Date) -> Ceilings? {
  if state.former_ceilings.get(id) is some(former) and date <= former.last_day {
    return former.ceilings
  }

  // Every booking asks, so this leaves its paths uncopied.
  state.homes.read(id, home => copy home.ceilings)
}

// Those that are in force at a home on that day, in the order that they were given.
pub fn ceilings_on(state: State, id: Str, date: Date) -> List<Ceiling> {
  claim identical(result, agreement.ceilings_on(state, id, date))

  ceilings = ceilings_held(state, id, date) else return []
  ceilings.filter(ceiling => ceiling.is_on(date))
}

// Call this before a home is added or replaced. Until work begins, its new ceilings apply at once.
pub fn prepare_to_save(edit state: State, now: Now, id: Str) {
  if state.has_work_begun(now) {
    fix_todays_ceilings(edit state, now.today, id)
  } else {
    state.former_ceilings.remove(id)
  }
}

// Call this before a home is removed, in case work has begun by the time that it's back.
pub fn prepare_to_remove(edit state: State, today: Date, id: Str, limit_db: DailyLimit) {
  fix_todays_ceilings(edit state, today, id)
  fix_todays_limit(edit state, today, id, limit_db)
}

// Holds a home to the ceilings that it has had today, for the rest of the day. A new home has had
// none, so its first apply at once.
fn fix_todays_ceilings(edit state: State, today: Date, id: Str) {
  had = ceilings_held(state, id, today)

  // One that was removed today, before the diary had ceilings, has only left a total.
  if had is none and not state.exposures.has((id, today)) { return }
  state.former_ceilings.put(id, FormerCeilings { ceilings: had else [], last_day: today })
}

// If today has work, the home's total already has its limit.
fn fix_todays_limit(edit state: State, today: Date, id: Str, limit_db: DailyLimit) {
  if state.exposures.has((id, today)) { return }
  state.set_exposure(id, today, Exposure.only_a_limit(limit_db))
}
