// The checks for a day that has come round again, because the clock has gone back. They're needed
// only then, since `is_kept` holds while it runs forward.
import error
import time { Date }
import ./agreement { is_kept }
import ./calendar { Now }
import ./sources { Source }
import ./state { Booking, State }
import ./totals { is_over_allowance, total_day }

// A machine may have been removed while its work was past.
pub fn check_machines(sources: [Source]) {
  claim succeeds == every source in sources { source.level is not none }

  if sources.any(source => source.level is none) {
    fail error.conflict(
      "The date has gone back to work whose machine has since been removed.",
      code: "clock_went_back",
    )
  }
}

// An allowance may have been lowered while this loud day was past.
pub fn check_allowances(state: State, date: Date) {
  claim every now: Now {
    if now.today <= date and is_kept(state, now) { succeeds }
  }

  for id in state.homes.all().keys() {
    if is_over_allowance(state, id, date) {
      refusal = error.conflict(
        "The date has gone back to a day that needs more loud days than this home now allows.",
        code: "clock_went_back",
      )
      fail error.with_field(refusal, "homes.{id}")
    }
  }
}

// Whether this day's saved totals are all that new work has to fit. They may be out of date or over
// an allowance, or the day's work may have lost a figure.
pub fn can_trust_totals(state: State, date: Date) -> Bool {
  claim every now: Now {
    if now.today <= date and is_kept(state, now) { result }
  }

  homes = state.homes.all().to_list()
  var draft = copy state
  {
    check_allowances(state, date)

    // allow(lost-edit): it's a dry run
    total_day(edit draft, date, homes, keeps_limits: true)
  } catch _ {
    return false
  }

  homes.all(((id, _)) => {
    draft.exposures.get((id, date))?.energy == state.exposures.get((id, date))?.energy
  })
}

// No saved booking has this id, since theirs all come from `Tx.new_id` and are 32 hex digits. It's
// only ever given to work in a draft that's thrown away.
const trial_id = "trial"

// Whether the day could be added up with this work in it, and would be within every allowance.
pub fn can_take(state: State, work: Booking) -> Bool {
  var draft = copy state

  // allow(lost-edit): it's a dry run
  draft.bookings.insert(trial_id, work)
  {
    total_day(edit draft, work.date, state.homes.all().to_list(), keeps_limits: true)
    check_allowances(draft, work.date)
  } catch _ {
    return false
  }

  true
}
