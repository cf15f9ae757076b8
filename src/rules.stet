// The rules that every change to the stored data has to follow. `rules` lists them in three groups,
// by how they're enforced, and the functions below it say what each one means. Those are `inline`,
// or the proof that a change to a booking misses granted quiet isn't found.
part of state

import server/saved_state { Tx }
import ./access { foreman_role, manager_role }
import ./agreement { has_present_ceilings, has_work_begun, is_kept, keeps_ceilings }
import ./site { max_faces, max_homes, max_machines }

pub State is saved_state.Stored {
  keeps_members = true

  // Keep each `proved require` here. One that's in a helper isn't proved of every route.
  fn rules(before: State, after: State, edit tx: Tx) {
    // A new table won't compile until it's listed here.
    State {
      machines: _,
      faces: _,
      homes: _,
      history: _,
      former_ceilings: _,
      residents: _,
      bookings: _,
      exposures: _,
      quiet_periods: _,
    } = after

    // CHECKED AT RUN TIME. A change that breaks one of these isn't saved.
    tx.guard_rule(
      "only the manager says who lives where",
      tx.role >= manager_role or residents_are_unchanged(before, after),
    )
    tx.guard_rule(
      "only the manager changes the figures",
      tx.role >= manager_role or figures_are_unchanged(before, after),
    )
    tx.guard_rule(
      "the site stays within its size limits",
      site_is_within_limits(after),
      message: "A site has at most 200 machines, 50 faces and 100 homes.",
    )
    tx.guard_rule(
      "only a foreman or the manager books work",
      tx.role >= foreman_role or bookings_are_unchanged(before, after),
    )
    tx.guard_rule("a day has at most 100 bookings", days_are_within_limit(before, after))
    tx.guard_rule(
      "only the manager decides on a quiet period",
      tx.role >= manager_role or no_quiet_is_decided(before, after),
    )

    // BOTH CHECKED AT RUN TIME AND PROVED. The first is proved as a part of `is_kept`, below.
    tx.guard_rule("a loud day is within its home's allowance", loud_days_are_allowed(before, after))

    kept_work_clear = tx.keeps_rule(
      "no work is booked in a granted quiet period",
      new_work_misses_quiet(before, after),
    )
    proved require kept_work_clear

    kept_quiet_clear = tx.keeps_rule(
      "no quiet period is granted over booked work",
      new_quiet_misses_work(before, after),
    )
    proved require kept_quiet_clear

    kept_decisions_final = tx.keeps_rule(
      "a request for quiet only changes by being decided, once",
      requests_are_only_decided(before, after),
    )
    proved require kept_decisions_final

    kept_requests_own = tx.keeps_rule(
      "only its requester adds or withdraws quiet, or the manager withdraws it once they've left",
      caller_may_add_and_withdraw_quiet(before, after, tx),
    )
    proved require kept_requests_own

    kept_bookings_own = tx.keeps_rule(
      "only its foreman or the manager changes a booking",
      caller_may_change_bookings(before, after, tx),
    )
    proved require kept_bookings_own

    now = calendar.at(tx.now)
    kept_finished_work = tx.keeps_rule(
      "work that has been done never changes",
      finished_work_is_unchanged(before, after, now),
    )
    proved require kept_finished_work

    kept_past_totals = tx.keeps_rule(
      "a past day's totals never change",
      past_totals_are_unchanged(before, after, now),
    )
    proved require kept_past_totals

    kept_removed_homes_totals = tx.keeps_rule(
      "a home that's removed keeps today's total",
      removed_homes_keep_todays_totals(before, after, now),
    )
    proved require kept_removed_homes_totals

    kept_todays_limits = tx.keeps_rule(
      "once work has begun, today's limits never change",
      todays_limits_stay_once_work_begins(before, after, now),
    )
    proved require kept_todays_limits

    // ONLY PROVED. Checking these as the server runs would mean adding up each day twice.
    if not tx.skips_proof {
      // The saved totals add up, and are within every allowance (rules 1 to 3 in NOTES.md).
      proved require if is_kept(before, now) { is_kept(after, now) }

      // Noise that has been made stays (rule 7). `agreement.noise_made_stays` draws that from these
      // three. The first and last are also checked above, on the rows that changed.
      proved require agreement.same_work_done(before.bookings, after.bookings, now)
      proved require agreement.same_figures_worked(before, after, now)
      proved require if has_work_begun(before.bookings, now) {
        agreement.no_limit_changes_on(before.exposures, after.exposures, now.today)
      }

      // No work to come is in an hour that's over a ceiling (rule 10).
      zone = calendar.given_zone()
      proved require if is_kept(before, now) and keeps_ceilings(before, zone, now) {
        keeps_ceilings(after, zone, now)
      }

      // Each day has its home's present ceilings, except that today's stay once work has begun.
      proved require if has_present_ceilings(before, now) { has_present_ceilings(after, now) }
      proved require if has_work_begun(before.bookings, now) {
        agreement.same_ceilings(before, after, now.today)
      }
    }
  }
}

inline fn residents_are_unchanged(before: State, after: State) -> Bool {
  after.residents.all_changes(before.residents, (_, _, _) => false)
}

inline fn figures_are_unchanged(before: State, after: State) -> Bool {
  after.machines.all_changes(before.machines, (_, _, _) => false)
    and after.faces.all_changes(before.faces, (_, _, _) => false)
    and after.homes.all_changes(before.homes, (_, _, _) => false)
    and after.former_ceilings.all_changes(before.former_ceilings, (_, _, _) => false)
    and after.history.next_revision == before.history.next_revision
}

inline fn site_is_within_limits(state: State) -> Bool {
  state.machines.size() <= max_machines
    and state.faces.size() <= max_faces
    and state.homes.size() <= max_homes
}

inline fn bookings_are_unchanged(before: State, after: State) -> Bool {
  after.bookings.all_changes(before.bookings, (_, _, _) => false)
}

inline fn days_are_within_limit(before: State, after: State) -> Bool {
  after.bookings.all_new_values(
    before.bookings,
    booking => booking.date,
    date => after.bookings.count_by(it => it.day, date.day_number()) <= max_bookings_per_day,
  )
}

// Requests may still be made and withdrawn.
inline fn no_quiet_is_decided(before: State, after: State) -> Bool {
  after.quiet_periods.all_changes(before.quiet_periods, (_, earlier, later) => {
    later is none or (earlier is none and later?.status == :requested)
  })
}

inline fn loud_days_are_allowed(before: State, after: State) -> Bool {
  after.exposures.all_changes(before.exposures, ((id, date), _, exposure) => {
    if exposure?.is_loud() != true { return true }
    after.homes.get(id) is some(home)
      and after.loud_days_used(id, date.year) <= home.loud_days_per_year
  })
}

// This covers work that's saved after the quiet, and `new_quiet_misses_work` the other order.
inline fn new_work_misses_quiet(before: State, after: State) -> Bool {
  after.bookings.all_changes(before.bookings, (_, earlier, saved) => {
    booking = saved else return true
    if earlier is some(whole) and booking.is_part_of(whole) { return true }
    after.is_free_of_quiet(booking.date, booking.hours)
  })
}

fn Booking.is_part_of(self, whole: Booking) -> Bool {
  @date == whole.date and whole.hours.start <= @hours.start and @hours.end <= whole.hours.end
}

inline fn new_quiet_misses_work(before: State, after: State) -> Bool {
  after.quiet_periods.all_changes(before.quiet_periods, (_, _, saved) => {
    period = saved else return true
    period.status is not :granted or after.is_free_of_work(period.date, period.hours)
  })
}

// This stops work being let in by moving a granted period, or by declining it after all.
inline fn requests_are_only_decided(before: State, after: State) -> Bool {
  after.quiet_periods.all_changes(before.quiet_periods, (_, earlier, later) => {
    (some(was), some(period)) = (earlier, later) else return true
    was.status is :requested and period == QuietPeriod { ..was, status: period.status }
  })
}

// This stops work being let in by deleting someone else's granted period.
inline fn caller_may_add_and_withdraw_quiet(before: State, after: State, tx: Tx) -> Bool {
  after.quiet_periods.all_changes(before.quiet_periods, (_, earlier, later) => {
    match (earlier, later) {
      (none, some(period)) => period.requester == tx.user_id
      (some(period), none) => if before.residents.get(period.requester) == period.home {
        period.requester == tx.user_id
      } else {
        tx.role >= manager_role
      }
      else => true
    }
  })
}

inline fn caller_may_change_bookings(before: State, after: State, tx: Tx) -> Bool {
  after.bookings.all_old_rows(before.bookings, booking => {
    booking.foreman == tx.user_id or tx.role >= manager_role
  })
}

inline fn finished_work_is_unchanged(before: State, after: State, now: Now) -> Bool {
  after.bookings.all_changes(before.bookings, (_, earlier, later) => {
    earlier?.part_done(now) == later?.part_done(now)
  })
}

inline fn past_totals_are_unchanged(before: State, after: State, now: Now) -> Bool {
  after.exposures.all_changes(before.exposures, ((_, date), _, _) => date >= now.today)
}

// A removed home that has no total today may still have its limit saved.
inline fn removed_homes_keep_todays_totals(before: State, after: State, now: Now) -> Bool {
  after.exposures.all_changes(before.exposures, ((id, date), earlier, later) => {
    date != now.today
      or after.homes.has(id)
      or (earlier is none and later?.is_only_a_limit() == true)
  })
}

inline fn todays_limits_stay_once_work_begins(before: State, after: State, now: Now) -> Bool {
  after.exposures.all_changes(before.exposures, ((_, date), earlier, later) => {
    date != now.today
      or earlier is none
      or later?.limit_db == earlier?.limit_db
      or not before.has_work_begun(now)
  })
}
