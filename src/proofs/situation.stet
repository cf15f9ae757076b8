// Shows that a Situation has all that the diary says about some work.
part of situations

spec fn is_standing(
  listener: Listener,
  state: State,
  wanted: Booking,
  id: Text,
  home: Home,
  margins: Margins,
) -> Bool {
  listener.home == id
    and identical(listener.margins, margins)
    and listener.heard == (state.exposures.row((id, wanted.date))?.energy else 0)
    and listener.budget
      == sound.daily_budget(agreement.limit_on(state.exposures, id, home, wanted.date))
    and listener.per_minute == agreement.noise_per_minute(acoustics(state, id), wanted)
    and listener.has_loud_day_left
      == (loud_days(state.exposures, id, wanted.date.year) < home.loud_days_per_year)
}

spec fn are_standings(
  listeners: [Listener],
  state: State,
  wanted: Booking,
  margins: [Margins],
) -> Bool {
  margins.size == listeners.size
    and listeners.size == state.homes.entries().size
    and every i, (id, home) in state.homes.entries() {
      is_standing(listeners[i], state, wanted, id, home, margins[i])
    }
}

spec fn are_quiet_hours(quiet: [Hours], state: State, date: Date) -> Bool {
  (every (_, period) in state.quiet_periods.entries() {
    if period.date == date and period.status is :granted { quiet.has(period.hours) }
  })
    and every hours in quiet {
      any (_, period) in state.quiet_periods.entries() {
        period.date == date and period.status is :granted and period.hours == hours
      }
    }
}

spec fn are_busy_hours(busy: [Hours], state: State, date: Date, machine: Text) -> Bool {
  (every (_, other) in state.bookings.entries() {
    if other.date == date and other.machine == machine { busy.has(other.hours) }
  })
    and every hours in busy {
      any (_, other) in state.bookings.entries() {
        other.date == date and other.machine == machine and other.hours == hours
      }
    }
}

proof fn facts_are_enough(
  facts: Situation,
  state: State,
  zone: Zone,
  wanted: Booking,
  hours: Hours,
  margins: [Margins],
) {
  require are_standings(facts.listeners, state, wanted, margins)
  require hourly.are_all_margins(margins, state, zone, state.homes.entries(), wanted.date)
  require are_quiet_hours(facts.quiet, state, wanted.date)
  require are_busy_hours(facts.busy, state, wanted.date, wanted.machine)
  claim if day_adds_up(state, wanted.date) {
    decides_as_agreed(facts, state, zone, Booking { ..wanted, hours }, facts.may_use_loud_days)
  }

  if not day_adds_up(state, wanted.date) { return }
  work = Booking { ..wanted, hours }
  homes = state.homes.entries()
  minutes = hours.end - hours.start
  prove every i, home in facts.listeners {
    agreement.needs_loud_day(state, work, homes[i].0, homes[i].1)
      == (home.heard <= home.budget < home.heard + home.per_minute * minutes)
  }

  prove every i, home in facts.listeners {
    agreement.breaks_ceiling(state, zone, work, homes[i].0)
      != hourly.have_room(home.margins, home.per_minute, hours.start, hours.end)
  } by {
    id = homes[i].0
    hourly.margins_decide(
      home.margins,
      agreement.ceilings_on(state, id, work.date),
      acoustics(state, id),
      state.bookings,
      zone,
      work,
    )
  }

  prove facts.keeps_ceilings(hours.start, hours.end)
    == every (id, _) in homes { not agreement.breaks_ceiling(state, zone, work, id) }

  prove every n in 0..=homes.size {
    facts.listeners[..n]
        .filter(
          home => home.heard <= home.budget and home.heard + home.per_minute * minutes > home.budget
        )
        .map(home => home.home)
      == homes[..n]
        .filter(row => agreement.needs_loud_day(state, work, row.0, row.1))
        .map(row => row.0)
  }

  prove facts.made_loud(minutes) == agreement.homes_made_loud(state, work)
}
