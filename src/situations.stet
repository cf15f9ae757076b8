// Gathers from the diary the facts by which planning.stet decides on some work.
part proofs/situation

import time { Date }
import zone { Zone }
import ./agreement { acoustics, allows, day_adds_up, is_measured, loud_days }
import ./hourly { Margins }
import ./hours { Hours }
import ./planning { Listener, Situation }
import ./site { Home }
import ./sound
import ./state { Booking, State }
import ./terms

pub fn gather(
  state: State,
  zone: Zone,
  wanted: Booking,
  may_use_loud_days: Bool,
  margins: [Margins],
) -> Situation {
  proved require hourly.are_all_margins(margins, state, zone, state.homes.entries(), wanted.date)
  claim succeeds == is_measured(state, wanted.face)
  claim if succeeds { state.machines.row(wanted.machine) is not none }
  claim if succeeds {
    every id: Text {
      if state.quiet_periods.row(id) is some(period)
          and period.date == wanted.date
          and period.status is :granted {
        result.quiet.has(period.hours)
      }
    }
  }

  claim every hours: Hours {
    if succeeds and day_adds_up(state, wanted.date) {
      decides_as_agreed(result, state, zone, Booking { ..wanted, hours }, may_use_loud_days)
    }
  }

  Booking { date, machine, .. } = wanted
  listeners = listeners_to(state, wanted, margins)
  same_machine = state.bookings_on(date).filter(booking => booking.machine == machine)
  busy = same_machine.map(booking => booking.hours)
  quiet = state.granted_on(date).map(period => period.hours)
  prove are_quiet_hours(quiet, state, date)
  prove are_busy_hours(busy, state, date, machine)
  facts = Situation { listeners, quiet, busy, may_use_loud_days }
  prove every hours: Hours {
    if day_adds_up(state, date) {
      decides_as_agreed(facts, state, zone, Booking { ..wanted, hours }, may_use_loud_days)
    }
  } by {
    facts_are_enough(facts, state, zone, wanted, hours, margins)
  }

  facts
}

// Deciding on this work from these facts is the same as deciding from the whole diary.
pub spec fn decides_as_agreed(
  facts: Situation,
  state: State,
  zone: Zone,
  work: Booking,
  may_use_loud_days: Bool,
) -> Bool {
  facts.allows(work.hours.start, work.hours.end) == allows(state, zone, work, may_use_loud_days)
    and facts.made_loud(work.hours.end - work.hours.start) == agreement.homes_made_loud(state, work)
}

fn listeners_to(state: State, wanted: Booking, margins: [Margins]) -> List<Listener> {
  proved require margins.size == state.homes.entries().size
  claim succeeds == is_measured(state, wanted.face)
  claim if succeeds { state.machines.row(wanted.machine) is not none }
  claim if succeeds { are_standings(result, state, wanted, margins) }

  Booking { date, machine, face, .. } = wanted
  level = state.machines.get(machine)?.level_db else panic("only a known machine is booked")
  var listeners = List<Listener>()
  homes = state.homes.all().to_list()
  for at, (id, home) in homes {
    invariant listeners.size == at and every i in 0..at {
      is_standing(listeners[i], state, wanted, homes[i].0, homes[i].1, margins[i])
    }

    listeners.push(Listener {
      home: id,
      heard: state.exposures.get((id, date))?.energy else 0,
      budget: sound.daily_budget(terms.limit_on(state, id, home, date)),
      per_minute: sound.energy_per_minute(level, home.path_from(face)),
      has_loud_day_left: state.loud_days_used(id, date.year) < home.loud_days_per_year,
      margins: margins[at],
    })
  }

  listeners
}
