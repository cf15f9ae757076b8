// Lemmas about what's heard in an hour, and how a change moves it.
part of agreement

pub proof fn idle_day_is_within(
  ceilings: [Ceiling],
  at: Acoustics,
  bookings: Bookings,
  zone: Zone,
  now: Now,
  date: Date,
) {
  about is_within(ceilings, at, bookings, zone, now, date)

  claim if date < now.today or not has_work(bookings, date) or ceilings.size == 0 {
    is_within(ceilings, at, bookings, zone, now, date)
  }
}

spec fn minute_of(at: Acoustics, row: Booking?, date: Date, minute: Int) -> Int {
  if row is some(booking) { noise_in_minute(at, booking, date, minute) } else { 0 }
}

proof fn minute_apart_from(at: Acoustics, bookings: Bookings, id: Text, date: Date, minute: Int) {
  claim heard_in_minute(at, bookings, date, minute) - minute_of(at, bookings.row(id), date, minute)
    == bookings.entries()
      .sum(row => if row.0 == id { 0 } else { noise_in_minute(at, row.1, date, minute) })

  if bookings.entries().find_where(row => row.0 == id) is some(position) {
    sum_differs_at(
      bookings.entries(),
      position,
      row => noise_in_minute(at, row.1, date, minute),
      row => if row.0 == id { 0 } else { noise_in_minute(at, row.1, date, minute) },
    )
  }
}

// A change to one booking moves each minute by just that booking's noise.
proof fn minute_follows(
  at: Acoustics,
  before: Bookings,
  after: Bookings,
  id: Text,
  date: Date,
  minute: Int,
) {
  require after.differs_only_at(before, id)
  claim heard_in_minute(at, after, date, minute) - minute_of(at, after.row(id), date, minute)
    == heard_in_minute(at, before, date, minute) - minute_of(at, before.row(id), date, minute)

  minute_apart_from(at, before, id, date, minute)
  minute_apart_from(at, after, id, date, minute)
  same_rows_same_sum(before.entries(), after.entries(), row => if row.0 == id {
    0
  } else {
    noise_in_minute(at, row.1, date, minute)
  })
}

// If no minute gains more than `extra`, and only those of `work` gain any, that bounds their sum.
proof fn minutes_gain(
  was: Acoustics,
  before: Bookings,
  at: Acoustics,
  after: Bookings,
  date: Date,
  work: Hours,
  extra: Int,
  start: Int,
  end: Int,
) {
  require 0 <= start <= end
  require every minute in start..end {
    heard_in_minute(at, after, date, minute)
      <= heard_in_minute(was, before, date, minute)
        + if work.start <= minute < work.end { extra } else { 0 }
  }

  claim heard_until(at, after, date, end) - heard_until(at, after, date, start)
    <= heard_until(was, before, date, end)
      - heard_until(was, before, date, start)
      + extra * max(min(end, work.end) - max(start, work.start), 0)
  decreases end - start

  if start < end {
    minutes_gain(was, before, at, after, date, work, extra, start, end - 1)
  }
}

// A day stays within its ceilings if no minute gets louder, and no hour gains work.
proof fn quieter_is_within(
  ceilings: [Ceiling],
  was: Acoustics,
  before: Bookings,
  at: Acoustics,
  after: Bookings,
  zone: Zone,
  now: Now,
  date: Date,
) {
  require every minute in 0..1440 {
    heard_in_minute(at, after, date, minute) <= heard_in_minute(was, before, date, minute)
  }

  require every hour: Hours {
    if has_work_to_come(after, now, date, hour) { has_work_to_come(before, now, date, hour) }
  }

  claim if is_within(ceilings, was, before, zone, now, date) {
    is_within(ceilings, at, after, zone, now, date)
  }
}

proof fn new_work_is_within(
  ceilings: [Ceiling],
  at: Acoustics,
  before: Bookings,
  after: Bookings,
  id: Text,
  booking: Booking,
  zone: Zone,
  now: Now,
  date: Date,
) {
  require after.differs_only_at(before, id), before.row(id) is none, after.row(id) == booking
  require history.is_numbered(at.figures(booking).levels, booking.next_revision),
    history.is_numbered(at.figures(booking).paths, booking.next_revision)
  require date != booking.date or not would_be_over(ceilings, at, before, zone, booking)
  claim if is_within(ceilings, at, before, zone, now, date) {
    is_within(ceilings, at, after, zone, now, date)
  }

  work = booking.hours
  extra = if date == booking.date { noise_per_minute(at, booking) } else { 0 }
  prove every minute in 0..1440 {
    heard_in_minute(at, after, date, minute)
      == heard_in_minute(at, before, date, minute)
        + if work.start <= minute < work.end { extra } else { 0 }
  } by {
    minute_follows(at, before, after, id, date, minute)
  }

  if not is_within(ceilings, at, before, zone, now, date) { return }
  prove every hour: Hours {
    if is_an_hour(zone, date, hour) and has_work_to_come(after, now, date, hour) {
      not is_over_ceiling(ceilings, hour, heard_during(at, after, date, hour))
    }
  } by {
    minutes_gain(at, before, at, after, date, work, extra, hour.start, hour.end)
    minutes = min(hour.end, work.end) - max(hour.start, work.start)
    if date == booking.date and minutes > 0 {
      most = heard_during(at, before, date, hour) + noise_per_minute(at, booking) * minutes
      prove heard_during(at, after, date, hour) <= most
    } else {
      prove has_work_to_come(before, now, date, hour)
    }
  }
}

// Whether nothing but the booking with this id, and the totals, is different.
pub spec fn only_booking_differs(before: State, after: State, id: Text) -> Bool {
  identical(after, State { ..before, bookings: after.bookings, exposures: after.exposures })
    and after.bookings.differs_only_at(before.bookings, id)
}

pub proof fn booking_keeps_ceilings(
  before: State,
  after: State,
  zone: Zone,
  key: Text,
  booking: Booking,
  now: Now,
) {
  require only_booking_differs(before, after, key)
  require before.bookings.row(key) is none, after.bookings.row(key) == booking
  require is_all_numbered(before.history), booking.next_revision == before.history.next_revision
  require every (id, _) in before.homes.entries() { not breaks_ceiling(before, zone, booking, id) }
  claim if keeps_ceilings(before, zone, now) { keeps_ceilings(after, zone, now) }

  prove every id: Text {
    every date: Date {
      if before.homes.row(id) is not none and home_is_within(before, zone, now, id, date) {
        home_is_within(after, zone, now, id, date)
      }
    }
  } by {
    if before.homes.row(id) is not none {
      new_work_is_within(
        ceilings_on(before, id, date),
        acoustics(before, id),
        before.bookings,
        after.bookings,
        key,
        booking,
        zone,
        now,
        date,
      )
    }
  }
}

pub proof fn canceling_keeps_ceilings(
  before: State,
  after: State,
  zone: Zone,
  key: Text,
  now: Now,
) {
  require only_booking_differs(before, after, key)
  require after.bookings.row(key) == before.bookings.row(key)?.part_done(now)
  claim if keeps_ceilings(before, zone, now) { keeps_ceilings(after, zone, now) }

  prove every id: Text {
    every date: Date {
      if home_is_within(before, zone, now, id, date) { home_is_within(after, zone, now, id, date) }
    }
  } by {
    less_work_is_within(
      ceilings_on(before, id, date),
      acoustics(before, id),
      before.bookings,
      after.bookings,
      key,
      zone,
      now,
      date,
    )
  }
}

proof fn less_work_is_within(
  ceilings: [Ceiling],
  at: Acoustics,
  before: Bookings,
  after: Bookings,
  id: Text,
  zone: Zone,
  now: Now,
  date: Date,
) {
  require after.differs_only_at(before, id), after.row(id) == before.row(id)?.part_done(now)
  claim if is_within(ceilings, at, before, zone, now, date) {
    is_within(ceilings, at, after, zone, now, date)
  }

  prove every minute in 0..1440 {
    heard_in_minute(at, after, date, minute) <= heard_in_minute(at, before, date, minute)
  } by {
    minute_follows(at, before, after, id, date, minute)
  }

  quieter_is_within(ceilings, at, before, at, after, zone, now, date)
}

pub spec fn same_home_ceilings(before: State, after: State) -> Bool {
  identical(after.former_ceilings, before.former_ceilings) and every id: Text {
    identical(after.homes.row(id)?.ceilings, before.homes.row(id)?.ceilings)
  }
}

pub proof fn unused_figures_keep_ceilings(before: State, after: State, zone: Zone, now: Now) {
  require sounds_the_same(before, after, now.today)
  require same_home_ceilings(before, after)

  claim if keeps_ceilings(before, zone, now) { keeps_ceilings(after, zone, now) }

  prove every id: Text {
    every date: Date {
      if home_is_within(before, zone, now, id, date) { home_is_within(after, zone, now, id, date) }
    }
  } by {
    if date >= now.today {
      (was, at) = (acoustics(before, id), acoustics(after, id))
      same_figures_are_within(
        ceilings_on(before, id, date),
        was,
        at,
        before.bookings,
        zone,
        now,
        date,
      )
    }
  }
}

proof fn same_figures_are_within(
  ceilings: [Ceiling],
  was: Acoustics,
  at: Acoustics,
  bookings: Bookings,
  zone: Zone,
  now: Now,
  date: Date,
) {
  require every row in bookings.entries() {
    if row.1.date == date { identical(at.figures(row.1), was.figures(row.1)) }
  }

  claim if is_within(ceilings, was, bookings, zone, now, date) {
    is_within(ceilings, at, bookings, zone, now, date)
  }

  prove every minute in 0..1440 {
    heard_in_minute(at, bookings, date, minute) == heard_in_minute(was, bookings, date, minute)
  }
}

// A change to one home leaves the others within their ceilings.
pub proof fn other_homes_keep_ceilings(
  before: State,
  after: State,
  zone: Zone,
  now: Now,
  changed: Text,
) {
  require identical(after.bookings, before.bookings),
    identical(after.machines, before.machines),
    identical(after.history.levels, before.history.levels)
  require every id: Text {
    id == changed
      or (identical(after.homes.row(id), before.homes.row(id))
        and identical(after.history.paths.row(id), before.history.paths.row(id))
        and identical(after.former_ceilings.row(id), before.former_ceilings.row(id)))
  }

  require every date: Date {
    after.homes.row(changed) is none or home_is_within(after, zone, now, changed, date)
  }

  claim if keeps_ceilings(before, zone, now) { keeps_ceilings(after, zone, now) }

  prove every id: Text {
    id == changed or identical(acoustics(after, id), acoustics(before, id))
  }
}
