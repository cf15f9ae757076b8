// Lemmas about sums over the bookings.
part of agreement

pub spec fn has_distinct_ids(rows: [(Text, Booking)]) -> Bool {
  every i in 0..rows.size {
    every j in 0..i { rows[j].0 != rows[i].0 }
  }
}

pub spec fn are_rows_of(rows: [(Text, Booking)], bookings: Bookings, date: Date) -> Bool {
  has_distinct_ids(rows)
    and (every row in rows { row.1.date == date and bookings.entries().has(row) })
    and every row in bookings.entries() { row.1.date != date or rows.has(row) }
}

// Two lists have the same sum if they have the same rows, apart from those that add nothing.
pub proof fn same_rows_same_sum(
  a: [(Text, Booking)],
  b: [(Text, Booking)],
  f: fn((Text, Booking)) -> Int,
) {
  require has_distinct_ids(a), has_distinct_ids(b)
  require every row in a { f(row) == 0 or b.has(row) }
  require every row in b { f(row) == 0 or a.has(row) }
  claim a.sum(f) == b.sum(f)
  decreases a.size

  if a.last() is some(row) {
    if b.find(row) is some(at) {
      same_rows_same_sum(a[..a.size - 1], b.without(at), f)
    } else {
      same_rows_same_sum(a[..a.size - 1], b, f)
    }
  }
}

// The sum over one day's rows is what's heard on that day.
pub proof fn day_is_heard(state: State, rows: [(Text, Booking)], at: Acoustics, date: Date) {
  require has_distinct_ids(rows)
  require every row in rows { row.1.date == date and state.bookings.entries().has(row) }
  require every row in state.bookings.entries() { row.1.date != date or rows.has(row) }
  claim rows.sum(row => noise(at, row.1)) == heard(at, state.bookings, date)

  same_rows_same_sum(rows, state.bookings.entries(), row => noise_on(at, row.1, date))
}

// A change to one booking leaves the totals of other days right.
pub proof fn other_days_stand(before: Bookings, after: Bookings, id: Str, changed: Date) {
  require after.differs_only_at(before, id)
  require if before.row(id) is some(booking) { booking.date == changed }
  require if after.row(id) is some(booking) { booking.date == changed }
  claim every saved: Exposure? {
    every at: Acoustics {
      every date: Date {
        if date != changed and is_total(saved, at, before, date) {
          is_total(saved, at, after, date)
        }
      }
    }
  } by {
    same_rows_same_sum(before.entries(), after.entries(), row => noise_on(at, row.1, date))
  }
}

// A total stays right when figures change that its day's work doesn't use.
pub proof fn total_stands(
  saved: Exposure?,
  bookings: Bookings,
  date: Date,
  at: Acoustics,
  changed: Acoustics,
) {
  require is_total(saved, at, bookings, date)
  require every row in bookings.entries() {
    if row.1.date == date { identical(changed.figures(row.1), at.figures(row.1)) }
  }

  claim is_total(saved, changed, bookings, date)
}

// Whether two states differ at most in figures that no work uses from today on.
pub spec fn sounds_the_same(before: State, after: State, today: Date) -> Bool {
  identical(after.bookings, before.bookings)
    and identical(after.exposures, before.exposures)
    and every id: Text {
      (before.homes.row(id) is none) == (after.homes.row(id) is none)
        and every row in before.bookings.entries() {
          row.1.date < today
            or identical(acoustics(after, id).figures(row.1), acoustics(before, id).figures(row.1))
        }
    }
}

pub proof fn unused_figures_may_change(before: State, after: State, today: Date) {
  require sounds_the_same(before, after, today)
  claim if adds_up(before, today) { adds_up(after, today) }

  if not adds_up(before, today) { return }
  prove every id: Text {
    every date: Date {
      if date >= today and after.homes.row(id) is not none {
        is_total(after.exposures.row((id, date)), acoustics(after, id), after.bookings, date)
      }
    }
  } by {
    if date >= today and before.homes.row(id) is not none {
      total_stands(
        before.exposures.row((id, date)),
        before.bookings,
        date,
        acoustics(before, id),
        acoustics(after, id),
      )
    }
  }
}

spec fn noise_of(at: Acoustics, row: Booking?, date: Date) -> Int {
  if row is some(booking) { noise_on(at, booking, date) } else { 0 }
}

// A change to one booking moves what's heard by just that booking's noise.
pub proof fn heard_follows(at: Acoustics, before: Bookings, after: Bookings, id: Text, date: Date) {
  require after.differs_only_at(before, id)
  claim heard(at, after, date) - noise_of(at, after.row(id), date)
    == heard(at, before, date) - noise_of(at, before.row(id), date)

  heard_apart_from(at, before, id, date)
  same_rows_same_sum(before.entries(), after.entries(), row => if row.0 == id {
    0
  } else {
    noise_on(at, row.1, date)
  })
}

proof fn heard_apart_from(at: Acoustics, bookings: Bookings, id: Text, date: Date) {
  claim heard(at, bookings, date) - noise_of(at, bookings.row(id), date)
    == bookings.entries().sum(row => if row.0 == id { 0 } else { noise_on(at, row.1, date) })

  if bookings.entries().find_where(row => row.0 == id) is some(position) {
    sum_differs_at(
      bookings.entries(),
      position,
      row => noise_on(at, row.1, date),
      row => if row.0 == id { 0 } else { noise_on(at, row.1, date) },
    )
  }
}

// The saved energy is what's heard, and the day is loud exactly if that's over its limit.
pub proof fn total_is_heard(saved: Exposure?, at: Acoustics, bookings: Bookings, date: Date) {
  about is_total(saved, at, bookings, date)

  require is_total(saved, at, bookings, date)

  claim (saved?.energy else 0) == heard(at, bookings, date)
  claim is_over(saved)
    == (saved is some(total) and heard(at, bookings, date) > sound.daily_budget(total.limit_db))
}

// An index that has just a home's days over its limit has as many rows as there are such days.
pub proof fn index_counts_loud_days(exposures: Exposures, id: Text, year: Int) {
  require every key: (Text, Date) {
    exposures.rows_with(it => it.loud, (id, year)).has(key)
      == (key.0 == id and key.1.year == year and is_over(exposures.row(key)))
  }

  claim exposures.rows_with(it => it.loud, (id, year)).size() == loud_days(exposures, id, year)

  indexed = exposures.rows_with(it => it.loud, (id, year)).keys()
  over = exposures.entries()
    .filter(row => row.0.0 == id and row.0.1.year == year and is_over(row.1))
    .map(row => row.0)
  prove over.all_distinct(key => key)
  prove every key in over { indexed.has(key) }
  prove every key in indexed { over.has(key) }
  pigeonhole(over, key => key, indexed)
  pigeonhole(indexed, key => key, over)
}

// One sum is at most another if each of its terms is covered by the term with the same id.
proof fn covered_sum(
  a: [(Text, Booking)],
  b: [(Text, Booking)],
  f: fn((Text, Booking)) -> Int,
  g: fn((Text, Booking)) -> Int,
) {
  require has_distinct_ids(a), has_distinct_ids(b), every row in b { g(row) >= 0 }
  require every row in a {
    f(row) == 0 or any other in b { other.0 == row.0 and f(row) <= g(other) }
  }

  claim a.sum(f) <= b.sum(g)
  decreases a.size

  if a.last() is some(row) {
    if b.find_where(other => other.0 == row.0) is some(at) {
      covered_sum(a[..a.size - 1], b.without(at), f, g)
    } else {
      covered_sum(a[..a.size - 1], b, f, g)
    }
  }
}

proof fn noise_made_is_heard(before: State, after: State, id: Text, now: Now) {
  require same_work_done(before.bookings, after.bookings, now),
    same_figures_worked(before, after, now)
  require every (_, booking) in before.bookings.entries() {
    booking.next_revision <= before.history.next_revision
  }

  claim heard_so_far(acoustics(before, id), before.bookings, now)
    <= heard(acoustics(after, id), after.bookings, now.today)

  (was, at) = (acoustics(before, id), acoustics(after, id))
  prove every row in before.bookings.entries() {
    noise_made_today(was, row.1, now) == 0
      or (after.bookings.row(row.0) is some(later)
        and noise_made_today(was, row.1, now) <= noise_on(at, later, now.today))
  } by {
    part_done_is_heard(before, after, id, row.1, after.bookings.row(row.0), now)
  }

  covered_sum(
    before.bookings.entries(),
    after.bookings.entries(),
    row => noise_made_today(was, row.1, now),
    row => noise_on(at, row.1, now.today),
  )
}

proof fn part_done_is_heard(
  before: State,
  after: State,
  id: Text,
  booking: Booking,
  later: Booking?,
  now: Now,
) {
  require booking.part_done(now) == later?.part_done(now), same_figures_worked(before, after, now)
  require booking.next_revision <= before.history.next_revision
  claim noise_made_today(acoustics(before, id), booking, now) == 0
    or (later is some(kept)
      and noise_made_today(acoustics(before, id), booking, now)
        <= noise_on(acoustics(after, id), kept, now.today))

  if booking.date == now.today and minutes_worked(booking, now) > 0 and later is some(kept) {
    (was, figures) = (acoustics(before, id).figures(booking), acoustics(after, id).figures(kept))
    end = booking.hours.start + minutes_worked(booking, now)
    prove kept == Booking { ..booking, hours: kept.hours }
    prove every minute in booking.hours.start..end {
      was.energy_at(booking, minute) <= figures.energy_at(kept, minute)
    } by {
      history.hours_change_no_figure(figures.levels, figures.level, booking, kept, minute)
      history.hours_change_no_figure(figures.paths, figures.path, booking, kept, minute)
    }

    // Each minute brings as much as it did, so their sum does too.
    history.energy_is_covered(was, booking, end, figures, kept, kept.hours.end)
  }
}
