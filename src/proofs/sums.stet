// Lemmas about sums over the bookings.
part of agreement

pub spec fn has_distinct_ids(rows: [(Text, Booking)]) -> Bool {
  every i in 0..rows.size {
    every j in 0..i { rows[j].0 != rows[i].0 }
  }
}

// Two lists have the same sum if they have the same rows, apart from those that add nothing.
pub proof fn same_rows_same_sum(
  a: [(Text, Booking)],
  b: [(Text, Booking)],
  f: fn((Text, Booking)) -> Int,
) {
  require has_distinct_ids(a), has_distinct_ids(b)
  require every row in a { f(row) == 0 or b.has(row) }
  require every row in b { f(row) == 0 or a.has(row) }
  claim a.sum(f) == b.sum(f)
  decreases a.size

  if a.last() is some(row) {
    if b.find(row) is some(at) {
      same_rows_same_sum(a[..a.size - 1], b.without(at), f)
    } else {
      same_rows_same_sum(a[..a.size - 1], b, f)
    }
  }
}

// The sum over one day's rows is what's heard on that day.
pub proof fn day_is_heard(state: State, rows: [(Text, Booking)], home: Home, date: Date) {
  require has_distinct_ids(rows)
  require every row in rows { row.1.date == date and state.bookings.entries().has(row) }
  require every row in state.bookings.entries() { row.1.date != date or rows.has(row) }
  claim rows.sum(row => noise(state.machines, row.1, home))
    == heard(state.machines, state.bookings, home, date)

  same_rows_same_sum(
    rows,
    state.bookings.entries(),
    row => noise_on(state.machines, row.1, home, date),
  )
}

// A change to one booking leaves the totals of other days right.
pub proof fn other_days_stand(
  machines: Machines,
  before: Bookings,
  after: Bookings,
  id: Str,
  changed: Date,
) {
  require after.differs_only_at(before, id)
  require if before.row(id) is some(booking) { booking.date == changed }
  require if after.row(id) is some(booking) { booking.date == changed }
  claim every saved: Exposure? {
    every home: Home {
      every date: Date {
        if date != changed and is_total(saved, machines, before, home, date) {
          is_total(saved, machines, after, home, date)
        }
      }
    }
  } by {
    same_rows_same_sum(
      before.entries(),
      after.entries(),
      row => noise_on(machines, row.1, home, date),
    )
  }
}

// A total stays right when figures change that its day's work doesn't use.
pub proof fn total_stands(
  saved: Exposure?,
  bookings: Bookings,
  date: Date,
  machines: Machines,
  home: Home,
  new_machines: Machines,
  new_home: Home,
) {
  require is_total(saved, machines, bookings, home, date)
  require new_home.limit_db == home.limit_db
  require every row in bookings.entries() {
    if row.1.date == date {
      new_machines.row(row.1.machine) == machines.row(row.1.machine)
        and new_home.paths.get(row.1.face) == home.paths.get(row.1.face)
    }
  }

  claim is_total(saved, new_machines, bookings, new_home, date)

  sum_same(
    bookings.entries(),
    row => noise_on(machines, row.1, home, date),
    row => noise_on(new_machines, row.1, new_home, date),
  )
}

// Whether two states differ at most in figures that no work uses from today on.
pub spec fn sounds_the_same(before: State, after: State, today: Date) -> Bool {
  identical(after.bookings, before.bookings)
    and identical(after.exposures, before.exposures)
    and (every row in before.bookings.entries() {
      row.1.date < today or after.machines.row(row.1.machine) == before.machines.row(row.1.machine)
    })
    and every id: Text {
      if before.homes.row(id) is some(home) {
        after.homes.row(id) is some(later)
          and later.limit_db == home.limit_db
          and every row in before.bookings.entries() {
            row.1.date < today or later.paths.get(row.1.face) == home.paths.get(row.1.face)
          }
      } else {
        after.homes.row(id) is none
      }
    }
}

pub proof fn unused_figures_may_change(before: State, after: State, today: Date) {
  require sounds_the_same(before, after, today)
  claim if adds_up(before, today) { adds_up(after, today) }

  if not adds_up(before, today) { return }
  prove every id: Text {
    every date: Date {
      if date >= today and after.homes.row(id) is some(later) {
        is_total(after.exposures.row((id, date)), after.machines, after.bookings, later, date)
      }
    }
  } by {
    if date >= today
        and before.homes.row(id) is some(home)
        and after.homes.row(id) is some(changed) {
      total_stands(
        before.exposures.row((id, date)),
        before.bookings,
        date,
        before.machines,
        home,
        after.machines,
        changed,
      )
    }
  }
}

spec fn noise_of(machines: Machines, row: Booking?, home: Home, date: Date) -> Int {
  if row is some(booking) { noise_on(machines, booking, home, date) } else { 0 }
}

// A change to one booking moves what's heard by just that booking's noise.
pub proof fn heard_follows(
  machines: Machines,
  before: Bookings,
  after: Bookings,
  id: Text,
  home: Home,
  date: Date,
) {
  require after.differs_only_at(before, id)
  claim heard(machines, after, home, date) - noise_of(machines, after.row(id), home, date)
    == heard(machines, before, home, date) - noise_of(machines, before.row(id), home, date)

  heard_apart_from(machines, before, id, home, date)
  heard_apart_from(machines, after, id, home, date)
  same_rows_same_sum(before.entries(), after.entries(), row => if row.0 == id {
    0
  } else {
    noise_on(machines, row.1, home, date)
  })
}

proof fn heard_apart_from(
  machines: Machines,
  bookings: Bookings,
  id: Text,
  home: Home,
  date: Date,
) {
  claim heard(machines, bookings, home, date) - noise_of(machines, bookings.row(id), home, date)
    == bookings.entries()
      .sum(row => if row.0 == id { 0 } else { noise_on(machines, row.1, home, date) })

  if bookings.entries().find_where(row => row.0 == id) is some(at) {
    sum_differs_at(
      bookings.entries(),
      at,
      row => noise_on(machines, row.1, home, date),
      row => if row.0 == id { 0 } else { noise_on(machines, row.1, home, date) },
    )
  }
}

// The saved energy is what's heard, and the day is loud exactly if that's over the home's limit.
pub proof fn total_is_heard(
  saved: Exposure?,
  machines: Machines,
  bookings: Bookings,
  home: Home,
  date: Date,
) {
  about is_total(saved, machines, bookings, home, date)

  require is_total(saved, machines, bookings, home, date)

  claim (saved?.energy else 0) == heard(machines, bookings, home, date)
  claim is_over(saved)
    == (heard(machines, bookings, home, date) > sound.daily_budget(home.limit_db))
}

// An index that has just a home's days over its limit has as many rows as there are such days.
pub proof fn index_counts_loud_days(exposures: Exposures, id: Text, year: Int) {
  require every key: (Text, Date) {
    exposures.rows_with(it => it.loud, (id, year)).has(key)
      == (key.0 == id and key.1.year == year and is_over(exposures.row(key)))
  }

  claim exposures.rows_with(it => it.loud, (id, year)).size() == loud_days(exposures, id, year)

  indexed = exposures.rows_with(it => it.loud, (id, year)).keys()
  over = exposures.entries()
    .filter(row => row.0.0 == id and row.0.1.year == year and is_over(row.1))
    .map(row => row.0)
  prove over.all_distinct(key => key)
  prove every key in over { indexed.has(key) }
  prove every key in indexed { over.has(key) }
  pigeonhole(over, key => key, indexed)
  pigeonhole(indexed, key => key, over)
}

// One sum is at most another if each of its terms is covered by the term with the same id.
proof fn covered_sum(
  a: [(Text, Booking)],
  b: [(Text, Booking)],
  f: fn((Text, Booking)) -> Int,
  g: fn((Text, Booking)) -> Int,
) {
  require has_distinct_ids(a), has_distinct_ids(b), every row in b { g(row) >= 0 }
  require every row in a {
    f(row) == 0 or any other in b { other.0 == row.0 and f(row) <= g(other) }
  }

  claim a.sum(f) <= b.sum(g)
  decreases a.size

  if a.last() is some(row) {
    if b.find_where(other => other.0 == row.0) is some(at) {
      covered_sum(a[..a.size - 1], b.without(at), f, g)
    } else {
      covered_sum(a[..a.size - 1], b, f, g)
    }
  }
}

proof fn noise_made_is_heard(
  machines: Machines,
  before: Bookings,
  after: Bookings,
  home: Home,
  now: Now,
) {
  require same_work_done(before, after, now)
  claim before.entries().sum(row => noise_made_today(machines, row.1, home, now))
    <= heard(machines, after, home, now.today)

  prove every row in before.entries() {
    noise_made_today(machines, row.1, home, now) == 0
      or (after.row(row.0) is some(later)
        and noise_made_today(machines, row.1, home, now)
          <= noise_on(machines, later, home, now.today))
  } by {
    part_done_is_heard(machines, row.1, after.row(row.0), home, now)
  }

  covered_sum(
    before.entries(),
    after.entries(),
    row => noise_made_today(machines, row.1, home, now),
    row => noise_on(machines, row.1, home, now.today),
  )
}

proof fn part_done_is_heard(
  machines: Machines,
  booking: Booking,
  later: Booking?,
  home: Home,
  now: Now,
) {
  require booking.part_done(now) == later?.part_done(now)
  claim noise_made_today(machines, booking, home, now) == 0
    or (later is some(kept)
      and noise_made_today(machines, booking, home, now)
        <= noise_on(machines, kept, home, now.today))
}
