// These tests break each rule in `State.rules` on purpose. The routes never do, so nothing else
// would notice if a rule were weakened or removed.
import settings
import zone
import ./hours { Minute }
import ./sound { SoundPath }

with settings.Given = settings.give(zone.Zone.new_utc())

const drill = Machine { kind: :drill, level_db: 90 }

const mill: Home = Home {
  address: "The Mill",
  limit_db: 50,
  loud_days_per_year: 1,
  paths: Map.of_pairs([("north", SoundPath { distance_m: 100 })]),
}

fn is_allowed(
  before: State,
  role: Int,
  now: Moment = Moment.epoch(),
  make_edit: fn(edit State),
) -> Bool {
  var after = copy before, tx = saved_state.fake_tx("ann", now, role)
  make_edit(edit after)
  saved_state.run_rules(before, after, edit tx)
  tx.broken_rule is none
}

table Figure | limit: Int {
  machine    | 200
  face       | 50
  home       | 100
}

fn add_figures(edit state: State, figure: Figure, count: Int) {
  for i in 0..count {
    match figure {
      :machine => state.machines.put("{i}", drill)
      :face => state.faces.put("{i}", Face { description: "North" })
      :home => state.homes.put("{i}", mill)
    }
  }
}

test "only the manager changes the figures" {
  (role, figure) = (each(0..=manager_role), each(Figure.all))
  allowed = is_allowed(State {}, role, state => add_figures(edit state, figure, 1))
  expect allowed == (role == manager_role)
}

test "only the manager replaces a figure" {
  (role, now) = (each(0..=manager_role), calendar.at(Moment.epoch()))
  allowed = is_allowed(State {}, role, state => state.history.replace_level(now, "drill", 80, 70))
  expect allowed == (role == manager_role)
}

test "only the manager says which ceilings a day keeps" {
  (role, former) = (each(0..=manager_role), FormerCeilings { ceilings: [], last_day: march(2) })
  allowed = is_allowed(State {}, role, state => state.former_ceilings.put("mill", former))
  expect allowed == (role == manager_role)
}

test "the site stays within its size limits" {
  figure = each(Figure.all)
  count = each(figure.limit, figure.limit + 1)
  allowed = is_allowed(State {}, manager_role, state => add_figures(edit state, figure, count))
  expect allowed == (count == figure.limit)
}

test "only the manager says who lives where" {
  role = each(0..=manager_role)
  allowed = is_allowed(State {}, role, state => state.residents.put("ann", "mill"))
  expect allowed == (role == manager_role)
}

fn march(day: Int) -> Date { Date.of(2027, 3, day) else panic("it's a date") }

fn drilling(start: Minute, end: Minute) -> Booking {
  Booking {
    date: march(2),
    hours: Hours { start, end },
    machine: "drill",
    face: "north",
    foreman: "fred",
  }
}

fn add_bookings(edit state: State, count: Minute) {
  for i in 0..count { state.bookings.put("{i}", drilling(i, i + 1)) }
}

test "only a foreman or the manager books work, up to 100 times a day" {
  expect not is_allowed(State {}, 0, state => add_bookings(edit state, 1))
  expect is_allowed(State {}, foreman_role, state => add_bookings(edit state, 100))
  expect not is_allowed(State {}, foreman_role, state => add_bookings(edit state, 101))
}

test "only its foreman or the manager changes a booking" {
  (foreman, role) = (each("ann", "fred"), each(foreman_role, manager_role))
  var before = State {}
  before.bookings.put("b", Booking { ..drilling(0, 120), foreman })
  may_change = foreman == "ann" or role == manager_role
  taken_over = Booking { ..drilling(0, 60), foreman: "ann" }
  expect is_allowed(before, role, state => state.bookings.put("b", taken_over)) == may_change
  expect is_allowed(before, role, state => state.bookings.remove("b")) == may_change
}

test "a loud day is within its home's allowance" {
  at_limit = Exposure { energy: sound.daily_budget(50), limit_db: 50 }
  loud = Exposure { ..at_limit, energy: at_limit.energy + 1 }
  var before = State {}
  before.homes.put("mill", mill)
  expect is_allowed(before, foreman_role, state => state.exposures.put(("mill", march(2)), loud))

  before.exposures.put(("mill", march(2)), loud)
  second = ("mill", march(3))
  expect is_allowed(before, foreman_role, state => state.exposures.put(second, at_limit))
  expect not is_allowed(before, foreman_role, state => state.exposures.put(second, loud))
}

test "work that has been done never changes" {
  var before = State {}
  before.bookings.put("a", drilling(0, 120))
  now = march(2).start_of_day() + 1h
  expect is_allowed(before, manager_role, now, state => state.bookings.put("a", drilling(0, 60)))
  expect not is_allowed(
    before,
    manager_role,
    now,
    state => state.bookings.put("a", drilling(0, 59)),
  )
  expect not is_allowed(before, manager_role, now, state => state.bookings.remove("a"))
}

test "a past day's totals never change" {
  var before = State {}
  before.homes.put("mill", mill)
  before.exposures.put(("mill", march(2)), Exposure { energy: 1, limit_db: 50 })
  day = each(2, 3)
  allowed = is_allowed(before, manager_role, march(day).start_of_day(), state => {
    state.exposures.remove(("mill", march(2)))
  })

  expect allowed == (day == 2)
}

test "a home that's removed keeps today's total" {
  var before = State {}
  before.homes.put("mill", mill)
  before.exposures.put(("mill", march(2)), Exposure { energy: 1, limit_db: 50 })
  day = each(1, 2)
  allowed = is_allowed(before, manager_role, march(day).start_of_day(), state => {
    state.homes.remove("mill")
    state.exposures.remove(("mill", march(2)))
  })

  expect allowed == (day == 1)
}

test "once work has begun, today's limits never change" {
  var before = State {}
  before.homes.put("mill", mill)
  before.bookings.put("b", drilling(60, 120))
  before.exposures.put(("mill", march(2)), Exposure { energy: 1, limit_db: 50 })
  (time_of_day, is_removed) = (each(1h, 1h + 1s), each(false, true))
  allowed = is_allowed(before, manager_role, march(2).start_of_day() + time_of_day, state => {
    state.exposures.put(("mill", march(2)), Exposure { energy: 1, limit_db: 60 })
    if is_removed { state.exposures.remove(("mill", march(2))) }
  })

  expect allowed == (time_of_day == 1h)
}

fn quiet_hour(status: QuietStatus, requester: Str = "ann") -> QuietPeriod {
  hours = Hours { start: 60, end: 120 }
  QuietPeriod { date: march(2), hours, home: "mill", requester, reason: "", status }
}

test "only its requester adds a quiet period" {
  (period, role) = (quiet_hour(:requested, each("ann", "bo")), each(0..=manager_role))
  expect is_allowed(State {}, role, state => state.quiet_periods.put("q", period))
    == (period.requester == "ann")
}

test "only its requester withdraws a quiet period, or the manager once they've left" {
  (period, role) = (quiet_hour(each(QuietStatus.all), each("ann", "bo")), each(0..=manager_role))
  home = each("mill", "farm", "")
  var before = State {}
  before.quiet_periods.put("q", period)
  if home != "" { before.residents.put(period.requester, home) }
  expect is_allowed(before, role, state => state.quiet_periods.remove("q"))
    == if home == "mill" { period.requester == "ann" } else { role == manager_role }
}

test "only the manager decides on a quiet period" {
  var before = State {}
  if each(false, true) { before.quiet_periods.put("q", quiet_hour(:requested)) }
  role = each(0..=manager_role)
  allowed = is_allowed(before, role, state => state.quiet_periods.put("q", quiet_hour(:granted)))
  expect allowed == (role == manager_role)
}

test "a request for quiet only changes by being decided, once" {
  (was, status) = (each(QuietStatus.all), each(QuietStatus.all))
  var before = State {}
  before.quiet_periods.put("q", quiet_hour(was))
  decided = quiet_hour(status)
  expect is_allowed(before, manager_role, state => state.quiet_periods.put("q", decided))
    == (was is :requested or status == was)

  moved = QuietPeriod { ..decided, date: march(3) }
  expect not is_allowed(before, manager_role, state => state.quiet_periods.put("q", moved))
}

test "work and granted quiet never overlap, whichever is saved first" {
  (booking, period) = (drilling(0, each(60, 61)), quiet_hour(:granted))
  is_clear = booking.hours.end == 60
  var granted = State {}, booked = State {}
  granted.quiet_periods.put("q", period)
  booked.bookings.put("b", booking)
  expect is_allowed(granted, manager_role, state => state.bookings.put("b", booking)) == is_clear
  expect is_allowed(booked, manager_role, state => state.quiet_periods.put("q", period)) == is_clear
}

test "booked work can't be lengthened or moved into granted quiet" {
  var before = State {}
  before.quiet_periods.put("q", quiet_hour(:granted))
  next_day = Booking { ..drilling(0, 180), date: march(3) }
  before.bookings.put("b", each(drilling(0, 60), drilling(120, 180), next_day))
  (start, end) = each((0, 60), (0, 61), (60, 120), (119, 180), (120, 180))
  allowed = is_allowed(before, manager_role, state => state.bookings.put("b", drilling(start, end)))
  expect allowed == (end <= 60 or start >= 120)
}
