// The quarry's own date and time, which may not be the server's.
import error
import settings
import time { Date, TimeOfDay }
import tzdata
import zone { LocalTime, Zone }
import ./hours { Hours, Minute }
import ./sound { minutes_per_day, minutes_per_hour }

pub const max_days_ahead = 366

// There's no default, since in the wrong zone, work that has been done could seem still to come.
pub fn zone_from_settings() -> Zone {
  settings.parsed("TIME_ZONE", tzdata.load, "a zone such as Europe/London")
    else fail settings.invalid("TIME_ZONE", "set it to the quarry's zone, such as Europe/London")
}

// `minute` is the first one that isn't already under way.
pub data Now { today: Date, minute: Minute }

pub fn at(moment: Moment) -> Now {
  local = settings.Given<Zone>.get().to_local(moment)
  Now { today: local.date, minute: local.time.ms_since_midnight().ceil_div(60_000) }
}

pub fn Now.has_begun(self, date: Date, hours: Hours) -> Bool {
  date < @today or (date == @today and hours.start < @minute)
}

pub fn Now.has_ended(self, date: Date, hours: Hours) -> Bool {
  date < @today or (date == @today and hours.end <= @minute)
}

// Whether any minute of this work that's still to come lies within that hour.
pub fn Now.has_yet_to_work(self, date: Date, work: Hours, hour: Hours) -> Bool {
  work.overlaps(hour) and not @has_ended(date, work) and not @has_ended(date, hour)
}

pub fn Now.check_upcoming(self, date: Date, hours: Hours) {
  error.check(not @has_begun(date, hours), "That time has already begun.", code: "in_the_past")
  error.check(
    time.days_between(@today, date) <= max_days_ahead,
    "The diary only runs {max_days_ahead} days ahead.",
    code: "too_far_ahead",
  )
}

// Hours that the clocks skip or repeat don't last as long as they seem to, so their noise would be
// miscounted.
pub fn check_no_clock_change(date: Date, hours: Hours) {
  quarry_zone = settings.Given<Zone>.get()
  for minute in hours.start..hours.end {
    local = LocalTime { date, time: TimeOfDay.from_ms_since_midnight(minute * 60_000) }
    if quarry_zone.to_moment(local) is not :unique(_) {
      fail error.bad_request("The clocks change during those hours.", code: "clock_change")
    }
  }
}

// A claim can't read a setting, so the functions that claims describe are given this.
pub fn given_zone() -> Frozen<Zone> { settings.Given<Zone>.get() }

// The times that the clocks jump over on this date, when they go forward.
pub fn skipped_on(zone: Zone, date: Date) -> Hours? {
  // No zone is as much as a day away from UTC.
  change = try zone.next_change(date.start_of_day() - 24h)
  if change > date.start_of_day() + 48h { return none }

  skipped = List.filled_by(minutes_per_day, minute => {
    local = LocalTime { date, time: TimeOfDay.from_ms_since_midnight(minute * 60_000) }
    zone.to_moment(local) is :skipped(_, _)
  })

  Hours { start: try skipped.find(true), end: (try skipped.find_last_where(it => it)) + 1 }
}

// Whether these are 60 minutes in a row. Those that the clocks skip don't count, so 00:30 to 02:30
// may be.
pub spec fn is_an_hour(zone: Zone, date: Date, hours: Hours) -> Bool {
  opaque
  hours.minutes() - (skipped_on(zone, date)?.minutes_shared(hours) else 0) == 60
}

// Each 60 minutes in a row on this date, beginning on any minute.
pub fn hours_on(zone: Zone, date: Date) -> List<Hours> {
  claim every hours: Hours { result.has(hours) == is_an_hour(zone, date, hours) }

  skipped = skipped_on(zone, date)
  longest = minutes_per_hour + (skipped?.minutes() else 0)
  var found = List<Hours>()
  for start in 0..minutes_per_day {
    for end in start + minutes_per_hour..min(start + longest, minutes_per_day) + 1 {
      invariant every hours: Hours {
        found.has(hours)
          == ((hours.start < start or (hours.start == start and hours.end < end))
            and is_an_hour(zone, date, hours))
      }

      hours = Hours { start, end }
      if hours.minutes() - (skipped?.minutes_shared(hours) else 0) == minutes_per_hour {
        found.push(hours)
      }
    }
  }

  found
}
