// Decides whether work may be booked. situations.stet gathers the facts.
import ./hourly { Margin, Margins }
import ./hours { Hours, Minute }
import ./sound { Energy }

// Where one home stands on the day in question.
pub data Listener {
  home: Text,
  heard: Energy,       // from the work that's already booked
  budget: Energy,      // the most that's within its limit
  per_minute: Energy,  // from the work that's being considered
  has_loud_day_left: Bool,
  margins: Margins,
}

// An hour that finished work has put over a ceiling is only a reason to refuse work that's in it.
fn Listener.has_room(self, margin: Margin, minutes: Minute) -> Bool {
  minutes == 0 or @per_minute * minutes <= margin.spare
}

fn Listener.is_over_ceiling(self, hours: Hours) -> Bool {
  claim result != hourly.have_room(@margins, @per_minute, hours.start, hours.end)

  @margins.any(margin => not @has_room(margin, margin.hour.minutes_shared(hours)))
}

// A day that's already over the limit has used its loud day, and doesn't use another.
fn Listener.needs_loud_day(self, minutes: Minute) -> Bool {
  @heard <= @budget < @heard + @per_minute * minutes
}

// All that decides when one machine may work at one face on one day.
pub data Situation {
  listeners: List<Listener>,
  quiet: List<Hours> = [],  // the granted quiet periods, at any home
  busy: List<Hours> = [],   // when the machine is already booked, at any face
  may_use_loud_days: Bool = true,
}

// The agreement, written without the code's helpers.
pub spec fn Situation.allows(self, start: Int, end: Int) -> Bool {
  (every period in @quiet { end <= period.start or period.end <= start })
    and (every booked in @busy { end <= booked.start or booked.end <= start })
    and @keeps_ceilings(start, end)
    and every home in @listeners {
      home.heard + home.per_minute * (end - start) <= home.budget
        or home.heard > home.budget
        or (home.has_loud_day_left and @may_use_loud_days)
    }
}

pub spec fn Situation.keeps_ceilings(self, start: Int, end: Int) -> Bool {
  opaque
  every home in @listeners { hourly.have_room(home.margins, home.per_minute, start, end) }
}

pub spec fn Situation.made_loud(self, minutes: Int) -> [Text] {
  @listeners
    .filter(
      home => home.heard <= home.budget and home.heard + home.per_minute * minutes > home.budget
    )
    .map(home => home.home)
}

pub type Refusal = quiet_period | machine_busy | over_ceiling | no_loud_days_left | needs_loud_day

pub fn Situation.refusal(self, hours: Hours) -> Refusal? {
  claim (result is none) == @allows(hours.start, hours.end)

  // The harms: a noisy minute in a quiet period, or a loud day at a home that has none to give.
  claim if result is none {
    every period in @quiet {
      every minute in hours.start..hours.end { not (period.start <= minute < period.end) }
    }
  }

  claim if result is none {
    every home in @listeners {
      if home.heard <= home.budget and not home.has_loud_day_left {
        home.heard + home.per_minute * (hours.end - hours.start) <= home.budget
      }
    }
  }

  @refusal_given(hours, @listeners.any(listener => listener.is_over_ceiling(hours)))
}

fn Situation.refusal_given(self, hours: Hours, is_over_ceiling: Bool) -> Refusal? {
  if @quiet.any(period => period.overlaps(hours)) { return :quiet_period }
  if @busy.any(booked => booked.overlaps(hours)) { return :machine_busy }
  if is_over_ceiling { return :over_ceiling }
  if @listeners.any(listener => listener.refuses(hours.minutes())) { return :no_loud_days_left }
  if not @may_use_loud_days
      and @listeners.any(listener => listener.needs_loud_day(hours.minutes())) {
    return :needs_loud_day
  }

  none
}

fn Listener.refuses(self, minutes: Minute) -> Bool {
  @needs_loud_day(minutes) and not @has_loud_day_left
}

// The homes that this work would take over their limits.
pub fn Situation.homes_made_loud(self, hours: Hours) -> List<Text> {
  claim result == @made_loud(hours.end - hours.start)

  @listeners
    .filter(listener => listener.needs_loud_day(hours.minutes()))
    .map(listener => listener.home)
}

// Those of them that have no loud day left.
pub fn Situation.homes_refusing(self, hours: Hours) -> List<Text> {
  @listeners.filter(listener => listener.refuses(hours.minutes())).map(listener => listener.home)
}

pub fn Situation.homes_over_ceiling(self, hours: Hours) -> List<Text> {
  @listeners.filter(listener => listener.is_over_ceiling(hours)).map(listener => listener.home)
}

// The most minutes of this work that each hour can take, at all of the homes.
fn Situation.room(self) -> Room {
  claim every start: Minute {
    every end: Minute { @keeps_ceilings(start, end) == fits(result, start, end) }
  }

  var room = Room()
  for at, listener in @listeners {
    invariant every start: Minute {
      every end: Minute {
        fits(room, start, end) == every home in @listeners[..at] {
          hourly.have_room(home.margins, home.per_minute, start, end)
        }
      }
    }

    listener.narrow(edit room)
  }

  room
}

type Room = Map<Hours, Minute>

spec fn fits(room: Room, start: Int, end: Int) -> Bool {
  opaque
  every hour: Hours {
    if room.get(hour) is some(minutes) { min(end, hour.end) - max(start, hour.start) <= minutes }
  }
}

fn Listener.narrow(self, edit room: Room) {
  claim every start: Minute {
    every end: Minute {
      fits(room, start, end)
        == (fits(old room, start, end) and hourly.have_room(@margins, @per_minute, start, end))
    }
  }

  for at, margin in @margins {
    invariant every start: Minute {
      every end: Minute {
        fits(room, start, end)
          == (fits(old room, start, end)
            and hourly.have_room(@margins[..at], @per_minute, start, end))
      }
    }

    room[margin.hour] = @most_minutes(margin, room.get(margin.hour) else margin.hour.minutes())
  }
}

fn Listener.most_minutes(self, margin: Margin, up_to: Minute) -> Minute {
  claim every minutes: Minute {
    (minutes <= result) == (minutes <= up_to and @has_room(margin, minutes))
  }

  var most = up_to
  while not @has_room(margin, most) { most -= 1 }
  most
}

// The longest part of these hours that would be accepted, and the earliest if several tie.
pub fn Situation.longest_part(self, wanted: Hours) -> Hours? {
  claim if result is some(part) {
    wanted.start <= part.start and part.end <= wanted.end and @allows(part.start, part.end)
  }

  claim every start in wanted.start..wanted.end {
    every end in start + 1..=wanted.end {
      if @allows(start, end) {
        result is some(part) and end - start <= part.end - part.start
      }
    }
  }

  room = @room()  // It would be too slow to ask each home about each part.
  var best: Hours? = none
  for start in wanted.start..wanted.end {
    invariant every earlier in wanted.start..start {
      every later in earlier + 1..=wanted.end {
        if @allows(earlier, later) {
          best is some(found) and later - earlier <= found.end - found.start
        }
      }
    }

    // Only a longer part is of interest. If that's refused, so is any that ends later.
    var end = start + (best?.minutes() else 0) + 1
    while end <= wanted.end {
      part = Hours { start, end }
      is_over_ceiling = room.any((hour, minutes) => hour.minutes_shared(part) > minutes)
      prove is_over_ceiling != fits(room, start, end)
      if @refusal_given(part, is_over_ceiling) is not none { break }

      best = part
      end += 1
    }
  }

  best
}
