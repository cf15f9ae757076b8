// Decides whether work may be booked. diary.stet gathers the facts.
import ./hours { Hours, Minute }
import ./sound { Energy }

// Where one home stands on the day in question.
pub data Listener {
  home: Text,
  heard: Energy,       // from the work that's already booked
  budget: Energy,      // the most that's within its limit
  per_minute: Energy,  // from the work that's being considered
  has_loud_day_left: Bool,
}

// A day that's already over the limit has used its loud day, and doesn't use another.
fn Listener.needs_loud_day(self, minutes: Minute) -> Bool {
  @heard <= @budget < @heard + @per_minute * minutes
}

// All that decides when one machine may work at one face on one day.
pub data Situation {
  listeners: List<Listener>,
  quiet: List<Hours> = [],  // the granted quiet periods, at any home
  busy: List<Hours> = [],   // when the machine is already booked, at any face
  may_use_loud_days: Bool = true,
}

// The agreement, written without the code's helpers.
pub spec fn Situation.allows(self, start: Int, end: Int) -> Bool {
  (every period in @quiet { end <= period.start or period.end <= start })
    and (every booked in @busy { end <= booked.start or booked.end <= start })
    and every home in @listeners {
      home.heard + home.per_minute * (end - start) <= home.budget
        or home.heard > home.budget
        or (home.has_loud_day_left and @may_use_loud_days)
    }
}

pub spec fn Situation.made_loud(self, minutes: Int) -> [Text] {
  @listeners
    .filter(
      home => home.heard <= home.budget and home.heard + home.per_minute * minutes > home.budget
    )
    .map(home => home.home)
}

pub type Refusal = quiet_period | machine_busy | no_loud_days_left | needs_loud_day

pub fn Situation.refusal(self, hours: Hours) -> Refusal? {
  claim (result is none) == @allows(hours.start, hours.end)

  // The harms: a noisy minute in a quiet period, or a loud day at a home that has none to give.
  claim if result is none {
    every period in @quiet {
      every minute in hours.start..hours.end { not (period.start <= minute < period.end) }
    }
  }

  claim if result is none {
    every home in @listeners {
      if home.heard <= home.budget and not home.has_loud_day_left {
        home.heard + home.per_minute * (hours.end - hours.start) <= home.budget
      }
    }
  }

  if @quiet.any(period => period.overlaps(hours)) { return :quiet_period }
  if @busy.any(booked => booked.overlaps(hours)) { return :machine_busy }
  if @listeners.any(listener => listener.refuses(hours.minutes())) { return :no_loud_days_left }
  if not @may_use_loud_days
      and @listeners.any(listener => listener.needs_loud_day(hours.minutes())) {
    return :needs_loud_day
  }

  none
}

fn Listener.refuses(self, minutes: Minute) -> Bool {
  @needs_loud_day(minutes) and not @has_loud_day_left
}

// The homes that this work would take over their limits.
pub fn Situation.homes_made_loud(self, hours: Hours) -> List<Text> {
  claim result == @made_loud(hours.end - hours.start)

  @listeners
    .filter(listener => listener.needs_loud_day(hours.minutes()))
    .map(listener => listener.home)
}

// Those of them that have no loud day left.
pub fn Situation.homes_refusing(self, hours: Hours) -> List<Text> {
  @listeners.filter(listener => listener.refuses(hours.minutes())).map(listener => listener.home)
}

// The longest part of these hours that would be accepted, and the earliest if several tie.
pub fn Situation.longest_part(self, wanted: Hours) -> Hours? {
  claim if result is some(part) {
    wanted.start <= part.start and part.end <= wanted.end and @allows(part.start, part.end)
  }

  claim every start in wanted.start..wanted.end {
    every end in start + 1..=wanted.end {
      if @allows(start, end) {
        result is some(part) and end - start <= part.end - part.start
      }
    }
  }

  var best: Hours? = none
  for start in wanted.start..wanted.end {
    // Only a longer part is of interest. If that's refused, so is any that ends later.
    var end = start + (best?.minutes() else 0) + 1
    while end <= wanted.end and @refusal(Hours { start, end }) is none {
      best = Hours { start, end }
      end += 1
    }
  }

  best
}
