// Decides whether work may be booked. diary.stet gathers the facts.
import ./hours { Hours, Minute }
import ./sound { Energy }

// Where one home stands on the day in question.
pub data Listener {
  home: Text,
  heard: Energy,       // from the work that's already booked
  budget: Energy,      // the most that's within its limit
  per_minute: Energy,  // from the work that's being considered
  has_loud_day_left: Bool,
}

// A day that's already over the limit has used its loud day, and doesn't use another.
fn Listener.needs_loud_day(self, minutes: Minute) -> Bool {
  @heard <= @budget < @heard + @per_minute * minutes
}

// All that decides when one machine may work at one face on one day.
pub data Situation {
  listeners: List<Listener>,
  quiet: List<Hours> = [],  // the granted quiet periods, at any home
  busy: List<Hours> = [],   // when the machine is already booked, at any face
  may_use_loud_days: Bool = true,
}

pub type Refusal = quiet_period | machine_busy | no_loud_days_left | needs_loud_day

pub fn Situation.refusal(self, hours: Hours) -> Refusal? {
  if @quiet.any(period => period.overlaps(hours)) { return :quiet_period }
  if @busy.any(booked => booked.overlaps(hours)) { return :machine_busy }
  if @listeners.any(listener => listener.refuses(hours.minutes())) { return :no_loud_days_left }
  if not @may_use_loud_days
      and @listeners.any(listener => listener.needs_loud_day(hours.minutes())) {
    return :needs_loud_day
  }

  none
}

fn Listener.refuses(self, minutes: Minute) -> Bool {
  @needs_loud_day(minutes) and not @has_loud_day_left
}

// The homes that this work would take over their limits.
pub fn Situation.homes_made_loud(self, hours: Hours) -> List<Text> {
  @listeners
    .filter(listener => listener.needs_loud_day(hours.minutes()))
    .map(listener => listener.home)
}

// Those of them that have no loud day left.
pub fn Situation.homes_refusing(self, hours: Hours) -> List<Text> {
  @listeners.filter(listener => listener.refuses(hours.minutes())).map(listener => listener.home)
}

// The longest part of these hours that would be accepted, and the earliest if several tie.
pub fn Situation.longest_part(self, wanted: Hours) -> Hours? {
  var best: Hours? = none
  for start in wanted.start..wanted.end {
    // Only a longer part is of interest. If that's refused, so is any that ends later.
    var end = start + (best?.minutes() else 0) + 1
    while end <= wanted.end and @refusal(Hours { start, end }) is none {
      best = Hours { start, end }
      end += 1
    }
  }

  best
}
