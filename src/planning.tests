// This home has room for 100 minutes of the work, less what it has heard.
fn listener(home: Str, has_loud_day_left: Bool, heard: Energy = 0) -> Listener {
  Listener { home, heard, budget: 100, per_minute: 1, has_loud_day_left, margins: Frozen.of([]) }
}

fn first(minutes: Minute) -> Hours { Hours { start: 0, end: minutes } }

test "work that just reaches a limit needs no loud day" {
  situation = Situation { listeners: [listener("mill", has_loud_day_left: false, heard: 40)] }
  expect situation.refusal(first(60)) is none
  expect situation.refusal(first(61)) == :no_loud_days_left
}

test "one home with no loud day left is enough to refuse" {
  situation = Situation { listeners: [listener("farm", true), listener("mill", false)] }
  expect situation.refusal(first(101)) == :no_loud_days_left
  expect situation.homes_made_loud(first(101)) == ["farm", "mill"]
  expect situation.homes_refusing(first(101)) == ["mill"]
}

test "a day that's already loud needs no second loud day" {
  situation = Situation { listeners: [listener("mill", has_loud_day_left: false, heard: 101)] }
  expect situation.refusal(first(500)) is none
  expect situation.homes_made_loud(first(500)).is_empty()
}

test "a machine may begin one job as it finishes another" {
  situation = Situation { listeners: [], busy: [Hours { start: 60, end: 120 }] }
  expect situation.refusal(first(60)) is none
  expect situation.refusal(first(61)) == :machine_busy
}

test "a foreman may choose to keep the loud days" {
  situation = Situation { listeners: [listener("mill", true)], may_use_loud_days: false }
  expect situation.refusal(first(101)) == :needs_loud_day
  expect situation.longest_part(first(500)) == first(100)
}

// Each is the start of an hour that's five minutes long, and how many of them the home has room
// for.
fn with_margins(home: Listener, margins: [(Few, Int)]) -> Listener {
  found = margins.map(((start, spare)) => Margin { hour: Hours { start, end: start + 5 }, spare })
  Listener { ..home, margins: Frozen.of(found) }
}

test "a ceiling is the reason after quiet and a busy machine, and before loud days" {
  mill = with_margins(listener("mill", has_loud_day_left: each(false, true)), [(0, 4)])
  var situation = Situation { listeners: [listener("farm", true), mill], may_use_loud_days: false }
  expect situation.refusal(first(4)) is none
  expect situation.refusal(first(101)) == :over_ceiling
  expect situation.homes_over_ceiling(first(101)) == ["mill"]
  situation.busy.push(first(1))
  expect situation.refusal(first(101)) == :machine_busy
  situation.quiet.push(first(1))
  expect situation.refusal(first(101)) == :quiet_period
}

test "an hour that's already over only refuses work that's in it" {
  situation = Situation { listeners: [with_margins(listener("mill", true), [(10, -1)])] }
  expect situation.refusal(first(10)) is none
  expect situation.refusal(first(11)) == :over_ceiling
}

type Few = Int where 0 <= it <= 20

test "the longest part is the one that trying every part finds" (
  jobs: List<(Few, Few)>,
  room: Few,
  margins: List<List<(Few, Few)>>,
) {
  others = margins.map(
    own => with_margins(listener("farm", true), own.map(((start, spare)) => (start, spare / 3 - 1)))
  )
  situation = Situation {
    listeners: others + [listener("mill", has_loud_day_left: false, heard: 100 - room)],
    busy: jobs.map(((start, extra)) => Hours { start, end: start + extra / 4 + 1 }),
  }

  var accepted = List<Hours>()
  for start in 2..22 {
    for end in start + 1..=22 {
      if situation.refusal(Hours { start, end }) is none { accepted.push(Hours { start, end }) }
    }
  }

  expect situation.longest_part(Hours { start: 2, end: 22 })
    == accepted.min_by(part => (-part.minutes(), part.start))
}
