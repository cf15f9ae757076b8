with settings.Given = settings.give(tzdata.load("Europe/London") else panic("it's a zone"))

fn date(text: Str) -> Date { Date.read(text) else panic("it's a date") }
fn now(text: Str) -> Now { at(time.parse(text) else panic("it's a time")) }

const nine_to_ten = Hours { start: 540, end: 600 }

test "the day begins at the quarry's midnight" {
  expect now("2027-06-30T23:30:00Z") == Now { today: date("2027-07-01"), minute: 30 }
  expect now("2027-06-30T22:59:59Z") == Now { today: date("2027-06-30"), minute: 1440 }
}

test "hours are upcoming until they begin, and up to 366 days ahead" {
  nine = now("2027-03-01T09:00:00Z")
  nine.check_upcoming(date("2027-03-01"), nine_to_ten)
  nine.check_upcoming(date("2028-03-01"), nine_to_ten)
  expect nine.check_upcoming(date("2028-03-02"), nine_to_ten) fails _
  expect nine.check_upcoming(date("2027-02-28"), nine_to_ten) fails _
  expect now("2027-03-01T09:00:01Z").check_upcoming(date("2027-03-01"), nine_to_ten) fails _
}

test "only the hour that the clocks skip or repeat is refused" {
  night = date(each("2027-03-28", "2027-10-31"))
  check_no_clock_change(night, Hours { start: 0, end: 60 })
  check_no_clock_change(night, Hours { start: 120, end: 1440 })
  expect check_no_clock_change(night, Hours { start: 0, end: 61 }) fails _
  expect check_no_clock_change(night, Hours { start: 119, end: 180 }) fails _
}

test "60 minutes begin on any minute, and don't cross midnight" {
  hours = hours_on(given_zone(), date(each("2027-03-27", "2027-03-29", "2027-10-31")))
  expect hours == List.filled_by(1381, start => Hours { start, end: start + 60 })
}

test "60 minutes run across the hour that the clocks skip" {
  hours = hours_on(given_zone(), date("2027-03-28"))
  expect hours.filter(hour => hour.start == 30) == [Hours { start: 30, end: 150 }]
  expect hours.filter(hour => hour.start == 120) == [Hours { start: 120, end: 180 }]
}

test "the skipped minutes are found in any zone" {
  (name, day, start, end) = each(
    ("America/Santiago", "2027-09-05", 0, 60),
    ("America/Nuuk", "2027-03-27", 1380, 1440),
    ("Australia/Lord_Howe", "2027-10-03", 120, 150),
    ("Pacific/Auckland", "2027-09-26", 120, 180),
  )
  expect skipped_on(tzdata.load(name) else panic("it's a zone"), date(day)) == Hours { start, end }
}
