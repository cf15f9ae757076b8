with settings.Given = settings.give(tzdata.load("Europe/London") else panic("it's a zone"))

fn date(text: Str) -> Date { Date.read(text) else panic("it's a date") }
fn now(text: Str) -> Now { at(time.parse(text) else panic("it's a time")) }

const nine_to_ten = Hours { start: 540, end: 600 }

test "the day begins at the quarry's midnight" {
  expect now("2027-06-30T23:30:00Z") == Now { today: date("2027-07-01"), minute: 30 }
  expect now("2027-06-30T22:59:59Z") == Now { today: date("2027-06-30"), minute: 1440 }
}

test "hours are upcoming until they begin, and up to 366 days ahead" {
  nine = now("2027-03-01T09:00:00Z")
  nine.check_upcoming(date("2027-03-01"), nine_to_ten)
  nine.check_upcoming(date("2028-03-01"), nine_to_ten)
  expect nine.check_upcoming(date("2028-03-02"), nine_to_ten) fails _
  expect nine.check_upcoming(date("2027-02-28"), nine_to_ten) fails _
  expect now("2027-03-01T09:00:01Z").check_upcoming(date("2027-03-01"), nine_to_ten) fails _
}

test "only the hour that the clocks skip or repeat is refused" {
  night = date(each("2027-03-28", "2027-10-31"))
  check_no_clock_change(night, Hours { start: 0, end: 60 })
  check_no_clock_change(night, Hours { start: 120, end: 1440 })
  expect check_no_clock_change(night, Hours { start: 0, end: 61 }) fails _
  expect check_no_clock_change(night, Hours { start: 119, end: 180 }) fails _
}
