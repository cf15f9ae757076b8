expect ClockTime.read("09:05") == ClockTime(545)
expect Hours.from_request(ClockTime(60), ClockTime(60)) fails error.Error { status: 400, .. }

test "every time reads back" {
  for minute in 0..=1440 {
    expect ClockTime.read("{ClockTime(minute)}") == ClockTime(minute)
  }
}

test "other times are refused" {
  expect ClockTime.read(each("", "9:00", "24:01", "12:60", "+1:00", "09:00:00", "é:00")) is none
}
