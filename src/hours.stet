// Times within one day, by the quarry's clock.
import error
import ./sound { minutes_per_day }

// Minutes since midnight.
pub type Minute = Int where 0 <= it <= minutes_per_day

// These include their start and not their end, so one job may begin as another finishes.
pub data Hours { start: Minute, end: Minute } where start < end

pub fn Hours.minutes(self) -> Minute { @end - @start }

pub fn Hours.overlaps(self, other: Hours) -> Bool {
  claim result == (max(@start, other.start) < min(@end, other.end))

  @start < other.end and other.start < @end
}

pub fn Hours.minutes_shared(self, other: Hours) -> Minute {
  max(min(@end, other.end) - max(@start, other.start), 0)
}

// A Minute as callers write it, from "00:00" to "24:00".
pub data ClockTime { minute: Minute }

pub fn ClockTime.new(minute: Minute) -> ClockTime { ClockTime { minute } }

pub ClockTime is Shown {
  fn text(self) -> Text { "{(@minute / 60).zero_pad(2)}:{(@minute % 60).zero_pad(2)}" }
}

pub ClockTime is FromText {
  misfit = "must be a time from 00:00 to 24:00"

  fn read(text: Str) -> ClockTime? {
    [_, _, ':', _, _] = text.bytes else return none
    hour = try text.bytes[..2].parse_digits(10)
    minute = try text.bytes[3..].parse_digits(10)
    if hour > 24 or minute > 59 { return none }
    ClockTime(try Minute.of(hour * 60 + minute))
  }
}

pub fn Hours.from_request(start: ClockTime, end: ClockTime) -> Hours {
  if start.minute >= end.minute {
    fail error.bad_request("The end must be after the start, on the same day.", code: "bad_hours")
  }

  Hours { start: start.minute, end: end.minute }
}
