// Time as whole seconds and days since the start of 1970, in UTC.
import time

pub const seconds_per_day = 86_400

// Both end with the year 9999.
pub type Second = Int where 0 <= it < 2_932_897 * seconds_per_day
pub type Day = Int where 0 <= it < 2_932_897

pub fn day_of(second: Second) -> Day { second / seconds_per_day }

pub fn date_of(second: Second) -> time.Date { time.Date.from_day_number(day_of(second)) }

pub fn month_end(day: Day) -> Day {
  claim day <= result <= day + 30
  claim time.Date.from_day_number(result).month == time.Date.from_day_number(day).month
  claim result == 2_932_896 or time.Date.from_day_number(result + 1).day == 1

  Day(time.Date.from_day_number(day).year_month().last_day().day_number())
}

// Reads an RFC 3339 timestamp or Unix seconds, and drops any fraction of a second.
pub fn parse_time(text: Str) -> Second? {
  if time.parse(text) is some(moment) { return Second.of(moment.seconds()) }
  (whole, fraction) = text.cut('.')
  if fraction is some(digits) and not digits.bytes.all(c => c.is_digit()) { return none }
  Second.of(try Int.of(try whole.to_u64()))
}

test "every spelling of a second gives the same number" {
  text = each(
    "2026-01-01T00:00:00Z",
    "2026-01-01T00:00:00.999Z",
    "2025-12-31T19:00:00-05:00",
    "1767225600",
    "1767225600.5",
  )
  expect parse_time(text) == 1_767_225_600
}

test "other times are refused" {
  expect parse_time(each("", "2026-01-01", "1969-12-31T00:00:00Z", "1767225600000", "1.x")) is none
}

test "a month ends on its last day" {
  expect month_end(each(0..31)) == 30
  expect month_end(31) == 58
}
