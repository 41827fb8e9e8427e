// Writes times and lengths of time for people.
import time
import ./span { Span }

const day_minutes = 24 * 60

// The calendar repeats after this long.
const cycle_years = 400
const cycle_days = 146_097

// As in 8:05. Hours and minutes are exact, where decimal hours would be rounded.
pub fn length(minutes: Int) -> Text { "{minutes / 60}:{(minutes % 60).zero_pad(2)}" }

pub fn zone(utc_offset: time.Offset) -> Text {
  if utc_offset == 0 { return "UTC" }
  sign = if utc_offset < 0 { "-" } else { "+" }
  "UTC{sign}{length(utc_offset.abs()).pad_start(5, '0')}"
}

// As in 2027-01-06 06:00 to 14:00 (8:00). The end has its own date if that's another day.
pub fn period(span: Span, utc_offset: time.Offset) -> Text {
  (start, end) = (span.start + utc_offset, span.end + utc_offset)
  is_same_day = start.floor_div(day_minutes) == end.floor_div(day_minutes)
  shown_end = if is_same_day { time_of_day(end) } else { instant(span.end, utc_offset) }
  "{date(start)} {time_of_day(start)} to {shown_end} ({length(span.minutes())})"
}

// As in 2027-01-06 06:00.
pub fn instant(minute: Int, utc_offset: time.Offset) -> Text {
  "{date(minute + utc_offset)} {time_of_day(minute + utc_offset)}"
}

// An offset can take a time outside the years 0 to 9999, which are all that a Date holds. So this
// looks up the same day in the cycle that began in 1970.
fn date(minute: Int) -> Text {
  day = minute.floor_div(day_minutes)
  like = time.Date.from_day_number(day.floor_mod(cycle_days))
  year = like.year + cycle_years * day.floor_div(cycle_days)
  sign = if year < 0 { "-" } else { "" }
  "{sign}{year.abs().zero_pad(4)}-{like.month.zero_pad(2)}-{like.day.zero_pad(2)}"
}

fn time_of_day(minute: Int) -> Text {
  of_day = minute.floor_mod(day_minutes)
  "{(of_day / 60).zero_pad(2)}:{(of_day % 60).zero_pad(2)}"
}

expect length(0) == "0:00" and length(1505) == "25:05"
expect zone(0) == "UTC" and zone(-360) == "UTC-06:00" and zone(345) == "UTC+05:45"
expect instant(30, -60) == "1969-12-31 23:30"
expect instant(span.first_minute, -60) == "-0001-12-31 23:00"
expect instant(span.last_minute, 60) == "10000-01-01 00:59"
expect period(Span { start: 60, end: 90 }, 0) == "1970-01-01 01:00 to 01:30 (0:30)"
expect period(Span { start: 0, end: 90 }, -60) == "1969-12-31 23:00 to 1970-01-01 00:30 (1:30)"
