import ./export
import ./span

// Few years and days, so that two dates often differ in just one part.
type Year = Int where 2027 <= it <= 2028
type Month = Int where 1 <= it <= 12
type Day = Int where 27 <= it <= 28
type Hour = Int where 0 <= it <= 23
type Minute = Int where 0 <= it <= 59
data Written { year: Year, month: Month, day: Day, hour: Hour, minute: Minute }

fn Written.date(self) -> Text { "{@year}-{@month.zero_pad(2)}-{@day}" }
fn Written.time(self) -> Text { "{@hour.zero_pad(2)}:{@minute.zero_pad(2)}" }

test "an entry's times are printed as they were written" (
  start: Written,
  end: Written,
  is_west: Bool,
  hours: Hour,
  minutes: Minute,
) {
  offset = "{if is_west { "-" } else { "+" }}{hours.zero_pad(2)}:{minutes.zero_pad(2)}"
  (from, to) = ("{start.date()} {start.time()}", "{end.date()} {end.time()}")
  entries = export.parse(
    "a.csv",
    "driver,truck,shift,start,end,status,aboard,motion\n"
      + "Ann,T1,day,{from}{offset},{to}{offset},driving,yes,moving\n",
  ).entries
  expect entries.size == if from < to { 1 } else { 0 }

  for entry in entries {
    expect zone(entry.utc_offset) == if hours + minutes == 0 { "UTC" } else { "UTC{offset}" }
    shown_end = if start.date() == end.date() { end.time() } else { to }
    expect period(entry.span, entry.utc_offset).starts_with("{from} to {shown_end} (")
  }
}

// Counts off whole years and months from the start of the year -1, with no help from std's dates.
fn by_counting(minute: Int) -> (Text, Text) {
  var left = minute - span.first_minute + 365 * 1440, year = -1, month = 0
  while left >= month_lengths(year).sum() * 1440 {
    left -= month_lengths(year).sum() * 1440
    year += 1
  }

  while left >= month_lengths(year)[month] * 1440 {
    left -= month_lengths(year)[month] * 1440
    month += 1
  }

  shown_year = if year == -1 { "-0001" } else { year.zero_pad(4) }
  date = "{shown_year}-{(month + 1).zero_pad(2)}-{(left / 1440 + 1).zero_pad(2)}"
  (date, "{(left % 1440 / 60).zero_pad(2)}:{(left % 60).zero_pad(2)}")
}

fn month_lengths(year: Int) -> [Int; 12] {
  is_leap = year % 4 == 0 and (year % 100 != 0 or year % 400 == 0)
  [31, if is_leap { 29 } else { 28 }, 31, 30, 31, 30, 31, 31, 30, 31, 30, 31]
}

test "any time that can be logged is printed rightly at any offset" (
  drawn: Span,
  utc_offset: time.Offset,
) {
  // An offset matters most at the calendar's ends.
  logged = Span {
    start: each(drawn.start, span.first_minute),
    end: each(drawn.end, span.last_minute),
  }

  (start_date, start_time) = by_counting(logged.start + utc_offset)
  (end_date, end_time) = by_counting(logged.end + utc_offset)
  expect instant(logged.start, utc_offset) == "{start_date} {start_time}"
  expect instant(logged.end, utc_offset) == "{end_date} {end_time}"
  end = if end_date == start_date { end_time } else { "{end_date} {end_time}" }
  expect period(logged, utc_offset).starts_with("{start_date} {start_time} to {end} (")
}
