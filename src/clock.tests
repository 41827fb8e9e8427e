import ./export

// Few years and days, so that two dates often differ in just one part.
type Year = Int where 2027 <= it <= 2028
type Month = Int where 1 <= it <= 12
type Day = Int where 27 <= it <= 28
type Hour = Int where 0 <= it <= 23
type Minute = Int where 0 <= it <= 59
data Written { year: Year, month: Month, day: Day, hour: Hour, minute: Minute }

fn Written.date(self) -> Text { "{@year}-{@month.zero_pad(2)}-{@day}" }
fn Written.time(self) -> Text { "{@hour.zero_pad(2)}:{@minute.zero_pad(2)}" }

test "an entry's times are printed as they were written" (
  start: Written,
  end: Written,
  is_west: Bool,
  hours: Hour,
  minutes: Minute,
) {
  offset = "{if is_west { "-" } else { "+" }}{hours.zero_pad(2)}:{minutes.zero_pad(2)}"
  (from, to) = ("{start.date()} {start.time()}", "{end.date()} {end.time()}")
  entries = export.parse(
    "a.csv",
    "driver,truck,shift,start,end,status,aboard,motion\n"
      + "Ann,T1,day,{from}{offset},{to}{offset},driving,yes,moving\n",
  ).entries
  expect entries.size == if from < to { 1 } else { 0 }

  for entry in entries {
    expect zone(entry.utc_offset) == if hours + minutes == 0 { "UTC" } else { "UTC{offset}" }
    shown_end = if start.date() == end.date() { end.time() } else { to }
    expect period(entry.span, entry.utc_offset).starts_with("{from} to {shown_end} (")
  }
}
