// Builds entries for tests.
import ./entry { Entry, Motion, Row, Status }
import ./span { Span }

pub fn entry(
  driver: Str,
  start: Int,
  end: Int,
  status: Status = :on_duty,
  motion: Motion = :stopped,
  is_aboard: Bool = true,
  truck: Str = "T1",
  shift: Str = "day",
) -> Entry {
  span = Span { start, end }
  Frozen.of(Row {
    driver,
    truck,
    shift,
    span,
    status,
    is_aboard,
    motion,
    utc_offset: 0,
    file: driver,
    line: start,
  })
}
