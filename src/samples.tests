// Builds entries and their audits for tests.
import ./audit { Audit }
import ./entry { Entry, Motion, Row, Status }
import ./fleet { Fleet }
import ./span { Span }

pub fn entry(
  driver: Str,
  start: Int,
  end: Int,
  status: Status = :on_duty,
  motion: Motion = :stopped,
  is_aboard: Bool = true,
  truck: Str = "T1",
  shift: Str = "day",
) -> Entry {
  span = Span { start, end }
  Frozen.of(Row {
    driver,
    truck,
    shift,
    span,
    status,
    is_aboard,
    motion,
    utc_offset: 0,
    file: driver,
    line: start,
  })
}

// The command adds all of its entries at once, so this tries the other way.
pub fn audit_of(entries: [Entry], checks_limits: Bool = false) -> Audit {
  var fleet = Fleet.new()
  for each in entries { fleet.add([each]) }
  audit.of(fleet, checks_limits)
}
