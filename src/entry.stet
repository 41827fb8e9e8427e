// One row of a driver's duty log.
import time
import ./span { Minute, Span }

pub type Status = driving | on_duty | sleeper | off_duty
pub type Motion = moving | stopped

pub data Row {
  driver: Text,
  truck: Text,
  shift: Text,
  span: Span,
  status: Status,
  is_aboard: Bool,
  motion: Motion,           // what this driver's log says that the truck was doing
  utc_offset: time.Offset,  // as the start was written
  file: Text,
  line: Int,
}

// Entries go by their start, and then by file and line, which no two of them share.
pub fn Row.order(self) -> (Minute, Str, Int) { (@span.start, @file, @line) }

// Timelines and findings refer to the same row many times, so they share it.
pub type Entry = Frozen<Row>
