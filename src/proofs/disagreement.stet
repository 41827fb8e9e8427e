part of disagreement

spec fn is_verdict_on(verdict: Verdict<Problem>, segment: Segment, shifts: [Shift]) -> Bool {
  verdict.span == segment.span
    and verdict.entries == segment.entries
    and every minute in segment.span.start..segment.span.end {
      verdict.reasons.is_empty() == is_in_order(segment.entries, shifts, minute)
    }
}

spec fn unfinished(shifts: [Shift], minute: Int) -> [Shift] {
  shifts.filter(shift => shift.span.end > minute)
}

proof fn unfinished_later(shifts: [Shift], earlier: Int, later: Int) {
  require earlier <= later
  claim unfinished(shifts, earlier).filter(shift => shift.span.end > later)
    == unfinished(shifts, later)
}

// A shift starts and ends where an entry does, so it covers all of a segment or none. Only those
// that have begun and haven't finished bear on it.
proof fn begun_are_enough(segment: Segment, shifts: [Shift], begun: Int) {
  require 0 <= begun <= shifts.size
  require every shift in shifts { not segment.span.is_cut_by(shift.span) }
  require every shift in shifts[..begun] { shift.span.start <= segment.span.start }
  require every shift in shifts[begun..] { segment.span.start < shift.span.start }
  claim every minute in segment.span.start..segment.span.end {
    is_in_order(segment.entries, unfinished(shifts[..begun], segment.span.start), minute)
      == is_in_order(segment.entries, shifts, minute)
  } by {
    prove unfinished(shifts[..begun], segment.span.start)
      == shifts.filter(shift => shift.span.has(minute))
  }
}
