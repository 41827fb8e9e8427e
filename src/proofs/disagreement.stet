part of disagreement

spec fn is_verdict_on(
  verdict: Verdict<Problem>,
  segment: Segment,
  neighbors: [Entry],
  shifts: [Shift],
) -> Bool {
  verdict.span == segment.span
    and every entry in segment.entries { verdict.entries.has(entry) }
    and every minute in segment.span.start..segment.span.end {
      verdict.reasons.is_empty() == meets_the_rules(segment.entries, shifts, minute)
        and every entry in neighbors {
          if has_gap(entry.driver, segment.entries, shifts, minute) { verdict.entries.has(entry) }
        }
    }
}

spec fn unfinished(shifts: [Shift], minute: Int) -> [Shift] {
  shifts.filter(shift => shift.span.end > minute)
}

proof fn unfinished_later(shifts: [Shift], earlier: Int, later: Int) {
  require earlier <= later
  claim unfinished(shifts, earlier).filter(shift => shift.span.end > later)
    == unfinished(shifts, later)
}

// A shift starts and ends where an entry does, so it covers all of a segment or none. Only those
// that have begun and haven't finished bear on it.
proof fn begun_are_enough(segment: Segment, shifts: [Shift], begun: Int) {
  require 0 <= begun <= shifts.size
  require every shift in shifts { not segment.span.is_cut_by(shift.span) }
  require every shift in shifts[..begun] { shift.span.start <= segment.span.start }
  require every shift in shifts[begun..] { segment.span.start < shift.span.start }
  claim every minute in segment.span.start..segment.span.end {
    meets_the_rules(segment.entries, unfinished(shifts[..begun], segment.span.start), minute)
      == meets_the_rules(segment.entries, shifts, minute)
  } by {
    prove unfinished(shifts[..begun], segment.span.start)
      == shifts.filter(shift => shift.span.has(minute))
  }
}

proof fn edges_are_listed(
  findings: [Finding<Problem>],
  verdicts: [Verdict<Problem>],
  timeline: Timeline,
  shifts: [Shift],
  minute: Minute,
  next: Int,
) {
  require minute - 1 <= next <= minute + 1 and verdicts.size == timeline.segments.size
  require every at, verdict in verdicts {
    is_verdict_on(verdict, timeline.segments[at], timeline.beside(at), shifts)
  }

  require every found in findings {
    if found.span.has(minute) {
      any verdict in verdicts {
        verdict.span.has(minute) and finding.shows(found, verdict.span, verdict.entries)
      }
    }
  }

  claim lists_gap_edges(findings, minute, timeline.at(minute), shifts, timeline.at(next))

  if verdicts.find_where(verdict => verdict.span.has(minute)) is some(at) {
    is_in_or_beside(timeline, at, next)
    prove every entry in timeline.at(next) {
      if has_gap(entry.driver, timeline.at(minute), shifts, minute) {
        verdicts[at].entries.has(entry)
      }
    }

    span.chain_is_in_order(timeline.segments.map(segment => segment.span))
  }
}
