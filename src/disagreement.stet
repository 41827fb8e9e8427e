// The rules that the logs of one truck must meet at every minute.
part proofs/disagreement

import ./entry { Entry }
import ./finding { Finding, Verdict }
import ./shift { Shift }
import ./span { Minute }
import ./timeline { Segment, Timeline, is_in_or_beside, segments_agree }

pub type Problem =
  | gap(driver: Text)
  | overlap(driver: Text)
  | shifts_overlap
  | motion_differs
  | several_driving
  | nobody_driving
  | driving_while_stopped

spec fn has_one_driver(entries: [Entry]) -> Bool {
  not has_no_driver(entries) and every first in entries {
    every second in entries {
      if first.status is :driving and second.status is :driving { first.driver == second.driver }
    }
  }
}

spec fn has_no_driver(entries: [Entry]) -> Bool {
  every entry in entries { entry.status is not :driving }
}

// Whichever log is right about the truck: one driver while it moves, and none while it's stopped.
spec fn is_driven_properly(entries: [Entry]) -> Bool {
  every entry in entries {
    match entry.motion {
      :moving => has_one_driver(entries)
      :stopped => has_no_driver(entries)
    }
  }
}

// The truck is driven properly, at most one shift has it, and each of that shift's drivers has
// exactly one entry. `entries` are the truck's at that minute.
pub spec fn meets_the_rules(entries: [Entry], shifts: [Shift], minute: Int) -> Bool {
  is_driven_properly(entries)
    and shifts.count(shift => shift.span.has(minute)) <= 1
    and every shift in shifts {
      if shift.span.has(minute) {
        every driver in shift.drivers { entries.count(entry => entry.driver == driver) == 1 }
      }
    }
}

// The driver's shift has the minute, and none of `entries`, the truck's at that minute, is theirs.
pub spec fn has_gap(driver: Text, entries: [Entry], shifts: [Shift], minute: Int) -> Bool {
  any shift in shifts { shift.span.has(minute) and shift.drivers.has(driver) }
    and every entry in entries { entry.driver != driver }
}

// Any finding that has the minute lists those of `nearby` whose driver has a gap there.
pub spec fn lists_gap_edges(
  findings: [Finding<Problem>],
  minute: Int,
  entries: [Entry],
  shifts: [Shift],
  nearby: [Entry],
) -> Bool {
  every found in findings {
    if found.span.has(minute) {
      every entry in nearby {
        if has_gap(entry.driver, entries, shifts, minute) { found.entries.has(entry) }
      }
    }
  }
}

pub proof fn order_is_ignored(a: [Entry], b: [Entry], shifts: [Shift], minute: Int) {
  require is_permutation(a, b)
  claim meets_the_rules(a, shifts, minute) == meets_the_rules(b, shifts, minute)
}

pub fn find_all(timeline: Timeline, shifts: [Shift]) -> List<Finding<Problem>> {
  proved require shift.are_by_start(shifts)
  proved require every shift in shifts { timeline.fits(shift.span) }
  claim finding.are_apart(result)
  claim every minute: Int {
    finding.is_reported(result, minute) == not meets_the_rules(timeline.at(minute), shifts, minute)
  }

  claim every minute: Int { finding.lists(result, minute, timeline.at(minute)) }
  claim every minute: Minute {
    lists_gap_edges(result, minute, timeline.at(minute), shifts, timeline.at(minute - 1))
      and lists_gap_edges(result, minute, timeline.at(minute), shifts, timeline.at(minute + 1))
  }

  proof segments_agree(timeline)
  verdicts = judge_all(timeline, shifts)
  findings = finding.gather(verdicts)
  prove every minute: Minute {
    lists_gap_edges(findings, minute, timeline.at(minute), shifts, timeline.at(minute - 1))
      and lists_gap_edges(findings, minute, timeline.at(minute), shifts, timeline.at(minute + 1))
  } by {
    edges_are_listed(findings, verdicts, timeline, shifts, minute, minute - 1)
    edges_are_listed(findings, verdicts, timeline, shifts, minute, minute + 1)
  }

  findings
}

// Keeps the shifts that have the truck as it goes, since a long log has a great many others.
fn judge_all(timeline: Timeline, shifts: [Shift]) -> List<Verdict<Problem>> {
  proved require shift.are_by_start(shifts)
  proved require every shift in shifts { timeline.fits(shift.span) }
  claim result.size == timeline.segments.size
  claim every at, verdict in result {
    is_verdict_on(verdict, timeline.segments[at], timeline.beside(at), shifts)
  }

  var verdicts = List<Verdict<Problem>>(), current = List<Shift>(), next = 0
  spec var reached = Int.min_value()
  for at, segment in timeline.segments {
    invariant current == unfinished(shifts[..next], reached)
    invariant at == timeline.segments.size or reached <= timeline.segments[at].span.start
    invariant every begun in shifts[..next] { begun.span.start <= reached }
    invariant every later in shifts[next..] { reached < later.span.start }
    invariant verdicts.size == at
    invariant every done, verdict in verdicts {
      is_verdict_on(verdict, timeline.segments[done], timeline.beside(done), shifts)
    }

    now = segment.span.start
    while next < shifts.size and shifts[next].span.start <= now {
      invariant current == unfinished(shifts[..next], reached)
      invariant every begun in shifts[..next] { begun.span.start <= now }

      current.push(shifts[next])
      next += 1
    }

    current.retain(shift => shift.span.end > now)
    proof unfinished_later(shifts[..next], reached, now)
    spec reached = now
    proof begun_are_enough(segment, shifts, next)
    verdicts.push(judge(timeline, at, current))
  }

  verdicts
}

// Judges the segment at `place`. `shifts` are those that have the truck throughout it.
fn judge(timeline: Timeline, place: Size, shifts: [Shift]) -> Verdict<Problem> {
  proved require place < timeline.segments.size
  proved require every shift in shifts {
    shift.span.start <= timeline.segments[place].span.start
      and timeline.segments[place].span.end <= shift.span.end
  }

  claim is_verdict_on(result, timeline.segments[place], timeline.beside(place), shifts)

  // It has no entry but the segment's own, and those at the edges of its gaps.
  claim every entry in result.entries {
    timeline.entries_in(place).has(entry)
      or (timeline.beside(place).has(entry) and result.reasons.has(:gap(entry.driver)))
  }

  segment = timeline.segments[place]
  var on_shift = Set<Text>()
  for at, shift in shifts {
    invariant every earlier in shifts[..at] {
      every driver in earlier.drivers { on_shift.has(driver) }
    }

    invariant every driver in on_shift {
      any earlier in shifts[..at] { earlier.drivers.has(driver) }
    }

    on_shift.extend(shift.drivers)
  }

  var reasons =
    coverage_problems(segment.entries, on_shift.keys()) + driving_problems(segment.entries)
  if shifts.size > 1 { reasons.push(:shifts_overlap) }

  entries = segment.entries + gap_edges(reasons, timeline, place)
  Verdict { span: segment.span, reasons, entries }
}

// A driver with a gap has no entry in the segment, so any of theirs beside it is at the gap's edge.
fn gap_edges(problems: [Problem], timeline: Timeline, place: Size) -> List<Entry> {
  claim every entry in timeline.beside(place) {
    if problems.has(:gap(entry.driver)) { result.has(entry) }
  }

  claim every entry in result {
    timeline.beside(place).has(entry) and problems.has(:gap(entry.driver))
  }

  var missing = Set<Text>()
  for problem in problems {
    if problem is :gap(driver) { missing.add(driver) }
  }

  if missing.is_empty() { return [] }
  timeline.entries_in(place - 1).filter(entry => missing.has(entry.driver))
    + timeline.entries_in(place + 1).filter(entry => missing.has(entry.driver))
}

fn coverage_problems(entries: [Entry], drivers: [Text]) -> List<Problem> {
  claim result.is_empty()
    == every driver in drivers { entries.count(entry => entry.driver == driver) == 1 }
  claim every driver in drivers {
    result.has(:gap(driver)) or any entry in entries { entry.driver == driver }
  }

  // Counted in one pass, since a whole fleet may name one truck, such as "none".
  var counts = Map<Str, Int>()
  for at, entry in entries {
    invariant every driver in drivers {
      (counts.get(driver) else 0) == entries[..at].count(earlier => earlier.driver == driver)
    }

    counts.increment(entry.driver)
  }

  var problems = List<Problem>()
  for driver in drivers {
    count = counts.get(driver) else 0
    if count == 0 { problems.push(:gap(driver)) }
    if count > 1 { problems.push(:overlap(driver)) }
  }

  problems
}

fn driving_problems(entries: [Entry]) -> List<Problem> {
  claim result.is_empty() == is_driven_properly(entries)

  says_moving = entries.any(entry => entry.motion is :moving)
  says_stopped = entries.any(entry => entry.motion is :stopped)
  at_wheel = entries.filter(entry => entry.status is :driving)

  var problems = List<Problem>()
  if at_wheel.any(entry => entry.driver != at_wheel[0].driver) { problems.push(:several_driving) }

  // If the logs differ on whether the truck moved, nobody can say who should have been driving.
  if says_moving and says_stopped {
    problems.push(:motion_differs)
  } else if says_moving and at_wheel.is_empty() {
    problems.push(:nobody_driving)
  } else if says_stopped and not at_wheel.is_empty() {
    problems.push(:driving_while_stopped)
  }

  problems
}
