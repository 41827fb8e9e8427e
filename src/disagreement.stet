// The rules that the logs of one truck must meet at every minute.
part proofs/disagreement

import ./entry { Entry }
import ./finding { Finding, Verdict }
import ./shift { Shift }
import ./timeline { Segment, Timeline, segments_agree }

pub type Problem =
  | gap(driver: Text)
  | overlap(driver: Text)
  | shifts_overlap
  | motion_differs
  | several_driving
  | nobody_driving
  | driving_while_stopped

spec fn has_one_driver(entries: [Entry]) -> Bool {
  not has_no_driver(entries) and every first in entries {
    every second in entries {
      if first.status is :driving and second.status is :driving { first.driver == second.driver }
    }
  }
}

spec fn has_no_driver(entries: [Entry]) -> Bool {
  every entry in entries { entry.status is not :driving }
}

// Whichever log is right about the truck: one driver while it moves, and none while it's stopped.
spec fn is_driven_properly(entries: [Entry]) -> Bool {
  every entry in entries {
    match entry.motion {
      :moving => has_one_driver(entries)
      :stopped => has_no_driver(entries)
    }
  }
}

// That, at most one shift has the truck, and each of its drivers has exactly one entry. `entries`
// are the truck's at that minute.
pub spec fn is_in_order(entries: [Entry], shifts: [Shift], minute: Int) -> Bool {
  is_driven_properly(entries)
    and shifts.count(shift => shift.span.has(minute)) <= 1
    and every shift in shifts {
      if shift.span.has(minute) {
        every driver in shift.drivers { entries.count(entry => entry.driver == driver) == 1 }
      }
    }
}

pub proof fn order_is_ignored(a: [Entry], b: [Entry], shifts: [Shift], minute: Int) {
  require is_permutation(a, b)
  claim is_in_order(a, shifts, minute) == is_in_order(b, shifts, minute)
}

pub fn find_all(timeline: Timeline, shifts: [Shift]) -> List<Finding<Problem>> {
  proved require shift.are_by_start(shifts)
  proved require every shift in shifts { timeline.fits(shift.span) }
  claim finding.are_apart(result)
  claim every minute: Int {
    finding.is_reported(result, minute) == not is_in_order(timeline.at(minute), shifts, minute)
  }

  claim every minute: Int { finding.lists(result, minute, timeline.at(minute)) }

  proof segments_agree(timeline)
  finding.gather(judge_all(timeline, shifts))
}

// Keeps the shifts that have the truck as it goes, since a long log has a great many others.
fn judge_all(timeline: Timeline, shifts: [Shift]) -> List<Verdict<Problem>> {
  proved require shift.are_by_start(shifts)
  proved require every shift in shifts { timeline.fits(shift.span) }
  claim result.size == timeline.segments.size
  claim every at, verdict in result { is_verdict_on(verdict, timeline.segments[at], shifts) }

  var verdicts = List<Verdict<Problem>>(), current = List<Shift>(), next = 0
  spec var reached = Int.min_value()
  for at, segment in timeline.segments {
    invariant current == unfinished(shifts[..next], reached)
    invariant at == timeline.segments.size or reached <= timeline.segments[at].span.start
    invariant every begun in shifts[..next] { begun.span.start <= reached }
    invariant every later in shifts[next..] { reached < later.span.start }
    invariant verdicts.size == at
    invariant every done, verdict in verdicts {
      is_verdict_on(verdict, timeline.segments[done], shifts)
    }

    now = segment.span.start
    while next < shifts.size and shifts[next].span.start <= now {
      invariant current == unfinished(shifts[..next], reached)
      invariant every begun in shifts[..next] { begun.span.start <= now }

      current.push(shifts[next])
      next += 1
    }

    current.retain(shift => shift.span.end > now)
    proof unfinished_later(shifts[..next], reached, now)
    spec reached = now
    proof begun_are_enough(segment, shifts, next)
    verdicts.push(judge(segment, current))
  }

  verdicts
}

// `shifts` are those that have the truck throughout the segment.
fn judge(segment: Segment, shifts: [Shift]) -> Verdict<Problem> {
  proved require every shift in shifts {
    shift.span.start <= segment.span.start and segment.span.end <= shift.span.end
  }

  claim is_verdict_on(result, segment, shifts)

  var on_shift = Set<Text>()
  for at, shift in shifts {
    invariant every earlier in shifts[..at] {
      every driver in earlier.drivers { on_shift.has(driver) }
    }

    invariant every driver in on_shift {
      any earlier in shifts[..at] { earlier.drivers.has(driver) }
    }

    on_shift.extend(shift.drivers)
  }

  var reasons =
    coverage_problems(segment.entries, on_shift.keys()) + driving_problems(segment.entries)
  if shifts.size > 1 { reasons.push(:shifts_overlap) }

  Verdict { span: segment.span, reasons, entries: segment.entries }
}

fn coverage_problems(entries: [Entry], drivers: [Text]) -> List<Problem> {
  claim result.is_empty()
    == every driver in drivers { entries.count(entry => entry.driver == driver) == 1 }

  // Counted in one pass, since a whole fleet may name one truck, such as "none".
  var counts = Map<Str, Int>()
  for at, entry in entries {
    invariant every driver in drivers {
      (counts.get(driver) else 0) == entries[..at].count(earlier => earlier.driver == driver)
    }

    counts.increment(entry.driver)
  }

  var problems = List<Problem>()
  for driver in drivers {
    count = counts.get(driver) else 0
    if count == 0 { problems.push(:gap(driver)) }
    if count > 1 { problems.push(:overlap(driver)) }
  }

  problems
}

fn driving_problems(entries: [Entry]) -> List<Problem> {
  claim result.is_empty() == is_driven_properly(entries)

  says_moving = entries.any(entry => entry.motion is :moving)
  says_stopped = entries.any(entry => entry.motion is :stopped)
  at_wheel = entries.filter(entry => entry.status is :driving)

  var problems = List<Problem>()
  if at_wheel.any(entry => entry.driver != at_wheel[0].driver) { problems.push(:several_driving) }

  // If the logs differ on whether the truck moved, nobody can say who should have been driving.
  if says_moving and says_stopped {
    problems.push(:motion_differs)
  } else if says_moving and at_wheel.is_empty() {
    problems.push(:nobody_driving)
  } else if says_stopped and not at_wheel.is_empty() {
    problems.push(:driving_while_stopped)
  }

  problems
}
