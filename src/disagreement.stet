// The rules that the logs of one truck must meet at every minute.
import ./entry { Entry }
import ./finding { Finding, Verdict }
import ./shift { Shift }
import ./timeline { Segment, Timeline }

pub type Problem =
  | gap(driver: Text)
  | overlap(driver: Text)
  | shifts_overlap
  | motion_differs
  | several_driving
  | nobody_driving
  | driving_while_stopped

spec fn has_one_driver(entries: [Entry]) -> Bool {
  not has_no_driver(entries) and every first in entries {
    every second in entries {
      if first.status is :driving and second.status is :driving { first.driver == second.driver }
    }
  }
}

spec fn has_no_driver(entries: [Entry]) -> Bool {
  every entry in entries { entry.status is not :driving }
}

// Whichever log is right about the truck: one driver while it moves, and none while it's stopped.
spec fn is_driven_properly(entries: [Entry]) -> Bool {
  every entry in entries {
    match entry.motion {
      :moving => has_one_driver(entries)
      :stopped => has_no_driver(entries)
    }
  }
}

// That, and each driver on shift has exactly one entry.
spec fn is_in_order(segment: Segment, shifts: [Shift]) -> Bool {
  is_driven_properly(segment.entries) and every shift in shifts {
    if shift.span.start <= segment.span.start < shift.span.end {
      every driver in shift.drivers { segment.entries.count(entry => entry.driver == driver) == 1 }
    }
  }
}

pub fn find_all(timeline: Timeline, shifts: [Shift]) -> List<Finding<Problem>> {
  claim finding.are_apart(result)
  claim every segment in timeline.segments {
    is_in_order(segment, shifts)
      or any found in result { finding.shows(found, segment.span, segment.entries) }
  }

  finding.gather(timeline.segments.map(segment => judge(segment, shifts)))
}

// A shift starts and ends where an entry does, so it covers all of a segment or none.
fn judge(segment: Segment, shifts: [Shift]) -> Verdict<Problem> {
  claim result.span == segment.span and result.entries == segment.entries
  claim if result.reasons.is_empty() { is_in_order(segment, shifts) }

  var on_shift = Set<Text>(), shift_count = 0
  for at, shift in shifts {
    invariant every earlier in shifts[..at] {
      if earlier.span.has(segment.span.start) {
        every driver in earlier.drivers { on_shift.has(driver) }
      }
    }

    if not shift.span.has(segment.span.start) { continue }
    on_shift.extend(shift.drivers)
    shift_count += 1
  }

  var reasons =
    coverage_problems(segment.entries, on_shift.keys()) + driving_problems(segment.entries)
  if shift_count > 1 { reasons.push(:shifts_overlap) }
  Verdict { span: segment.span, reasons, entries: segment.entries }
}

fn coverage_problems(entries: [Entry], drivers: [Text]) -> List<Problem> {
  claim result.is_empty()
    == every driver in drivers { entries.count(entry => entry.driver == driver) == 1 }

  var problems = List<Problem>()
  for driver in drivers {
    count = entries.count(entry => entry.driver == driver)
    if count == 0 { problems.push(:gap(driver)) }
    if count > 1 { problems.push(:overlap(driver)) }
  }

  problems
}

fn driving_problems(entries: [Entry]) -> List<Problem> {
  claim result.is_empty() == is_driven_properly(entries)

  says_moving = entries.any(entry => entry.motion is :moving)
  says_stopped = entries.any(entry => entry.motion is :stopped)
  at_wheel = entries.filter(entry => entry.status is :driving)

  var problems = List<Problem>()
  if at_wheel.any(entry => entry.driver != at_wheel[0].driver) { problems.push(:several_driving) }

  // If the logs differ on whether the truck moved, nobody can say who should have been driving.
  if says_moving and says_stopped {
    problems.push(:motion_differs)
  } else if says_moving and at_wheel.is_empty() {
    problems.push(:nobody_driving)
  } else if says_stopped and not at_wheel.is_empty() {
    problems.push(:driving_while_stopped)
  }

  problems
}
