// Checks a driver against the driving limits.
import ./duty { Duty }
import ./finding { Cause, Finding }
import ./rest { Count }
import ./span { Minute, Span }
import ./tally { Tally }
import ./timeline { Timeline }

// The shortest time with no driving and no gap that's a break.
const break_minutes = 30

// Reasons that begin together are listed in this order.
pub table Limit | allowed: Int {
  driving       | 11 * 60
  window        | 14 * 60
  without_break | 8 * 60
}

// A limit that has been reached, and the time that it was counted from.
pub data Excess { limit: Limit, from: Minute }

// The numbers are in minutes. What's left is as of the end of the driver's last shift.
pub data Limits {
  over: List<Finding<Excess>>,
  longest_rest: Int,
  driving_left: Int,
  window_left: Int,
  until_break: Int,
}

pub fn Limits.minutes_over(self) -> Int { @over.sum(found => found.span.minutes()) }

pub fn check(duty: Duty, log: Timeline) -> Limits {
  clocks = Clocks.new(duty)
  Limits {
    over: duty.runs([:driving]).filter_map(drive => judge(drive, clocks, log)),
    longest_rest: clocks.count.rests.map(rest => rest.counted).max() else 0,
    driving_left: clocks.left(:driving, duty.span.end),
    window_left: clocks.left(:window, duty.span.end),
    until_break: clocks.left(:without_break, duty.span.end),
  }
}

// No clock stops or starts again during an unbroken drive, so a limit that's reached stays reached.
fn judge(drive: Span, clocks: Clocks, log: Timeline) -> Finding<Excess>? {
  var causes = List<Cause<Excess>>()
  for limit in Limit.all {
    left = clocks.left(limit, drive.start)
    if left >= drive.minutes() { continue }
    reason = Excess { limit, from: clocks.counted_from(limit, drive.start) }
    causes.push(Cause { span: Span { ..drive, start: drive.start + left }, reason })
  }

  causes.sort_by(cause => cause.span.start)
  span = (try causes.first()).span
  Finding { span, causes, entries: Set.of(log.during(span).flat_map(part => part.entries)).keys() }
}

// Says how a driver stands against each limit as a minute begins.
type Clocks {
  began: Minute,
  count: Count,
  driving: Tally,
  left_out: Tally,  // the minutes that paired rests count
  breaks: List<Span>,
}

fn Clocks.new(duty: Duty) -> Clocks {
  count = Count.new(duty)
  counted = duty.runs([:off_duty, :berth_rest])
  pauses = duty.runs([:on_duty, :off_duty, :berth_rest, :invalid_berth])
  Clocks {
    began: duty.span.start,
    count,
    driving: tally.of(duty.runs([:driving])),
    left_out: tally.of(counted.filter(run => count.is_in_paired_rest(run.start))),
    breaks: pauses.filter(pause => pause.minutes() >= break_minutes),
  }
}

fn Clocks.left(self, limit: Limit, minute: Minute) -> Int {
  start = @count.start(minute)
  used = match limit {
    :driving => @driving.between(start, minute)
    :window => minute - start - @left_out.between(start, minute)
    :without_break => @driving.between(@last_break(minute), minute)
  }

  max(limit.allowed - used, 0)
}

// `minute` is one of driving.
fn Clocks.counted_from(self, limit: Limit, minute: Minute) -> Minute {
  match limit {
    :driving | :window => @count.start(minute)
    :without_break => @driving.first_from(@last_break(minute)) else panic("the driver is driving")
  }
}

// Returns when the last break ended, or else when the log began.
fn Clocks.last_break(self, minute: Minute) -> Minute {
  ended = @breaks.partition_point(pause => pause.end <= minute)
  if ended == 0 { @began } else { @breaks[ended - 1].end }
}
