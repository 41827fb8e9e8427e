// Checks a driver against the driving limits.
part proofs/limits

import ./activity { counted_in_a_rest, in_a_break }
import ./duty { Duty, counts_runs, has_one_activity }
import ./finding { Cause, Finding }
import ./rest { Count }
import ./span { Minute, Span, are_in_order, cover }
import ./tally { Tally }
import ./timeline { Timeline }

// The shortest time with no driving and no gap that's a break.
const break_minutes = 30

// Reasons that begin together are listed in this order.
pub table Limit | allowed: Int {
  driving       | 11 * 60
  window        | 14 * 60
  without_break | 8 * 60
}

// A limit that has been reached, and the time that it was counted from.
pub data Excess { limit: Limit, from: Minute }

// The numbers are in minutes. What's left is as of the end of the driver's last shift.
pub data Limits {
  over: List<Finding<Excess>>,
  longest_rest: Int,
  driving_left: Int,
  window_left: Int,
  until_break: Int,
}

pub fn Limits.minutes_over(self) -> Int { @over.sum(found => found.span.minutes()) }

// The 30 minutes before this one have no driving and no gap.
spec fn follows_break(duty: Duty, minute: Int) -> Bool {
  every earlier in minute - 30..minute {
    duty.spends(earlier, [:on_duty, :off_duty, :berth_rest, :invalid_berth])
  }
}

spec fn break_end(duty: Duty, minute: Int) -> Int {
  decreases minute - duty.span.start
  claim duty.span.start <= result <= max(minute, duty.span.start)
  claim result == duty.span.start or follows_break(duty, result)
  claim every later in result + 1..minute + 1 { not follows_break(duty, later) }

  if minute <= duty.span.start { return duty.span.start }
  if follows_break(duty, minute) { minute } else { break_end(duty, minute - 1) }
}

spec fn is_left_out(duty: Duty, count: Count, minute: Int) -> Bool {
  duty.spends(minute, [:off_duty, :berth_rest]) and count.has_paired_rest_at(minute)
}

// What remains of a limit when the minute begins. It's 0 or less once the limit has been reached.
pub spec fn remaining(limit: Limit, duty: Duty, count: Count, minute: Int) -> Int {
  start = count.start_at(minute)
  match limit {
    :driving => 11 * 60 - duty.minutes(start, minute, [:driving])
    :window => 14 * 60
      - (minute - start)
      + range_list(start, minute).count(earlier => is_left_out(duty, count, earlier))
    :without_break => 8 * 60 - duty.minutes(break_end(duty, minute), minute, [:driving])
  }
}

pub spec fn is_over(duty: Duty, count: Count, minute: Int) -> Bool {
  duty.spends(minute, [:driving])
    and any limit: Limit { remaining(limit, duty, count, minute) <= 0 }
}

// Each minute that's over the limit is in one finding, with those next to it, and no other is in
// any.
pub spec fn Limits.report_just_the_excess(self, duty: Duty, count: Count) -> Bool {
  finding.are_apart(@over) and every minute: Int {
    finding.is_reported(@over, minute) == is_over(duty, count, minute)
  }
}

pub spec fn Limits.have_right_figures(self, duty: Duty, count: Count) -> Bool {
  every rest in count.rests { rest.counted <= @longest_rest }
    and (if count.rests.is_empty() {
      @longest_rest == 0
    } else {
      any rest in count.rests { rest.counted == @longest_rest }
    })
    and @driving_left == max(remaining(:driving, duty, count, duty.span.end), 0)
    and @window_left == max(remaining(:window, duty, count, duty.span.end), 0)
    and @until_break == max(remaining(:without_break, duty, count, duty.span.end), 0)
}

// A duty has only one count, since `is_for` and the claims of a Count settle all of its parts.
pub spec fn Limits.are_right_for(self, duty: Duty) -> Bool {
  any count: Count {
    count.is_for(duty) and @report_just_the_excess(duty, count) and @have_right_figures(duty, count)
  }
}

pub fn check(duty: Duty, log: Timeline) -> Limits {
  claim result.are_right_for(duty)

  clocks = Clocks.new(duty)
  limits = Limits {
    over: find_excess(duty, clocks, log),
    longest_rest: clocks.count.rests.map(rest => rest.counted).max() else 0,
    driving_left: clocks.left(:driving, duty.span.end),
    window_left: clocks.left(:window, duty.span.end),
    until_break: clocks.left(:without_break, duty.span.end),
  }

  prove limits.have_right_figures(duty, clocks.count)
  limits
}

fn find_excess(duty: Duty, clocks: Clocks, log: Timeline) -> List<Finding<Excess>> {
  proved require clocks.duty == duty
  claim finding.are_apart(result)
  claim every minute: Int {
    finding.is_reported(result, minute) == is_over(duty, clocks.count, minute)
  }

  drives = duty.runs([:driving])
  var over = List<Finding<Excess>>()
  for done, drive in drives {
    invariant every found in over {
      every later in drives[done..] { found.span.end < later.start }
    }

    invariant every minute: Int {
      finding.is_reported(over, minute)
        == (cover(drives[..done], minute) and is_over(duty, clocks.count, minute))
    }

    if judge(drive, clocks, log) is some(found) { over.push(found) }
  }

  over
}

// No clock stops or starts again during an unbroken drive, so a limit that's reached stays reached.
fn judge(drive: Span, clocks: Clocks, log: Timeline) -> Finding<Excess>? {
  proved require every minute in drive.start..drive.end { clocks.duty.spends(minute, [:driving]) }
  claim if result is some(found) {
    drive.start <= found.span.start and found.span.end == drive.end
  }

  claim every minute in drive.start..drive.end {
    is_over(clocks.duty, clocks.count, minute) == (result is some(found) and found.span.has(minute))
  }

  var causes = Limit.all.filter_map(limit => exceeds(drive, limit, clocks))
  causes.sort_by(cause => cause.span.start)
  span = (try causes.first()).span
  Finding { span, causes, entries: Set.of(log.during(span).flat_map(part => part.entries)).keys() }
}

// Returns the part of the drive that's past this limit.
fn exceeds(drive: Span, limit: Limit, clocks: Clocks) -> Cause<Excess>? {
  proved require every minute in drive.start..drive.end { clocks.duty.spends(minute, [:driving]) }
  claim if result is some(cause) {
    drive.start <= cause.span.start and cause.span.end == drive.end
  }

  claim every minute in drive.start..drive.end {
    (remaining(limit, clocks.duty, clocks.count, minute) <= 0)
      == (result is some(cause) and cause.span.has(minute))
  }

  prove every minute in drive.start..drive.end {
    remaining(limit, clocks.duty, clocks.count, minute)
      == remaining(limit, clocks.duty, clocks.count, drive.start) - (minute - drive.start)
  } by {
    runs_down(limit, clocks.duty, clocks.count, drive.start, minute)
  }

  left = clocks.left(limit, drive.start)
  if left >= drive.minutes() { return none }
  reason = Excess { limit, from: clocks.counted_from(limit, drive.start) }
  Cause { span: Span { ..drive, start: drive.start + left }, reason }
}

// Says how a driver stands against each limit as a minute begins.
type Clocks {
  began: Minute,
  count: Count,
  driving: Tally,
  left_out: Tally,  // the minutes that paired rests count
  breaks: List<Span>,
  duty: ProofOnly<Duty>,
}
  claim @began == @duty.span.start and @count.is_for(@duty)
  claim @duty.has_runs(@driving.spans, [:driving])
  claim every minute: Int {
    cover(@left_out.spans, minute) == is_left_out(@duty, @count, minute)
  }
  claim are_breaks(@breaks, @duty)

fn Clocks.new(duty: Duty) -> Clocks {
  claim result.duty == duty

  count = Count.new(duty)
  counted = duty.runs(counted_in_a_rest)
  pauses = duty.runs(in_a_break)
  paired = counted.filter(run => count.is_in_paired_rest(run.start))
  breaks = pauses.filter(pause => pause.minutes() >= break_minutes)
  proof finds_left_out(paired, counted, duty, count)
  proof finds_breaks(breaks, pauses, duty)
  Clocks {
    began: duty.span.start,
    count,
    driving: tally.of(duty.runs([:driving])),
    left_out: tally.of(paired),
    breaks,
    duty: proof_only(duty),
  }
}

fn Clocks.left(self, limit: Limit, minute: Minute) -> Int {
  proved require @duty.spends(minute, [:driving]) or minute == @duty.span.end
  claim result == max(remaining(limit, @duty, @count, minute), 0)

  start = @count.start(minute)
  proof has_one_activity(@duty, minute)
  proof rest.has_started(@count, @duty, minute)

  // The tally gives the driving since the count's start, and since the last break.
  proof counts_runs(@duty, @driving.spans, [:driving], start, minute)
  proof counts_runs(@duty, @driving.spans, [:driving], break_end(@duty, minute), minute)
  used = match limit {
    :driving => @driving.between(start, minute)
    :window => minute - start - @left_out.between(start, minute)
    :without_break => @driving.between(@last_break(minute), minute)
  }

  max(limit.allowed - used, 0)
}

// `minute` is one of driving.
fn Clocks.counted_from(self, limit: Limit, minute: Minute) -> Minute {
  match limit {
    :driving | :window => @count.start(minute)
    :without_break => @driving.first_from(@last_break(minute)) else panic("the driver is driving")
  }
}

// Returns when the last break ended, or else when the log began.
fn Clocks.last_break(self, minute: Minute) -> Minute {
  claim if @duty.spends(minute, [:driving]) or minute == @duty.span.end {
    result == break_end(@duty, minute)
  }

  proof has_one_activity(@duty, minute)
  ended = @breaks.partition_point(pause => pause.end <= minute)
  if ended == 0 { @began } else { @breaks[ended - 1].end }
}
