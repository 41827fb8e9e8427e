part of limits

// Each minute of driving takes one from what remains of each limit.
proof fn runs_down(limit: Limit, duty: Duty, count: Count, from: Int, to: Int) {
  require count.is_for(duty) and from <= to
  require every minute in from..to { duty.spends(minute, [:driving]) }
  decreases to - from
  claim remaining(limit, duty, count, to) == remaining(limit, duty, count, from) - (to - from)

  if from < to {
    runs_down(limit, duty, count, from, to - 1)
    has_one_activity(duty, to - 1)
    rest.has_started(count, duty, to - 1)
    rest.stays_during_work(count, duty, to - 1)
    prove break_end(duty, to) == break_end(duty, to - 1)
    cases limit
  }
}

// A run of minutes that count lies within one rest, so its first minute speaks for it.
proof fn finds_left_out(paired: [Span], counted: [Span], duty: Duty, count: Count) {
  require count.is_for(duty) and duty.has_runs(counted, [:off_duty, :berth_rest])
  require paired == counted.filter(run => count.has_paired_rest_at(run.start))
  claim are_in_order(paired)
  claim every minute: Int { cover(paired, minute) == is_left_out(duty, count, minute) }

  prove every run in counted {
    every minute in run.start..run.end {
      count.has_paired_rest_at(minute) == count.has_paired_rest_at(run.start)
    }
  } by {
    rest.is_one_rest(count, duty, run.start, minute)
  }
}

// The spans are in order, each is a whole pause, and a break is 30 minutes of one of them.
spec fn are_breaks(breaks: [Span], duty: Duty) -> Bool {
  are_in_order(breaks)
    and every pause in breaks {
      duty.span.start <= pause.end and follows_break(duty, pause.end)
    }
    and every pause in breaks {
      every minute in pause.start..pause.end {
        duty.spends(minute, [:on_duty, :off_duty, :berth_rest, :invalid_berth])
      }
    }
    and every minute: Int {
      if follows_break(duty, minute) {
        any pause in breaks { pause.start < minute <= pause.end }
      }
    }
}

proof fn finds_breaks(breaks: [Span], pauses: [Span], duty: Duty) {
  require duty.has_runs(pauses, [:on_duty, :off_duty, :berth_rest, :invalid_berth])
  require breaks == pauses.filter(pause => pause.end - pause.start >= 30)
  claim are_breaks(breaks, duty)

  prove every pause in breaks { duty.span.start <= pause.end } by {
    prove cover(pauses, pause.end - 1)
  }

  prove every minute: Int {
    if follows_break(duty, minute) {
      any pause in breaks { pause.start < minute <= pause.end }
    }
  } by {
    prove cover(pauses, minute - 1)
    if pauses.first_where(pause => pause.has(minute - 1)) is some(pause) {
      prove not cover(pauses, pause.start - 1)
    }
  }
}

// Only driving is reported, and it is after 11 hours of it with less than 10 hours' rest.
pub proof fn needs_rest(limits: Limits, duty: Duty, from: Minute, minute: Minute) {
  require limits.are_right_for(duty) and from <= minute
  claim is_rested_or_reported(limits, duty, from, minute)

  prove every count: Count {
    if count.is_for(duty) and limits.report_just_the_excess(duty, count) {
      is_rested_or_reported(limits, duty, from, minute)
    }
  } by {
    if duty.spends(minute, [:driving]) {
      rest.drops_driving_only_after_rest(count, duty, from, minute)
      prove is_over(duty, count, minute) or remaining(:driving, duty, count, minute) > 0
    }
  }
}

pub spec fn is_rested_or_reported(limits: Limits, duty: Duty, from: Int, minute: Minute) -> Bool {
  if not duty.spends(minute, [:driving]) { return not finding.is_reported(limits.over, minute) }
  finding.is_reported(limits.over, minute)
    or duty.minutes(from, minute, [:driving]) < 660
    or duty.minutes(from, minute, [:off_duty, :berth_rest]) >= 600
}
