// Follows a driver through all of their shifts, with the time that they didn't log filled in.
import ./activity { Activity }
import ./berth { Stretch }
import ./entry { Entry }
import ./finding
import ./span { Span, chain_is_in_order, cover, make_up }
import ./timeline { logged }

data Period { span: Span, activity: Activity }

// `span` runs from the first shift's start to the last shift's end.
pub type Duty { pub readonly span: Span, periods: List<Period> }
  claim make_up(@periods.map(period => period.span), @span)

// The minute is spent in one of these activities. Outside the duty's span, none is.
pub spec fn Duty.spends(self, minute: Int, activities: [Activity]) -> Bool {
  any period in @periods {
    period.span.start <= minute < period.span.end and activities.has(period.activity)
  }
}

pub spec fn Duty.minutes(self, from: Int, to: Int, activities: [Activity]) -> Int {
  range_list(from, to).count(minute => @spends(minute, activities))
}

// Each minute of the duty's span is spent in just one activity, which is returned.
pub spec fn Duty.at(self, minute: Int) -> Activity {
  @periods[span.place_in_chain(@periods.map(period => period.span), minute)].activity
}

pub proof fn has_one_activity(duty: Duty, minute: Int) {
  claim every activities: List<Activity> {
    duty.spends(minute, activities)
      == (duty.span.start <= minute < duty.span.end and activities.has(duty.at(minute)))
  }
}

// A minute that the driver didn't log is a gap if it's in a shift, and otherwise off duty.
pub spec fn activity_at(entries: [Entry], driver: Text, shifts: [Span], minute: Int) -> Activity {
  unlogged = if cover(shifts, minute) { Activity.gap } else { Activity.off_duty }
  activity.logged_at(entries, driver, minute) else unlogged
}

// The duty just spans the driver's shifts, and has what they did at each minute.
pub spec fn Duty.follows(self, entries: [Entry], driver: Text, shifts: [Span]) -> Bool {
  cover(shifts, @span.start)
    and cover(shifts, @span.end - 1)
    and every shift in shifts { @span.start <= shift.start and shift.end <= @span.end }
    and every minute: Int {
      logged(entries, driver, minute).is_empty() or @span.has(minute)
    }
    and every period in @periods { period.is_right(entries, driver, shifts) }
}

pub proof fn is_followed(duty: Duty, entries: [Entry], driver: Text, shifts: [Span], minute: Int) {
  require duty.follows(entries, driver, shifts)
  claim every activities: List<Activity> {
    duty.spends(minute, activities)
      == (duty.span.start <= minute < duty.span.end
        and activities.has(activity_at(entries, driver, shifts, minute)))
  }

  has_one_activity(duty, minute)
}

spec fn Period.is_right(self, entries: [Entry], driver: Text, shifts: [Span]) -> Bool {
  every minute in @span.start..@span.end {
    @activity == activity_at(entries, driver, shifts, minute)
  }
}

// `shifts` has the times of the driver's shifts on all trucks, which may overlap.
pub fn of(
  stretches: [Stretch],
  shifts: [Span],
  entries: ProofOnly<List<Entry>>,
  driver: ProofOnly<Text>,
) -> Duty {
  require not shifts.is_empty()
  proved require berth.account_for(stretches, entries, driver)
  proved require every minute: Int {
    logged(entries, driver, minute).is_empty() or cover(shifts, minute)
  }

  claim result.follows(entries, driver, shifts)

  by_start = shifts.sorted_by(shift => shift.start)
  start = by_start[0].start
  var periods = List<Period>(), now = start
  for done, shift in by_start {
    invariant every earlier in by_start[..done] { earlier.end <= now }
    invariant if done == 0 { now == start } else { cover(shifts, now - 1) }

    // Every entry is in a shift, so nothing is logged between two of them.
    if now < shift.start {
      periods.push(Period { span: Span { start: now, end: shift.start }, activity: :off_duty })
      now = shift.start
    }

    while now < shift.end {
      invariant reach(periods, start, now)
      invariant every period in periods { period.is_right(entries, driver, shifts) }

      period = first_period(stretches, Span { start: now, end: shift.end }, entries, driver)
      now = period.span.end
      periods.push(period)
    }
  }

  Duty { span: Span { start, end: now }, periods }
}

spec fn reach(periods: [Period], start: Int, end: Int) -> Bool {
  if periods.is_empty() { return start == end }
  start < end
    and span.is_chain(periods.map(period => period.span))
    and periods[0].span.start == start
    and periods[periods.size - 1].span.end == end
}

// `span` is in one of the driver's shifts.
fn first_period(
  stretches: [Stretch],
  span: Span,
  entries: ProofOnly<List<Entry>>,
  driver: ProofOnly<Text>,
) -> Period {
  proved require berth.account_for(stretches, entries, driver)
  claim result.span.start == span.start and result.span.end <= span.end
  claim every minute in result.span.start..result.span.end {
    result.activity == (activity.logged_at(entries, driver, minute) else :gap)
  }

  proof activity.is_as_logged(stretches, entries, driver)
  at = stretches.partition_point(stretch => stretch.span.end <= span.start)
  next = stretches.get(at) else return Period { span, activity: :gap }
  if span.start < next.span.start {
    Period { span: Span { ..span, end: min(span.end, next.span.start) }, activity: :gap }
  } else {
    Period {
      span: Span { ..span, end: min(span.end, next.span.end) },
      activity: activity.of(next) else :gap,
    }
  }
}

// The spans are the whole runs of minutes that are spent in these activities, in order.
pub spec fn Duty.has_runs(self, spans: [Span], activities: [Activity]) -> Bool {
  every later in 0..spans.size {
    every first in 0..later { spans[first].end < spans[later].start }
  } and every minute: Int { cover(spans, minute) == @spends(minute, activities) }
}

pub proof fn counts_runs(duty: Duty, spans: [Span], activities: [Activity], from: Int, to: Int) {
  require duty.has_runs(spans, activities)
  claim range_list(from, to).count(minute => cover(spans, minute))
    == duty.minutes(from, to, activities)
}

pub proof fn adds_up(duty: Duty, from: Int, middle: Int, to: Int, activities: [Activity]) {
  require from <= middle <= to
  decreases to - middle
  claim duty.minutes(from, to, activities)
    == duty.minutes(from, middle, activities) + duty.minutes(middle, to, activities)

  if middle < to { adds_up(duty, from, middle, to - 1, activities) }
}

pub fn Duty.runs(self, activities: [Activity]) -> List<Span> {
  claim @has_runs(result, activities)

  runs = finding.runs(@periods, period => activities.has(period.activity))
  spans = runs.map(run => @periods[run.from].span.joined(@periods[run.to - 1].span))
  spec all = @periods.map(period => period.span)
  proof chain_is_in_order(all)
  prove every later in 0..runs.size {
    every first in 0..later { runs[first].to < runs[later].from }
  }

  prove every at in 0..runs.size {
    spans[at].start == @periods[runs[at].from].span.start
      and spans[at].end == @periods[runs[at].to - 1].span.end
  }

  prove every minute: Int {
    if cover(spans, minute) { @spends(minute, activities) }
  } by {
    place = span.place_in_chain(all, minute)
    prove @periods[place].span.has(minute)
  }

  spans
}
