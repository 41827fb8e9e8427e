// Follows a driver through all of their shifts, with the time that they didn't log filled in.
import ./berth { Stretch }
import ./finding
import ./hours
import ./span { Span }

pub type Activity = driving | on_duty | gap | off_duty | berth_rest | invalid_berth

data Period { span: Span, activity: Activity }

// The periods make up `span`, which runs from the first shift's start to the last shift's end.
pub type Duty { pub readonly span: Span, periods: List<Period> }

// `shifts` has the times of the driver's shifts on all trucks, which may overlap.
pub fn of(stretches: [Stretch], shifts: [Span]) -> Duty {
  require not shifts.is_empty()

  by_start = shifts.sorted_by(shift => shift.start)
  start = by_start[0].start
  var periods = List<Period>(), now = start
  for shift in by_start {
    // Every entry is in a shift, so nothing is logged between two of them.
    if now < shift.start {
      periods.push(Period { span: Span { start: now, end: shift.start }, activity: :off_duty })
      now = shift.start
    }

    while now < shift.end {
      period = first_period(stretches, Span { start: now, end: shift.end })
      now = period.span.end
      periods.push(period)
    }
  }

  Duty { span: Span { start, end: now }, periods }
}

// `span` is in one of the driver's shifts.
fn first_period(stretches: [Stretch], span: Span) -> Period {
  at = stretches.partition_point(stretch => stretch.span.end <= span.start)
  next = stretches.get(at) else return Period { span, activity: :gap }
  if span.start < next.span.start {
    Period { span: Span { ..span, end: min(span.end, next.span.start) }, activity: :gap }
  } else {
    activity = in_shift(hours.kind_of(next))
    Period { span: Span { ..span, end: min(span.end, next.span.end) }, activity }
  }
}

table in_shift(kind: hours.Kind) -> Activity {
  :driving       => :driving
  :on_duty       => :on_duty
  :off_duty      => :off_duty
  :berth_rest    => :berth_rest
  :invalid_berth => :invalid_berth
  :unlogged      => :gap
}

// Returns each whole run of minutes that are spent in these activities, in order.
pub fn Duty.runs(self, activities: [Activity]) -> List<Span> {
  finding
    .runs(@periods, period => activities.has(period.activity))
    .map(run => @periods[run.from].span.joined(@periods[run.to - 1].span))
}
