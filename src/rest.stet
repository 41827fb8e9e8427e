// Finds a driver's rests, and when the count of their hours starts.
import ./duty { Duty }
import ./span { Minute, Span }
import ./tally

// A rest that counts this many minutes starts the count again.
const full_minutes = 10 * 60

// A whole run of minutes with no work. It counts `counted` of them, which include `berth_rest`.
pub data Rest { span: Span, counted: Int, berth_rest: Int }

pub fn find_all(duty: Duty) -> List<Rest> {
  counted = tally.of(duty.runs([:off_duty, :berth_rest]))
  in_berth = tally.of(duty.runs([:berth_rest]))
  duty.runs([:off_duty, :berth_rest, :invalid_berth]).map(span => Rest {
    span,
    counted: counted.between(span.start, span.end),
    berth_rest: in_berth.between(span.start, span.end),
  })
}

// `starts[n]` is when the count starts once `n` of the rests have ended.
pub type Count { rests: List<Rest>, starts: List<Minute> }

// `began` is the start of the driver's first shift. With no work, the count starts as the last
// ends.
pub fn Count.new(take rests: List<Rest>, began: Minute) -> Count {
  first_work = if rests.first() is some(first) and first.span.start == began {
    first.span.end
  } else {
    began
  }

  var starts: List<Minute> = [first_work]
  for at, rest in rests {
    starts.push(if rest.counted >= full_minutes { rest.span.end } else { starts[at] })
  }

  Count { rests, starts }
}

// Returns the count's start, as it stands when `minute` begins.
pub fn Count.start(self, minute: Minute) -> Minute {
  @starts[@rests.partition_point(rest => rest.span.end <= minute)]
}
