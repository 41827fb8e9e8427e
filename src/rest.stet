// Finds a driver's rests, which of them pair up, and when the count of their hours starts.
import ./duty { Duty }
import ./span { Minute, Span }
import ./tally

// A rest that counts this many minutes starts the count again, and so does a pair that does.
const full_minutes = 10 * 60

// Each rest of a pair has to count the first of these, and one has to have the second in the berth.
const least_split_minutes = 2 * 60
const least_berth_minutes = 7 * 60

// A whole run of minutes with no work. It counts `counted` of them, which include `berth_rest`.
pub data Rest { span: Span, counted: Int, berth_rest: Int }

pub fn find_all(duty: Duty) -> List<Rest> {
  counted = tally.of(duty.runs([:off_duty, :berth_rest]))
  in_berth = tally.of(duty.runs([:berth_rest]))
  duty.runs([:off_duty, :berth_rest, :invalid_berth]).map(span => Rest {
    span,
    counted: counted.between(span.start, span.end),
    berth_rest: in_berth.between(span.start, span.end),
  })
}

fn Rest.can_pair_with(self, other: Rest) -> Bool {
  min(@counted, other.counted) >= least_split_minutes
    and @counted + other.counted >= full_minutes
    and max(@berth_rest, other.berth_rest) >= least_berth_minutes
}

// Whatever can pair with `other` can pair with this rest too.
fn Rest.is_as_good_as(self, other: Rest) -> Bool {
  @counted >= other.counted
    and (@berth_rest >= least_berth_minutes or other.berth_rest < least_berth_minutes)
}

// `starts[n]` is when the count starts once `n` of the rests have ended.
pub type Count { rests: List<Rest>, starts: List<Minute>, is_paired: List<Bool> }

// `began` is when the first shift starts. If there's no work, the count starts as the last one
// ends.
pub fn Count.new(take rests: List<Rest>, began: Minute) -> Count {
  first_work = if rests.first() is some(first) and first.span.start == began {
    first.span.end
  } else {
    began
  }

  var starts: List<Minute> = [first_work], is_paired = List.filled(rests.size, false)

  // The rests that a later one could still pair with. Each is better in some way than all those
  // after it, so there are a few hundred at most, however long the log is.
  var open = List<Size>()
  for at, rest in rests {
    var start = starts[at]
    if open.last_where(first => rests[first].can_pair_with(rest)) is some(first) {
      is_paired[first] = true
      is_paired[at] = true
      start = rests[first].span.end
    }

    if rest.counted >= full_minutes { start = rest.span.end }
    starts.push(start)
    open.retain(first => start < rests[first].span.start and not rest.is_as_good_as(rests[first]))
    if start < rest.span.start { open.push(at) }
  }

  Count { rests, starts, is_paired }
}

// Returns the count's start, as it stands when `minute` begins.
pub fn Count.start(self, minute: Minute) -> Minute { @starts[@ended_by(minute)] }

// The pair may be completed at any time, even after `minute`.
pub fn Count.is_in_paired_rest(self, minute: Minute) -> Bool {
  at = @ended_by(minute)
  at < @rests.size and @rests[at].span.has(minute) and @is_paired[at]
}

fn Count.ended_by(self, minute: Minute) -> Size {
  @rests.partition_point(rest => rest.span.end <= minute)
}
