// Finds a driver's rests.
import ./duty { Duty }
import ./span { Span }
import ./tally

// A whole run of minutes with no work. It counts `counted` of them, which include `berth_rest`.
pub data Rest { span: Span, counted: Int, berth_rest: Int }

pub fn find_all(duty: Duty) -> List<Rest> {
  counted = tally.of(duty.runs([:off_duty, :berth_rest]))
  in_berth = tally.of(duty.runs([:berth_rest]))
  duty.runs([:off_duty, :berth_rest, :invalid_berth]).map(span => Rest {
    span,
    counted: counted.between(span.start, span.end),
    berth_rest: in_berth.between(span.start, span.end),
  })
}
