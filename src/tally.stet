// Counts some of a driver's minutes between any two times, without going through them.
import ./span { Minute, Span }

// `totals[at]` is the number of minutes in the spans before position `at`.
pub type Tally { spans: List<Span>, totals: List<Int> }

// The spans are in order, and don't overlap.
pub fn of(take spans: List<Span>) -> Tally {
  var totals: List<Int> = [0]
  for at, span in spans { totals.push(totals[at] + span.minutes()) }
  Tally { spans, totals }
}

pub fn Tally.between(self, from: Int, to: Int) -> Int { @before(to) - @before(from) }

fn Tally.before(self, minute: Int) -> Int {
  at = @spans.partition_point(span => span.end <= minute)
  next = @spans.get(at) else return @totals[at]
  @totals[at] + max(minute - next.start, 0)
}

// Returns the first of the tally's minutes that isn't before `from`.
pub fn Tally.first_from(self, from: Minute) -> Minute? {
  next = try @spans.get(@spans.partition_point(span => span.end <= from))
  max(next.start, from)
}

test "a tally counts the minutes of its spans" {
  spans: List<Span> = [
    Span { start: 1, end: 3 },
    Span { start: 3, end: 4 },
    Span { start: 6, end: 9 },
  ]
  tally = of(spans)
  from = each(0..11)
  minutes = [1, 2, 3, 6, 7, 8]
  expect tally.first_from(from) == minutes.filter(minute => from <= minute).min()
  for to in from..11 {
    expect tally.between(from, to) == minutes.count(minute => from <= minute < to)
  }
}
