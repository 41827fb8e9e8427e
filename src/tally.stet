// Counts some of a driver's minutes between any two times, without going through them.
import ./span { Minute, Span, are_in_order, cover }

// `totals[at]` is the number of minutes in the spans before position `at`.
pub type Tally { pub readonly spans: List<Span>, totals: List<Int> }
  claim are_in_order(@spans)
  claim @totals.size == @spans.size + 1
  claim every at, span in @spans { @totals[at + 1] == @totals[at] + span.end - span.start }

pub fn of(take spans: List<Span>) -> Tally {
  proved require are_in_order(spans)
  claim result.spans == spans

  var totals: List<Int> = [0]
  for at, span in spans { totals.push(totals[at] + span.minutes()) }
  Tally { spans, totals }
}

pub fn Tally.between(self, from: Int, to: Int) -> Int {
  claim if from <= to {
    result == range_list(from, to).count(minute => cover(@spans, minute))
  }

  proof counts_minutes(self, from, to)
  @before(to) - @before(from)
}

fn Tally.before(self, minute: Int) -> Int {
  claim result == @total_at(minute)

  at = @spans.partition_point(span => span.end <= minute)
  next = @spans.get(at) else return @totals[at]
  @totals[at] + max(minute - next.start, 0)
}

spec fn Tally.total_at(self, minute: Int) -> Int {
  at = @spans.find_where(span => minute < span.end) else return @totals[@spans.size]
  @totals[at] + max(minute - @spans[at].start, 0)
}

proof fn counts_minutes(tally: Tally, from: Int, to: Int) {
  decreases to - from
  claim if from <= to {
    tally.total_at(to) - tally.total_at(from)
      == range_list(from, to).count(minute => cover(tally.spans, minute))
  }

  if from < to { counts_minutes(tally, from, to - 1) }
}

// Returns the first of the tally's minutes that isn't before `from`.
pub fn Tally.first_from(self, from: Minute) -> Minute? {
  next = try @spans.get(@spans.partition_point(span => span.end <= from))
  max(next.start, from)
}

test "a tally counts the minutes of its spans" {
  spans: List<Span> = [
    Span { start: 1, end: 3 },
    Span { start: 3, end: 4 },
    Span { start: 6, end: 9 },
  ]
  tally = of(spans)
  from = each(0..11)
  minutes = [1, 2, 3, 6, 7, 8]
  expect tally.first_from(from) == minutes.filter(minute => from <= minute).min()
  for to in from..11 {
    expect tally.between(from, to) == minutes.count(minute => from <= minute < to)
  }
}
