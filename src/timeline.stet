// Lays entries out in time, so that the work depends on how many there are and not on how long
// they last.
import ./entry { Entry }
import ./span { Minute, Span }

// A stretch in which no entry starts or ends, with the entries that cover it. In a gap it has none.
pub data Segment { span: Span, entries: List<Entry> }

// The segments follow one another with no break, from the first entry's start to the latest end.
pub type Timeline { pub readonly segments: List<Segment> }

pub fn of(entries: [Entry]) -> Timeline {
  require every i in 1..entries.size { entries[i - 1].span.start <= entries[i].span.start }

  cuts = boundaries(entries)
  var segments = List<Segment>(), active = List<Entry>(), next = 0
  for i in 1..cuts.size {
    span = Span { start: cuts[i - 1], end: cuts[i] }
    active.retain(entry => entry.span.end > span.start)
    while next < entries.size and entries[next].span.start <= span.start {
      active.push(entries[next])
      next += 1
    }

    segments.push(Segment { span, entries: active })
  }

  Timeline { segments }
}

// The minutes at which an entry starts or ends, in order and without repeats.
fn boundaries(entries: [Entry]) -> List<Minute> {
  var cuts = entries.map(entry => entry.span.start) + entries.map(entry => entry.span.end)
  cuts.sort()
  cuts.dedup()
  cuts
}

// Returns the segments that make up `span`, cut to fit it. Time outside the timeline is a gap.
pub fn Timeline.during(self, span: Span) -> List<Segment> {
  var parts = List<Segment>(), now = span.start
  while now < span.end {
    part = @first_part(Span { start: now, end: span.end })
    now = part.span.end
    parts.push(part)
  }

  parts
}

fn Timeline.first_part(self, span: Span) -> Segment {
  at = @segments.partition_point(segment => segment.span.end <= span.start)
  next = @segments.get(at) else return Segment { span, entries: [] }
  if span.start < next.span.start {
    Segment { span: Span { ..span, end: min(span.end, next.span.start) }, entries: [] }
  } else {
    Segment { span: Span { ..span, end: min(span.end, next.span.end) }, entries: next.entries }
  }
}
