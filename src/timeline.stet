// Lays entries out in time, so that the work depends on how many there are and not on how long
// they last.
import ./entry { Entry }
import ./fleet
import ./span { Minute, Span, is_chain, make_up }

// A stretch in which no entry starts or ends, with the entries that cover it. In a gap it has none.
pub data Segment { span: Span, entries: List<Entry> }

// The segments run from the first entry's start to the latest end.
pub type Timeline { pub readonly segments: List<Segment> }
  claim is_chain(@segments.map(segment => segment.span))

// The entries that the timeline has for a minute. Outside the timeline there are none.
pub spec fn Timeline.at(self, minute: Int) -> [Entry] {
  segment = @segments.first_where(segment => segment.span.has(minute)) else return []
  segment.entries
}

pub proof fn segments_agree(timeline: Timeline) {
  claim every segment in timeline.segments {
    every minute in segment.span.start..segment.span.end { timeline.at(minute) == segment.entries }
  }
}

// The entries of the segment at this position. Outside the timeline there are none.
pub fn Timeline.entries_in(self, at: Int) -> [Entry] {
  segment = @segments.get(at) else return []
  segment.entries
}

pub spec fn Timeline.beside(self, at: Size) -> [Entry] { @entries_in(at - 1) + @entries_in(at + 1) }

// What's logged a minute before or after any of a segment's is in that segment, or beside it.
pub proof fn is_in_or_beside(timeline: Timeline, at: Size, minute: Int) {
  require at < timeline.segments.size
  require timeline.segments[at].span.start - 1 <= minute <= timeline.segments[at].span.end
  claim every entry in timeline.at(minute) {
    timeline.segments[at].entries.has(entry) or timeline.beside(at).has(entry)
  }
}

// Each minute of `span` is in a segment, and no segment is partly in it.
pub spec fn Timeline.fits(self, span: Span) -> Bool {
  every minute in span.start..span.end {
    any segment in @segments { segment.span.has(minute) }
  } and every segment in @segments { not segment.span.is_cut_by(span) }
}

pub spec fn covering(entries: [Entry], minute: Int) -> [Entry] {
  entries.filter(entry => entry.span.start <= minute < entry.span.end)
}

// What a driver has logged for a minute, on any truck.
pub spec fn logged(entries: [Entry], driver: Text, minute: Int) -> [Entry] {
  covering(fleet.by_driver(entries, driver), minute)
}

pub spec fn Timeline.is_log_of(self, driver: Text, entries: [Entry]) -> Bool {
  every minute: Int { is_permutation(@at(minute), logged(entries, driver, minute)) }
}

// At each of its minutes, the segment has just the entries that cover that minute.
pub spec fn is_exact(segment: Segment, entries: [Entry]) -> Bool {
  every minute in segment.span.start..segment.span.end {
    segment.entries == covering(entries, minute)
  }
}

pub fn of(entries: [Entry]) -> Timeline {
  require every i in 1..entries.size { entries[i - 1].span.start <= entries[i].span.start }

  claim every segment in result.segments { is_exact(segment, entries) }

  claim every minute: Int { result.at(minute) == covering(entries, minute) }

  // The time from any entry's start to any entry's end is made of whole segments.
  claim every span: Span {
    if entries.any(entry => entry.span.start == span.start)
        and entries.any(entry => entry.span.end == span.end) {
      result.fits(span)
    }
  }

  // No entry reaches outside the timeline.
  claim every entry in entries {
    result.segments.size > 0
      and result.segments[0].span.start <= entry.span.start
      and entry.span.end <= result.segments[result.segments.size - 1].span.end
  }

  cuts = boundaries(entries)
  var segments = List<Segment>(), active = List<Entry>(), next = 0
  spec var reached = Int.min_value()
  for i in 1..cuts.size {
    // The entries before `next` have begun, and `active` has those that were still going at the
    // last cut.
    invariant active == unfinished(entries[..next], reached)
    invariant segments.size == i - 1
    invariant cuts.is_empty() or every entry in entries[next..] { cuts[i - 1] <= entry.span.start }
    invariant every at, segment in segments {
      segment.span.start == cuts[at] and segment.span.end == cuts[at + 1]
    }

    // Each step keeps the promise about segments for those made so far.
    invariant every segment in segments { is_exact(segment, entries) }

    span = Span { start: cuts[i - 1], end: cuts[i] }
    active.retain(entry => entry.span.end > span.start)
    proof unfinished_later(entries[..next], reached, span.start)
    while next < entries.size and entries[next].span.start <= span.start {
      invariant active == unfinished(entries[..next], span.start)
      invariant every entry in entries[..next] { entry.span.start <= span.start }

      active.push(entries[next])
      next += 1
    }

    spec reached = span.start
    prove every entry in entries[next..] { span.end <= entry.span.start }
    prove every minute in span.start..span.end { active == covering(entries, minute) } by {
      covering_is_unfinished(entries, next, span.start, minute)
    }

    segments.push(Segment { span, entries: active })
  }

  timeline = Timeline { segments }
  prove every minute: Int { timeline.at(minute) == covering(entries, minute) } by {
    is_exact_at(timeline, entries, minute)
  }

  prove every span: Span {
    if entries.any(entry => entry.span.start == span.start)
        and entries.any(entry => entry.span.end == span.end) {
      timeline.fits(span)
    }
  } by {
    prove every minute in span.start..span.end {
      any segment in timeline.segments { segment.span.has(minute) }
    } by {
      has_segment(timeline, minute)
    }
  }

  timeline
}

spec fn Timeline.reaches(self, minute: Int) -> Bool {
  @segments.size > 0 and @segments[0].span.start <= minute < @segments[@segments.size - 1].span.end
}

proof fn has_segment(timeline: Timeline, minute: Int) {
  claim if timeline.reaches(minute) {
    any segment in timeline.segments { segment.span.has(minute) }
  }

  place = span.place_in_chain(timeline.segments.map(segment => segment.span), minute)
  prove if timeline.reaches(minute) { timeline.segments[place].span.has(minute) }
}

proof fn is_exact_at(timeline: Timeline, entries: [Entry], minute: Int) {
  require every segment in timeline.segments { is_exact(segment, entries) }
  require every entry in entries {
    timeline.reaches(entry.span.start) and timeline.reaches(entry.span.end - 1)
  }

  claim timeline.at(minute) == covering(entries, minute)

  has_segment(timeline, minute)
}

spec fn unfinished(entries: [Entry], minute: Int) -> [Entry] {
  entries.filter(entry => entry.span.end > minute)
}

proof fn unfinished_later(entries: [Entry], earlier: Int, later: Int) {
  require earlier <= later
  claim unfinished(entries, earlier).filter(entry => entry.span.end > later)
    == unfinished(entries, later)
}

// The first `begun` entries have started by `cut`, and nothing starts or ends from there to
// `minute`.
proof fn covering_is_unfinished(entries: [Entry], begun: Int, cut: Int, minute: Int) {
  require 0 <= begun <= entries.size and cut <= minute
  require every entry in entries[..begun] {
    entry.span.start <= cut and not (cut < entry.span.end <= minute)
  }

  require every entry in entries[begun..] { minute < entry.span.start }
  claim covering(entries, minute) == unfinished(entries[..begun], cut)
}

// The minutes at which an entry starts or ends, in order and without repeats.
fn boundaries(entries: [Entry]) -> List<Minute> {
  claim every i in 0..result.size {
    every j in i + 1..result.size { result[i] < result[j] }
  }

  claim every entry in entries { result.has(entry.span.start) and result.has(entry.span.end) }

  var cuts = entries.map(entry => entry.span.start) + entries.map(entry => entry.span.end)
  cuts.sort()
  cuts.dedup()
  cuts
}

// At each minute of `span`, the timeline has just these entries.
pub spec fn Timeline.matches(self, span: Span, entries: [Entry]) -> Bool {
  every minute in span.start..span.end { @at(minute) == entries }
}

// Returns the segments that make up `span`, cut to fit it. Time outside the timeline is a gap.
pub fn Timeline.during(self, span: Span) -> List<Segment> {
  claim make_up(result.map(part => part.span), span)
  claim every part in result { @matches(part.span, part.entries) }

  var parts = List<Segment>(), now = span.start
  while now < span.end {
    invariant if parts.is_empty() {
      now == span.start
    } else {
      parts[0].span.start == span.start and parts[parts.size - 1].span.end == now
    }

    part = @first_part(Span { start: now, end: span.end })
    now = part.span.end
    parts.push(part)
  }

  parts
}

fn Timeline.first_part(self, span: Span) -> Segment {
  claim result.span.start == span.start and result.span.end <= span.end
  claim @matches(result.span, result.entries)

  at = @segments.partition_point(segment => segment.span.end <= span.start)
  next = @segments.get(at) else return Segment { span, entries: [] }
  if span.start < next.span.start {
    Segment { span: Span { ..span, end: min(span.end, next.span.start) }, entries: [] }
  } else {
    Segment { span: Span { ..span, end: min(span.end, next.span.end) }, entries: next.entries }
  }
}
