// Time, in the whole minutes that duty logs are kept in.

// The range of a timestamp: the years 0 to 9999.
pub const first_minute = -1_036_120_320
pub const last_minute = 4_223_371_679

// Minutes since 1970 began in UTC.
pub type Minute = Int where first_minute <= it <= last_minute

// The minutes from `start` up to `end`, which isn't included.
pub data Span { start: Minute, end: Minute } where start < end

// The shortest span that holds both.
pub fn Span.joined(self, other: Span) -> Span {
  Span { start: min(@start, other.start), end: max(@end, other.end) }
}

pub fn Span.minutes(self) -> Int { @end - @start }

pub fn Span.has(self, minute: Int) -> Bool { @start <= minute < @end }

// `other` starts or ends partway through this span.
pub spec fn Span.is_cut_by(self, other: Span) -> Bool {
  @start < other.start < @end or @start < other.end < @end
}

// Each span starts where the one before it ends.
pub spec fn is_chain(spans: [Span]) -> Bool {
  every i in 1..spans.size { spans[i - 1].end == spans[i].start }
}

// No span begins until all those before it have ended.
pub spec fn are_in_order(spans: [Span]) -> Bool {
  every later in 0..spans.size {
    every first in 0..later { spans[first].end <= spans[later].start }
  }
}

pub spec fn cover(spans: [Span], minute: Int) -> Bool {
  any span in spans { span.start <= minute < span.end }
}

// The spans make up `whole`, in order, with each of its minutes in just one of them.
pub spec fn make_up(spans: [Span], whole: Span) -> Bool {
  is_chain(spans)
    and spans.size > 0
    and spans[0].start == whole.start
    and spans[spans.size - 1].end == whole.end
}

pub proof fn chain_is_in_order(spans: [Span]) {
  claim if is_chain(spans) { are_in_order(spans) }

  if not spans.is_empty() { chain_is_in_order(spans[..spans.size - 1]) }
}

// Returns the position of the span that has `minute`.
pub spec fn place_in_chain(spans: [Span], minute: Int) -> Int {
  claim if is_chain(spans)
      and spans.size > 0
      and spans[0].start <= minute < spans[spans.size - 1].end {
    0 <= result < spans.size and spans[result].start <= minute < spans[result].end
  }

  last = spans.size - 1
  if last <= 0 or spans[last].start <= minute {
    last
  } else {
    place_in_chain(spans[..last], minute)
  }
}
