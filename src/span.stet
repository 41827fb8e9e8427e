// Time, in the whole minutes that duty logs are kept in.

// Minutes since 1970 began in UTC. The range is that of a timestamp: the years 0 to 9999.
pub type Minute = Int where -1_036_120_320 <= it <= 4_223_371_679

// The minutes from `start` up to `end`, which isn't included.
pub data Span { start: Minute, end: Minute } where start < end

// The shortest span that holds both.
pub fn Span.joined(self, other: Span) -> Span {
  Span { start: min(@start, other.start), end: max(@end, other.end) }
}

pub fn Span.minutes(self) -> Int { @end - @start }

pub fn Span.has(self, minute: Int) -> Bool { @start <= minute < @end }
