// Finds where a driver's log has them on several trucks at once. Neither truck's timeline shows
// that overlap.
import ./entry { Entry }
import ./finding { Finding, Verdict }
import ./timeline { Timeline }

pub type Conflict = | several_trucks

pub fn find_all(log: Timeline) -> List<Finding<Conflict>> {
  finding.gather(log.segments.map(segment => Verdict {
    span: segment.span,
    reasons: conflicts(segment.entries),
    entries: segment.entries,
  }))
}

fn conflicts(entries: [Entry]) -> List<Conflict> {
  if entries.any(entry => entry.truck != entries[0].truck) { [:several_trucks] } else { [] }
}
