// Finds where a driver's log has them on several trucks at once. Neither truck's timeline shows
// that overlap.
import ./entry { Entry }
import ./finding { Finding, Verdict }
import ./timeline { Timeline }

pub type Conflict = | several_trucks

pub spec fn has_several_trucks(entries: [Entry]) -> Bool {
  any first in entries {
    any second in entries { first.truck != second.truck }
  }
}

pub proof fn order_is_ignored(a: [Entry], b: [Entry]) {
  require is_permutation(a, b)
  claim has_several_trucks(a) == has_several_trucks(b)
}

pub fn find_all(log: Timeline) -> List<Finding<Conflict>> {
  claim finding.are_apart(result)
  claim every minute: Int {
    finding.is_reported(result, minute) == has_several_trucks(log.at(minute))
  }

  claim every minute: Int { finding.lists(result, minute, log.at(minute)) }

  proof timeline.segments_agree(log)
  finding.gather(log.segments.map(segment => Verdict {
    span: segment.span,
    reasons: conflicts(segment.entries),
    entries: segment.entries,
  }))
}

fn conflicts(entries: [Entry]) -> List<Conflict> {
  claim result.is_empty() == not has_several_trucks(entries)

  if entries.any(entry => entry.truck != entries[0].truck) { [:several_trucks] } else { [] }
}
