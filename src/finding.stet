// Gathers neighboring stretches of a timeline into findings, so that each is reported once, however
// many rows the logs have for it.
import ./entry { Entry }
import ./span { Span, chain_is_in_order, is_chain }

// A stretch of time with all that's wrong in it, which may be nothing.
pub data Verdict<R> { span: Span, reasons: List<R>, entries: List<Entry> }

// The part of a finding in which one reason applies.
pub data Cause<R> { span: Span, reason: R }

pub data Finding<R> { span: Span, causes: List<Cause<R>>, entries: List<Entry> }

// The finding takes in all of `span`, and lists every one of `entries`.
pub spec fn shows<R>(found: Finding<R>, span: Span, entries: [Entry]) -> Bool {
  found.span.start <= span.start
    and span.end <= found.span.end
    and every entry in entries { found.entries.has(entry) }
}

// No minute is in two findings, and no finding carries on from the one before.
pub spec fn are_apart<R>(findings: [Finding<R>]) -> Bool {
  every i in 1..findings.size { findings[i - 1].span.end < findings[i].span.start }
}

pub spec fn is_reported<R>(findings: [Finding<R>], minute: Int) -> Bool {
  any found in findings { found.span.has(minute) }
}

pub spec fn has_cause<R>(causes: [Cause<R>], minute: Int) -> Bool {
  any cause in causes { cause.span.has(minute) }
}

pub spec fn has_reason<R>(verdicts: [Verdict<R>], minute: Int) -> Bool {
  any verdict in verdicts { verdict.span.has(minute) and not verdict.reasons.is_empty() }
}

// Any finding that has the minute lists every one of `entries`.
pub spec fn lists<R>(findings: [Finding<R>], minute: Int, entries: [Entry]) -> Bool {
  every found in findings {
    if found.span.has(minute) {
      every entry in entries { found.entries.has(entry) }
    }
  }
}

// A reported minute that's next to one of a finding's is in the same finding.
pub proof fn carries_on<R: Equal>(
  findings: [Finding<R>],
  found: Finding<R>,
  minute: Int,
  next: Int,
) {
  require are_apart(findings) and findings.has(found) and found.span.has(minute)
  require minute - 1 <= next <= minute + 1 and is_reported(findings, next)
  claim found.span.has(next)
}

// Makes one finding of each unbroken run of verdicts that have a reason.
pub fn gather<R: Key + Copy + Owned>(verdicts: [Verdict<R>]) -> List<Finding<R>> {
  proved require is_chain(verdicts.map(verdict => verdict.span))
  claim are_apart(result)
  claim every verdict in verdicts {
    verdict.reasons.is_empty()
      or any found in result { shows(found, verdict.span, verdict.entries) }
  }

  // A finding is made only of verdicts that have a reason.
  claim every found in result {
    every minute in found.span.start..found.span.end {
      any verdict in verdicts {
        verdict.span.has(minute)
          and not verdict.reasons.is_empty()
          and shows(found, verdict.span, verdict.entries)
      }
    }
  }

  proof chain_is_in_order(verdicts.map(verdict => verdict.span))
  runs(verdicts, verdict => not verdict.reasons.is_empty())
    .map(run => merge(verdicts[run.from..run.to]))
}

// The positions from `from` up to `to`, which isn't included.
pub data Run { from: Size, to: Size } where from < to

// Returns the longest runs of neighboring items that `is_member` accepts.
pub fn runs<T>(items: [T], is_member: fn(T) -> Bool) -> List<Run> {
  claim every run in result {
    run.to <= items.size and every at in run.from..run.to { is_member(items[at]) }
  }

  claim every at in 0..items.size {
    if is_member(items[at]) {
      any run in result { run.from <= at < run.to }
    }
  }

  claim every i in 1..result.size { result[i - 1].to < result[i].from }
  claim every run in result {
    (run.from == 0 or not is_member(items[run.from - 1]))
      and (run.to == items.size or not is_member(items[run.to]))
  }

  var found = List<Run>(), from = 0
  for at, item in items {
    if is_member(item) { continue }
    if from < at { found.push(Run { from, to: at }) }
    from = at + 1
  }

  if from < items.size { found.push(Run { from, to: items.size }) }
  found
}

// Makes one finding of verdicts that each start where the last ends.
pub fn merge<R: Key + Copy + Owned>(verdicts: [Verdict<R>]) -> Finding<R> {
  require not verdicts.is_empty()
  claim if is_chain(verdicts.map(verdict => verdict.span)) {
    result.span.start == verdicts[0].span.start
      and result.span.end == verdicts[verdicts.size - 1].span.end
      and every verdict in verdicts { shows(result, verdict.span, verdict.entries) }
  }

  claim if is_chain(verdicts.map(verdict => verdict.span)) {
    every minute in result.span.start..result.span.end {
      any verdict in verdicts { verdict.span.has(minute) }
    }
  }

  claim every minute: Int {
    has_cause(result.causes, minute) == has_reason(verdicts, minute)
  }

  proof chain_is_in_order(verdicts.map(verdict => verdict.span))

  Finding {
    span: verdicts[0].span.joined(verdicts[verdicts.size - 1].span),
    causes: causes_of(verdicts),
    entries: entries_of(verdicts),
  }
}

fn causes_of<R: Key + Copy + Owned>(verdicts: [Verdict<R>]) -> List<Cause<R>> {
  claim every minute: Int { has_cause(result, minute) == has_reason(verdicts, minute) }

  var causes = List<Cause<R>>(), latest = Map<R, Size>()
  for done, verdict in verdicts {
    for nth, reason in verdict.reasons {
      invariant every minute: Int {
        has_cause(causes, minute)
          == (has_reason(verdicts[..done], minute) or (nth > 0 and verdict.span.has(minute)))
      }

      if latest.get(reason) is some(at) and causes[at].span.end == verdict.span.start {
        causes[at].span = causes[at].span.joined(verdict.span)
      } else {
        latest[reason] = causes.size
        causes.push(Cause { span: verdict.span, reason })
      }
    }
  }

  causes
}

fn entries_of<R>(verdicts: [Verdict<R>]) -> List<Entry> {
  claim every verdict in verdicts {
    every entry in verdict.entries { result.has(entry) }
  }

  var entries = Set<Entry>()
  for verdict in verdicts { entries.extend(verdict.entries) }
  entries.keys()
}
