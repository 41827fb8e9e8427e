part of rest

// The first work ends the rest that the first shift begins with, if there is one.
proof fn finds_first_work(rests: [Rest], duty: Duty, first_work: Int) {
  require are_rests_of(rests, duty)
  require first_work
    == if rests.size > 0 and rests[0].span.start == duty.span.start {
      rests[0].span.end
    } else {
      duty.span.start
    }

  claim duty.spends(first_work, [:driving, :on_duty, :gap]) or first_work == duty.span.end
  claim every minute: Int {
    first_work <= minute or not duty.spends(minute, [:driving, :on_duty, :gap])
  }

  claim every rest in rests { first_work <= rest.span.end }

  spans = rests.map(rest => rest.span)
  prove every minute: Int {
    if duty.span.has(minute) {
      duty.spends(minute, [:driving, :on_duty, :gap]) != span.cover(spans, minute)
    } else {
      not duty.spends(minute, [:driving, :on_duty, :gap]) and not span.cover(spans, minute)
    }
  } by {
    has_one_activity(duty, minute)
  }

  if rests.size > 0 {
    prove span.cover(spans, rests[0].span.start) and span.cover(spans, rests[0].span.end - 1)
  }

  prove not span.cover(spans, first_work)
}

// `open` has, in order, some of the first `ended` rests that began after the count's start. For
// each of the others that did, it has a later one that's as good.
spec fn are_open(open: [Size], rests: [Rest], ended: Int, start: Int) -> Bool {
  ended <= rests.size
    and every at in open { at < ended and start < rests[at].span.start }
    and every later in 0..open.size {
      every first in 0..later { open[first] < open[later] }
    }
    and every other in 0..ended {
      if start < rests[other].span.start {
        any at in open { other <= at and rests[at].is_as_good_as(rests[other]) }
      }
    }
}

proof fn finds_partner(open: [Size], rests: [Rest], second: Int, start: Int) {
  require 0 <= second < rests.size and are_open(open, rests, second, start)
  claim match partner(rests, second, start) {
    some(first) => open.has(first)
      and every at in open { at <= first or not may_pair(rests[at], rests[second], start) }
    none => every at in open { not may_pair(rests[at], rests[second], start) }
  }
}

proof fn stay_open(before: [Size], after: [Size], rests: [Rest], at: Size, was: Int, start: Int) {
  require at < rests.size and are_open(before, rests, at, was) and was <= start
  require are_in_order(rests.map(rest => rest.span))
  require after
    == before.filter(
      first => start < rests[first].span.start and not rests[at].is_as_good_as(rests[first])
    ) + if start < rests[at].span.start { [at] } else { [] }
  claim are_open(after, rests, at + 1, start)
}

proof fn one_more_ends(rests: [Rest], before: [Minute], after: [Minute], at: Int, second: Int) {
  require 0 <= second < rests.size and second < before.size and second < after.size
  require every i in 0..second + 1 { before[i] == after[i] }
  claim is_in_pair(rests, after, at, second + 1)
    == (is_in_pair(rests, before, at, second)
      or (partner(rests, second, before[second]) is some(first) and (at == first or at == second)))
}
