part of rest

// The first work ends the rest that the first shift begins with, if there is one.
proof fn finds_first_work(rests: [Rest], duty: Duty, first_work: Int) {
  require are_rests_of(rests, duty)
  require first_work
    == if rests.size > 0 and rests[0].span.start == duty.span.start {
      rests[0].span.end
    } else {
      duty.span.start
    }

  claim duty.spends(first_work, [:driving, :on_duty, :gap]) or first_work == duty.span.end
  claim every minute: Int {
    first_work <= minute or not duty.spends(minute, [:driving, :on_duty, :gap])
  }

  claim every rest in rests { first_work <= rest.span.end }

  spans = rests.map(rest => rest.span)
  prove every minute: Int {
    if duty.span.has(minute) {
      duty.spends(minute, [:driving, :on_duty, :gap]) != span.cover(spans, minute)
    } else {
      not duty.spends(minute, [:driving, :on_duty, :gap]) and not span.cover(spans, minute)
    }
  } by {
    has_one_activity(duty, minute)
  }

  if rests.size > 0 {
    prove span.cover(spans, rests[0].span.start) and span.cover(spans, rests[0].span.end - 1)
  }
}

// `open` has, in order, some of the first `ended` rests that began after the count's start. For
// each of the others that did, it has a later one that's as good.
spec fn are_open(open: [Size], rests: [Rest], ended: Int, start: Int) -> Bool {
  ended <= rests.size
    and every at in open { at < ended and start < rests[at].span.start }
    and every later in 0..open.size {
      every first in 0..later { open[first] < open[later] }
    }
    and every other in 0..ended {
      if start < rests[other].span.start {
        any at in open { other <= at and rests[at].is_as_good_as(rests[other]) }
      }
    }
}

proof fn finds_partner(open: [Size], rests: [Rest], second: Int, start: Int) {
  require 0 <= second < rests.size and are_open(open, rests, second, start)
  claim match partner(rests, second, start) {
    some(first) => open.has(first)
      and every at in open { at <= first or not may_pair(rests[at], rests[second], start) }
    none => every at in open { not may_pair(rests[at], rests[second], start) }
  }
}

proof fn stay_open(before: [Size], after: [Size], rests: [Rest], at: Size, was: Int, start: Int) {
  require at < rests.size and are_open(before, rests, at, was) and was <= start
  require are_in_order(rests.map(rest => rest.span))
  require after
    == before.filter(
      first => start < rests[first].span.start and not rests[at].is_as_good_as(rests[first])
    ) + if start < rests[at].span.start { [at] } else { [] }
  claim are_open(after, rests, at + 1, start)
}

// By the time of any work, or of the last shift's end, the count has started.
pub proof fn has_started(count: Count, duty: Duty, minute: Int) {
  require count.is_for(duty) and (duty.spends(minute, [:driving]) or minute == duty.span.end)
  claim count.start_at(minute) <= minute

  has_one_activity(duty, minute)
  starts_by(count, count.ended_at(minute), minute)
}

proof fn starts_by(count: Count, ended: Int, minute: Int) {
  require 0 <= ended <= count.rests.size and count.starts[0] <= minute
  require every at in 0..ended { count.rests[at].span.end <= minute }
  decreases ended
  claim count.starts[ended] <= minute

  if ended > 0 { starts_by(count, ended - 1, minute) }
}

pub proof fn stays_during_work(count: Count, duty: Duty, minute: Int) {
  require count.is_for(duty) and duty.spends(minute, [:driving])
  claim count.start_at(minute + 1) == count.start_at(minute)

  has_one_activity(duty, minute)
  prove not span.cover(count.rests.map(rest => rest.span), minute)
}

pub proof fn is_one_rest(count: Count, duty: Duty, from: Int, to: Int) {
  require count.is_for(duty) and from <= to
  require every minute in from..to + 1 { duty.spends(minute, [:off_duty, :berth_rest]) }
  claim count.has_paired_rest_at(to) == count.has_paired_rest_at(from)

  spans = count.rests.map(rest => rest.span)
  has_one_activity(duty, from)
  prove span.cover(spans, from)
  if spans.find_where(own => own.has(from)) is some(at) {
    has_one_activity(duty, spans[at].end)
    prove not span.cover(spans, spans[at].end)
  }
}

// Driving is out of the count only if 10 hours of rest have followed it.
pub proof fn drops_driving_only_after_rest(count: Count, duty: Duty, from: Int, minute: Int) {
  require count.is_for(duty) and duty.spends(minute, [:driving]) and from <= minute
  decreases minute - from
  claim duty.minutes(from, minute, [:driving])
      <= duty.minutes(count.start_at(minute), minute, [:driving])
    or duty.minutes(from, minute, [:off_duty, :berth_rest]) >= 600

  start = count.start_at(minute)
  has_started(count, duty, minute)
  if start <= from { return }
  if duty.spends(from, [:driving]) {
    has_rested(count, duty, count.ended_at(minute), from, minute)
  } else {
    drops_driving_only_after_rest(count, duty, from + 1, minute)
  }
}

proof fn has_rested(count: Count, duty: Duty, ended: Int, driven: Int, minute: Int) {
  require count.is_for(duty) and 0 <= ended <= count.rests.size
  require duty.spends(driven, [:driving]) and driven < count.starts[ended]
  require every at in 0..ended { count.rests[at].span.end <= minute }
  decreases ended
  claim duty.minutes(driven, minute, [:off_duty, :berth_rest]) >= 600

  has_one_activity(duty, driven)
  prove not span.cover(count.rests.map(rest => rest.span), driven)
  prove every rest in count.rests { not rest.span.has(driven) }
  second = count.rests[ended - 1]
  if second.counted >= 600 {
    is_within(duty, second, driven, minute)
  } else if partner(count.rests, ended - 1, count.starts[ended - 1]) is some(at) {
    first = count.rests[at]
    is_within(duty, first, driven, first.span.end)
    is_within(duty, second, first.span.end, minute)
    adds_up(duty, driven, first.span.end, minute, [:off_duty, :berth_rest])
  } else {
    has_rested(count, duty, ended - 1, driven, minute)
  }
}

proof fn is_within(duty: Duty, rest: Rest, from: Int, to: Int) {
  require rest.is_counted_right(duty) and from <= rest.span.start and rest.span.end <= to
  claim rest.counted <= duty.minutes(from, to, [:off_duty, :berth_rest])

  adds_up(duty, rest.span.start, rest.span.end, to, [:off_duty, :berth_rest])
}
