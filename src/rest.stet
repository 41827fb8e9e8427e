// Finds a driver's rests, which of them pair up, and when the count of their hours starts.
part proofs/rest

import ./activity { counted_in_a_rest, in_a_rest }
import ./duty { Duty, adds_up, has_one_activity }
import ./span { Minute, Span, are_in_order }
import ./tally

// A rest that counts this many minutes starts the count again, and so does a pair that does.
const full_minutes = 10 * 60

// Each rest of a pair has to count the first of these, and one has to have the second in the berth.
const least_split_minutes = 2 * 60
const least_berth_minutes = 7 * 60

// A whole run of minutes with no work. It counts `counted` of them, which include `berth_rest`.
pub data Rest { span: Span, counted: Int, berth_rest: Int }

// These are all of the driver's rests, and each counts just its off-duty time and berth rest.
pub spec fn are_rests_of(rests: [Rest], duty: Duty) -> Bool {
  duty.has_runs(rests.map(rest => rest.span), [:off_duty, :berth_rest, :invalid_berth])
    and every rest in rests { rest.is_counted_right(duty) }
}

spec fn Rest.is_counted_right(self, duty: Duty) -> Bool {
  @counted == duty.minutes(@span.start, @span.end, [:off_duty, :berth_rest])
    and @berth_rest == duty.minutes(@span.start, @span.end, [:berth_rest])
}

pub fn find_all(duty: Duty) -> List<Rest> {
  claim are_rests_of(result, duty)

  counted = tally.of(duty.runs(counted_in_a_rest))
  in_berth = tally.of(duty.runs([:berth_rest]))
  spans = duty.runs(in_a_rest)
  spans.map(span => Rest {
    span,
    counted: counted.between(span.start, span.end),
    berth_rest: in_berth.between(span.start, span.end),
  })
}

fn Rest.can_pair_with(self, other: Rest) -> Bool {
  min(@counted, other.counted) >= least_split_minutes
    and @counted + other.counted >= full_minutes
    and max(@berth_rest, other.berth_rest) >= least_berth_minutes
}

// Whatever can pair with `other` can pair with this rest too.
fn Rest.is_as_good_as(self, other: Rest) -> Bool {
  @counted >= other.counted
    and (@berth_rest >= least_berth_minutes or other.berth_rest < least_berth_minutes)
}

// `starts[n]` is when the count starts once `n` of the rests have ended.
pub type Count { pub readonly rests: List<Rest>, starts: List<Minute>, is_paired: List<Bool> }
  claim are_in_order(@rests.map(rest => rest.span))
  claim @starts.size == @rests.size + 1 and @is_paired.size == @rests.size
  claim every at in 0..@rests.size { @starts[at + 1] == start_after(@rests, at, @starts[at]) }
  claim every at in 0..@rests.size {
    @is_paired[at] == is_in_pair(@rests, @starts, at, @rests.size)
  }

// The earlier rest began after the count's start, and the two meet the minimums.
spec fn may_pair(first: Rest, second: Rest, start: Int) -> Bool {
  first.span.start > start
    and first.counted >= 2 * 60
    and second.counted >= 2 * 60
    and first.counted + second.counted >= 10 * 60
    and (first.berth_rest >= 7 * 60 or second.berth_rest >= 7 * 60)
}

// A rest pairs with the latest that it may.
spec fn partner(rests: [Rest], second: Int, start: Int) -> Int? {
  rests[..second].find_last_where(first => may_pair(first, rests[second], start))
}

// What becomes of the count's start when the rest at this position ends.
spec fn start_after(rests: [Rest], at: Int, start: Int) -> Int {
  if rests[at].counted >= 10 * 60 { return rests[at].span.end }
  first = partner(rests, at, start) else return start
  rests[first].span.end
}

// The rest begins or ends a pair that's completed by one of the first `ended` rests.
spec fn is_in_pair(rests: [Rest], starts: [Minute], at: Int, ended: Int) -> Bool {
  any second in 0..ended {
    partner(rests, second, starts[second]) is some(first) and (at == first or at == second)
  }
}

// It has the driver's rests, and starts at their first work.
pub spec fn Count.is_for(self, duty: Duty) -> Bool {
  first = @starts[0]
  are_rests_of(@rests, duty)
    and (duty.spends(first, [:driving, :on_duty, :gap]) or first == duty.span.end)
    and every minute: Int {
      first <= minute or not duty.spends(minute, [:driving, :on_duty, :gap])
    }
}

// How many of the rests have ended when the minute begins.
spec fn Count.ended_at(self, minute: Int) -> Int {
  @rests.find_where(rest => minute < rest.span.end) else @rests.size
}

pub spec fn Count.start_at(self, minute: Int) -> Int { @starts[@ended_at(minute)] }

pub spec fn Count.has_paired_rest_at(self, minute: Int) -> Bool {
  any at in 0..@rests.size {
    @is_paired[at] and @rests[at].span.start <= minute < @rests[at].span.end
  }
}

pub fn Count.new(duty: Duty) -> Count {
  claim result.is_for(duty)

  // If there's no work, the count starts as the last shift ends.
  rests = find_all(duty)
  first_work = if rests.first() is some(first) and first.span.start == duty.span.start {
    first.span.end
  } else {
    duty.span.start
  }

  proof finds_first_work(rests, duty, first_work)
  pair_rests(rests, first_work)
}

fn pair_rests(take rests: List<Rest>, first_work: Minute) -> Count {
  proved require are_in_order(rests.map(rest => rest.span))
  proved require every rest in rests { first_work <= rest.span.end }
  claim result.rests == rests and result.starts[0] == first_work

  var starts: List<Minute> = [first_work], is_paired = List.filled(rests.size, false)

  // The rests that a later one could still pair with. Each is better in some way than all those
  // after it, so there are a few hundred at most, however long the log is.
  var open = List<Size>()
  for at, rest in rests {
    invariant starts.size == at + 1 and starts[0] == first_work and is_paired.size == rests.size
    invariant every later in rests[at..] { starts[at] <= later.span.end }
    invariant every i in 0..at { starts[i + 1] == start_after(rests, i, starts[i]) }
    invariant every i in 0..rests.size { is_paired[i] == is_in_pair(rests, starts, i, at) }
    invariant are_open(open, rests, at, starts[at])

    proof finds_partner(open, rests, at, starts[at])
    spec before = open
    found = open.last_where(first => rests[first].can_pair_with(rest))
    prove found == partner(rests, at, starts[at])
    var start = starts[at]
    if found is some(first) {
      is_paired[first] = true
      is_paired[at] = true
      start = rests[first].span.end
    }

    if rest.counted >= full_minutes { start = rest.span.end }
    prove start == start_after(rests, at, starts[at])
    starts.push(start)

    open.retain(first => start < rests[first].span.start and not rest.is_as_good_as(rests[first]))
    if start < rest.span.start { open.push(at) }
    proof stay_open(before, open, rests, at, starts[at], start)
  }

  Count { rests, starts, is_paired }
}

// Returns the count's start, as it stands when `minute` begins.
pub fn Count.start(self, minute: Minute) -> Minute {
  claim result == @start_at(minute)

  @starts[@ended_by(minute)]
}

// The pair may be completed at any time, even after `minute`.
pub fn Count.is_in_paired_rest(self, minute: Minute) -> Bool {
  claim result == @has_paired_rest_at(minute)

  at = @ended_by(minute)
  at < @rests.size and @rests[at].span.has(minute) and @is_paired[at]
}

fn Count.ended_by(self, minute: Minute) -> Size {
  claim result == @ended_at(minute)

  @rests.partition_point(rest => rest.span.end <= minute)
}
