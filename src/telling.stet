// The order in which sites are told that they don't count. The grace period may not last for all of
// them, so each is tried before any is retried, and a run takes up where the last one left off.
import ./seats { Now, Seat }

// A withdrawal's rank once the call has closed. The fields are compared in this order, and the
// lowest rank goes first.
data Rank {
  // Those that this run hasn't tried go first, by when an earlier run did.
  is_retry: Bool,
  by_earlier_try: (Bool, Moment),
  // Then sites that can be reached go first. The others go by how long they've been due.
  is_failing: Bool,
  failing_due: MonotonicTime,
  // Of those that can be reached, any that have accepted go first, since they'd otherwise cut.
  can_wait: Bool,
}

Rank is Ordered

const lowest_rank = Rank {
  is_retry: false,
  by_earlier_try: (false, Moment.epoch()),
  is_failing: false,
  failing_due: MonotonicTime.distant_past(),
  can_wait: false,
}

fn rank_of(seat: Seat) -> Rank {
  Rank {
    is_retry: seat.last_try is some(:in_this_run(_)),
    by_earlier_try: rank_by_earlier_try(seat),
    is_failing: seat.is_failing,
    failing_due: if seat.is_failing { seat.next_contact } else { MonotonicTime.distant_past() },
    can_wait: seat.is_failing or not seat.has_accepted(),
  }
}

// Ranks a withdrawal that no earlier run has tried lowest, and then the one tried longest ago.
// While a call is open, only this decides among its withdrawals that are due from the start.
pub fn rank_by_earlier_try(seat: Seat) -> (Bool, Moment) {
  match seat.last_try {
    some(:in_earlier_run(date)) => (true, date)
    none | some(:in_this_run(_)) => (false, Moment.epoch())
  }
}

// Says that this seat's request has no saved try, or that the other's has one that's no earlier.
// This mustn't use `Seat.last_try`, since it's a check on that.
spec fn was_tried_no_later(seat: Seat, other: Seat) -> Bool {
  if seat.request()?.tried_at is some(date) {
    other.request()?.tried_at is some(other_date) and date <= other_date
  }
}

// Returns the seat to tell next, once the call has closed. Ties go by the roster's order.
pub fn next_to_tell(seats: [Seat], now: Now) -> Size? {
  claim if result is some(at) { at < seats.size and seats[at].is_due(now) }
  claim every seat in seats {
    if seat.is_due(now) { result is some(at) and rank_of(seats[at]) <= rank_of(seat) }
  }

  // A withdrawal that this run hasn't tried is only passed over for another such, which no earlier
  // run tried more recently.
  claim every seat in seats {
    if seat.is_due(now) and seat.last_try is not some(:in_this_run(_)) {
      result is some(at)
        and seats[at].last_try is not some(:in_this_run(_))
        and was_tried_no_later(seats[at], seat)
    }
  }

  var first = try seats.find_where(seat => seat.is_due(now)), best = rank_of(seats[first])

  // This saves a release from looking through the whole roster for each site.
  if best == lowest_rank { return first }

  for at in first + 1..seats.size {
    invariant first < seats.size and seats[first].is_due(now) and best == rank_of(seats[first])
    invariant every passed in 0..at {
      if seats[passed].is_due(now) { best <= rank_of(seats[passed]) }
    }

    if seats[at].is_due(now) and rank_of(seats[at]) < best {
      first = at
      best = rank_of(seats[at])
    }
  }

  first
}
