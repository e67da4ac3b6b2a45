// Which site an open call asks next, and the terms in which `Call.next_step` claims that it does.
import ./requests { Period, Request }
import ./seats { Seat }
import ./terms { Terms }

// Returns what the sites have committed, or may be expected to.
pub fn expected_kw(seats: [Seat]) -> i128 {
  claim result == seats.sum(seat => seat.expected_kw())

  seats.sum(seat => i128(seat.expected_kw()))
}

// Returns the first site of this kind that can be asked. Ties go by the roster's order.
fn first_to_ask(seats: [Seat], is_reserve: Bool, rotates: Bool) -> Size? {
  if not rotates {
    return seats.find_where(seat => seat.can_be_asked_as(is_reserve))
  }

  at = try seats.find_min_by(seat => (not seat.can_be_asked_as(is_reserve), seat.turns))
  if seats[at].can_be_asked_as(is_reserve) { at } else { none }
}

// Returns the site to ask now, if one is needed. Regular sites go first, however many turns they've
// had.
pub fn next_to_ask(seats: [Seat], terms: Terms) -> Size? {
  if expected_kw(seats) >= terms.target_kw { return none }

  at = try (first_to_ask(seats, is_reserve: false, terms.rotates())
    else first_to_ask(seats, is_reserve: true, terms.rotates()))

  // If its last request is still being saved, it waits, so that two saves of one file never cross.
  if seats[at].is_busy { none } else { at }
}

// Returns what a regular site has given, is still thinking over, or has yet to be asked for. This
// mustn't use `expected_kw` or `can_be_asked`, since it's a check on them.
pub spec fn regular_offer_kw(seat: Seat, period: Period) -> Int {
  if seat.site.reserve { return 0 }
  match seat.request() {
    none if seat.record.is_free(period, seat.site.rest_minutes) => seat.site.capacity_kw
    some(Request { status: :committed, kw, .. }) => kw
    some(Request { status: :asked, kw, .. }) if not seat.is_silent => kw
    else => 0
  }
}

// Says that every other site of this one's kind that can be asked has had more turns, or has had as
// many and is lower on the roster.
pub spec fn is_next_in_rotation(seats: [Seat], chosen: Size) -> Bool {
  chosen < seats.size and every at, seat in seats {
    if seat.site.reserve == seats[chosen].site.reserve and seat.can_be_asked() {
      seats[chosen].turns < seat.turns or (seats[chosen].turns == seat.turns and chosen <= at)
    }
  }
}

// Says that the sites are all of one kind, came to the call within one turn of each other, and can
// be asked unless they have been.
pub spec fn began_level(seats: [Seat]) -> Bool {
  every seat in seats {
    (seat.position is none) == seat.can_be_asked() and every other in seats {
      seat.site.reserve == other.site.reserve and seat.turns <= other.turns + 1
    }
  }
}

// Says that the sites will be within one turn of each other if all that have been asked accept.
pub spec fn are_level(seats: [Seat]) -> Bool {
  every seat in seats {
    every other in seats { turns_if_booked(seat) <= turns_if_booked(other) + 1 }
  }
}

spec fn turns_if_booked(seat: Seat) -> Int {
  seat.turns + if seat.position is none { 0 } else { 1 }
}
