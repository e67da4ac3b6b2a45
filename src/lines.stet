// Which contact gets the next free place while a call is open.
import ./asking
import ./seats { Line, Now, Seat }
import ./telling
import ./terms { Terms }

// Returns the site in this line whose contact has been due the longest.
fn longest_due(seats: [Seat], line: Line, now: Now) -> Size? {
  claim if result is some(at) {
    at < seats.size and seats[at].line() == line and seats[at].is_due(now)
  } else if now.tick < MonotonicTime.distant_future() {
    every seat in seats { not (seat.line() == line and seat.is_due(now)) }
  }

  at = try seats.find_min_by(seat => {
    (seat.due_in(line) else MonotonicTime.distant_future(), telling.rank_by_earlier_try(seat))
  })

  if seats[at].due_in(line) is some(due) and due <= now.tick { at } else { none }
}

fn first_in(line: Line, seats: [Seat], terms: Terms, now: Now) -> Size? {
  match line {
    :polls => longest_due(seats, :polls, now)
    :others => asking.next_to_ask(seats, terms) else longest_due(seats, :others, now)
  }
}

// The two lines alternate. Polls that always went first would never end, and so keep sites from
// being asked. If they went last, hanging contacts would hide an acceptance.
pub fn next_to_contact(seats: [Seat], terms: Terms, last_line: Line, now: Now) -> Size? {
  claim if result is some(at) {
    at < seats.size and (asking.next_to_ask(seats, terms) == at or seats[at].is_due(now))
  }

  claim if result is some(at)
      and seats[at].line() == last_line
      and now.tick < MonotonicTime.distant_future() {
    every seat in seats {
      if seat.is_due(now) { seat.line() == last_line }
    }
  }

  match last_line {
    :polls => first_in(:others, seats, terms, now) else first_in(:polls, seats, terms, now)
    :others => first_in(:polls, seats, terms, now) else first_in(:others, seats, terms, now)
  }
}

// Says that the site was asked in this run, and that its last contact worked. This mustn't use
// `Seat.line`, since it's a check on that.
pub spec fn is_reached(seat: Seat) -> Bool { seat.was_asked_in_this_run() and not seat.is_failing }
