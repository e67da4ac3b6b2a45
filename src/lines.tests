import ./roster { SiteId }
import ./samples { after, afternoon_call, afternoon_history, answered, hear_from, regular }

// Some time passes, a place comes free, and the contact that gets it works or fails.
data Opening { pause: Pause, works: Bool }
type Pause = Int where 0 <= it <= 12  // This is in quarters of a second.
type Openings = List<Opening> where it.size <= 60

test "polls of sites that can be reached alternate with all other contacts" (openings: Openings) {
  // Site "a" has an earlier run's request to withdraw, and all the others are needed.
  ids: List<SiteId> = ["a", "b", "c", "d", "e", "f"]
  history = afternoon_history([("a", :asked)])
  var call = afternoon_call(1000, ids.map(id => regular(id, 100)), history)
  var unasked = copy ids[1..], reached = Set<SiteId>(), was_poll = false, elapsed = 0s
  for opening in openings {
    elapsed += 250ms * opening.pause
    due = call.seats
      .filter(seat => seat.is_due(after(elapsed)))
      .sorted_by(seat => seat.due() else panic("it's due"))
      .map(seat => seat.site.id)
    polls = due.filter(id => id != "a" and reached.has(id))
    others = unasked + due.filter(id => not polls.has(id))

    :contact(errand) = call.next_step(after(elapsed)) else {
      expect polls.is_empty() and others.is_empty()
      continue
    }

    was_poll = others.is_empty() or (not was_poll and not polls.is_empty())
    expect errand.site == if was_poll { polls[0] } else { others[0] }

    hear_from(
      edit call,
      errand.site,
      if opening.works { answered(:pending) } else { none },
      elapsed,
    )
    unasked.retain(id => id != errand.site)
    if opening.works { _ = reached.add(errand.site) } else { _ = reached.swap_remove(errand.site) }
  }
}
