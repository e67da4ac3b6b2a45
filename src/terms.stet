// What the operator asks of a run.
import ./requests { Period }
import ./seats { Now }

const longest_default_patience = 2m

// The kilowatts that a call needs. Only a release can need none.
pub type Need = Int where it >= 0, "can't be negative"

pub data Terms {
  name: Text,
  target_kw: Need,
  period: Period,
  // How long to keep trying to tell sites that they aren't booked, once the call has closed.
  grace: Duration,
  // A release asks nobody, so it has none.
  search: Search?,
}

// How a call looks for sites to book.
pub data Search {
  deadline: Moment,
  // How long a site may stay silent before another is asked in its place, if the operator said.
  patience: Duration?,
  // Whether the sites that have had the fewest turns are asked first.
  rotates: Bool,
}

pub fn Terms.rotates(self) -> Bool {
  // The claims on the order of asking are worded through this, so a slip mustn't go unnoticed.
  claim result == (@search is some(Search { rotates: true, .. }))

  @search is some(search) and search.rotates
}

// Returns when a site that's asked now has been silent for too long. The default wait shrinks as
// the deadline nears, so that each round of silent sites leaves time for another.
pub fn Search.patience_ends(self, now: Now) -> MonotonicTime {
  now.tick + (@patience else min(longest_default_patience, (@deadline - now.date) / 4))
}
