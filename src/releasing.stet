// Which bookings a call gives up when it needs less.
import ./calls { Call }

// Returns what's committed in these seats.
pub spec fn booked_kw(call: Call, positions: [Size]) -> Int {
  positions.sum(at => if at < call.seats.size { call.seats[at].committed_kw() } else { 0 })
}

// Says that this seat's booking, if it has one, is among the spare ones or is needed.
spec fn is_decided(call: Call, at: Int, spare: [Size], standing_kw: Int) -> Bool {
  call.seats[at].status() is not some(:committed)
    or spare.any(chosen => chosen == at)
    or standing_kw - call.seats[at].committed_kw() < call.terms.target_kw
}

// Returns the seats whose bookings the target can do without: reserves first and then regular
// sites, each from the bottom of the roster up.
pub fn spare_bookings(call: Call) -> List<Size> {
  claim result.is_empty() or call.committed_kw() - booked_kw(call, result) >= call.terms.target_kw

  // The target can't do without any booking that's kept.
  claim every at in 0..call.seats.size {
    is_decided(call, at, result, call.committed_kw() - booked_kw(call, result))
  }

  var spare = List<Size>(), standing_kw = call.committed_kw()
  for pass, is_reserve in [true, false] {
    invariant standing_kw == call.committed_kw() - booked_kw(call, spare)
    invariant spare.is_empty() or standing_kw >= call.terms.target_kw
    invariant every at, seat in call.seats {
      if pass > 1 or (pass == 1 and seat.site.reserve) { is_decided(call, at, spare, standing_kw) }
    }

    for at, seat in reverse call.seats {
      invariant standing_kw == call.committed_kw() - booked_kw(call, spare)
      invariant spare.is_empty() or standing_kw >= call.terms.target_kw
      invariant every other, passed in call.seats {
        if (other >= at and passed.site.reserve == is_reserve)
            or (pass == 1 and passed.site.reserve) {
          is_decided(call, other, spare, standing_kw)
        }
      }

      if seat.site.reserve != is_reserve or seat.status() is not some(:committed) { continue }
      if standing_kw - seat.committed_kw() >= call.terms.target_kw {
        standing_kw -= seat.committed_kw()
        spare.push(at)
      }
    }
  }

  spare
}
