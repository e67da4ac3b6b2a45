// All that one site has been asked, in any call. This is where its rest is protected.
import json { Json }
import ./requests { Period, Reply, Request }
import ./roster { Minutes }

pub type Record { pub readonly requests: List<Request> }
  // Any two reductions that the site may make are apart by the rest that it was owed when it was
  // asked for the second. So it's never booked twice for the same time either.
  // allow(slow-guard): A site gets one request in a call, and calls are rare.
  claim every second, later in @requests {
    every first in 0..second {
      if @requests[first].status.holds and later.status.holds {
        are_apart(@requests[first].period, later.period, later.rest_minutes)
      }
    }
  }
  claim every method { @remembers(old self) }
  // This only covers new requests, since earlier versions saved records that break it.
  claim every method {
    every second in old @requests.size..@requests.size {
      every first in 0..second {
        not takes_rest_from(@requests[second].period, @requests[first])
      }
    }
  }

pub Record is Json { is_saved = true }

// Says that every request in `earlier` is still in its place here.
pub spec fn Record.remembers(self, earlier: Record) -> Bool {
  earlier.requests.size <= @requests.size
    and every at, request in earlier.requests { @requests[at].continues(request) }
}

// Says that at most the request in this position differs from those in `earlier`.
pub spec fn Record.only_differs_at(self, position: Int, earlier: Record) -> Bool {
  earlier.requests.size == @requests.size
    and every at, request in earlier.requests { at == position or @requests[at] == request }
}

// Says that the site may cut its use for this request, and that the period reaches into that
// reduction, or into the rest before or after it that the site had when it was asked.
spec fn takes_rest_from(period: Period, request: Request) -> Bool {
  rest = request.rest_minutes * 60_000_000
  request.status.holds
    and period.start.micros() < request.period.end.micros() + rest
    and period.end.micros() > request.period.start.micros() - rest
}

// The rest is owed on both sides, since calls needn't be made in the order of their reductions.
fn are_apart(a: Period, b: Period, rest_minutes: Minutes) -> Bool {
  claim result
    == (b.start.micros() - a.end.micros() >= rest_minutes * 60_000_000
      or a.start.micros() - b.end.micros() >= rest_minutes * 60_000_000)

  gap = max(b.start - a.end, a.start - b.end)
  gap >= 0s and gap / 1m >= rest_minutes
}

pub fn Record.new() -> Record { Record { requests: [] } }

// Says whether the site could make a reduction in this period, and still get all of its rest.
// That's `rest_minutes`, or more around a reduction that it was asked for when it had more.
pub fn Record.is_free(self, period: Period, rest_minutes: Minutes) -> Bool {
  claim result == every other in @requests {
    not takes_rest_from(period, other)
      and if other.status.holds { are_apart(other.period, period, rest_minutes) }
  }

  // Whatever the rest, a free site has no booking that shares a moment with this period.
  claim if result {
    every other in @requests {
      if other.status is :committed {
        other.period.end <= period.start or period.end <= other.period.start
      }
    }
  }

  @requests.all(other => {
    not other.status.holds or are_apart(other.period, period, max(other.rest_minutes, rest_minutes))
  })
}

// Adds a request, and returns its position.
pub fn Record.add(edit self, take request: Request) -> Size {
  proved require @is_free(request.period, request.rest_minutes)
  claim @requests == old @requests + [request] and result == old @requests.size

  @requests.push(request)
  @requests.size - 1
}

pub fn Record.hear(edit self, at: Size, reply: Reply, now: Moment, is_call_open: Bool) {
  require at < @requests.size
  claim @only_differs_at(at, old self)
  claim @requests[at].status == (old @requests)[at].status_after(reply, now, is_call_open)

  @requests[at].status = @requests[at].status_after(reply, now, is_call_open)
}

pub fn Record.mark_unsent(edit self, at: Size) {
  require at < @requests.size and @requests[at].status is :asked
  claim @only_differs_at(at, old self) and @requests[at].status is :unsent

  @requests[at].status = :unsent
}
