// All that one site has been asked, in any call. This is where its rest is protected.
import json { Json }
import ./requests { Period, Reply, Request }
import ./roster { Minutes }

// A turn counts for calls that start up to 30 days after it does.
const turn_lifetime = 720h

pub type Record { pub readonly requests: List<Request> }
  // Any two reductions that the site may make are apart by the rest that it was owed when it was
  // asked for the second. So it's never booked twice for the same time either.
  // allow(slow-guard): A site gets one request in a call, and calls are rare.
  claim every second, later in @requests {
    every first in 0..second {
      if @requests[first].status.holds and later.status.holds {
        are_apart(span_of(@requests[first]), span_of(later), later.rest_minutes)
      }
    }
  }
  claim every method except [release] { @remembers(old self) }
  // This only covers new requests, since earlier versions saved records that break it.
  claim every method {
    every second in old @requests.size..@requests.size {
      every first in 0..second {
        not takes_rest_from(@requests[second].period, @requests[first])
      }
    }
  }

pub Record is Json { is_saved = true }

// Says that every request in `earlier` is still in its place here.
pub spec fn Record.remembers(self, earlier: Record) -> Bool {
  earlier.requests.size <= @requests.size
    and every at, request in earlier.requests { @requests[at].continues(request) }
}

// Says that at most the request in this position differs from those in `earlier`.
pub spec fn Record.only_differs_at(self, position: Int, earlier: Record) -> Bool {
  earlier.requests.size == @requests.size
    and every at, request in earlier.requests { at == position or @requests[at] == request }
}

// Says that the site may cut its use for this request, and that the period reaches into that
// reduction, or into the rest before or after it that the site had when it was asked. This mustn't
// use `reduction_end`, since it's a check on that.
spec fn takes_rest_from(period: Period, request: Request) -> Bool {
  rest = request.rest_minutes * 60_000_000
  request.status.holds
    and period.start.micros() < request.period.end.micros() + rest
    and period.start.micros() < (request.told_at else request.period.end).micros() + rest
    and period.end.micros() > request.period.start.micros() - rest
}

// When a site may cut its use. Unlike a Period it can be empty, if a release was told at the start.
data Span { start: Moment, end: Moment }

fn span_of(request: Request) -> Span {
  Span { start: request.period.start, end: request.reduction_end() }
}

fn whole(period: Period) -> Span { Span { start: period.start, end: period.end } }

// The rest is owed on both sides, since calls needn't be made in the order of their reductions.
// Two that start together overlap, even if one is empty.
fn are_apart(a: Span, b: Span, rest_minutes: Minutes) -> Bool {
  claim result
    == (a.start != b.start
      and (b.start.micros() - a.end.micros() >= rest_minutes * 60_000_000
        or a.start.micros() - b.end.micros() >= rest_minutes * 60_000_000))

  gap = max(b.start - a.end, a.start - b.end)
  a.start != b.start and gap >= 0s and gap / 1m >= rest_minutes
}

pub fn Record.new() -> Record { Record { requests: [] } }

// Says whether the site could make a reduction in this period, and still get all of its rest.
// That's `rest_minutes`, or more around a reduction that it was asked for when it had more.
pub fn Record.is_free(self, period: Period, rest_minutes: Minutes) -> Bool {
  claim result == every other in @requests {
    not takes_rest_from(period, other)
      and if other.status.holds { are_apart(span_of(other), whole(period), rest_minutes) }
  }

  // Whatever the rest, a free site has no booking that shares a moment with this period.
  claim if result {
    every other in @requests {
      if other.status is :committed {
        other.period.end <= period.start or period.end <= other.period.start
      }
    }
  }

  @requests.all(other => {
    not other.status.holds
      or are_apart(span_of(other), whole(period), max(other.rest_minutes, rest_minutes))
  })
}

// Returns how many turns count against the site in this call, whose reduction has this start. A
// turn is a request in another call that the site is owed rest for.
pub fn Record.turns(self, call: Str, start: Moment) -> Size {
  claim result == @requests.count(other => {
    other.call != call
      and other.status is not :refused | :withdrawn | :declined | :unsent | :released
      and other.period.start.micros() >= start.micros() - 30 * 86_400_000_000
  })

  @requests.count(other => {
    other.call != call and other.status.holds and start - other.period.start <= turn_lifetime
  })
}

// Adds a request, and returns its position.
pub fn Record.add(edit self, take request: Request) -> Size {
  proved require @is_free(request.period, request.rest_minutes)
  claim @requests == old @requests + [request] and result == old @requests.size

  @requests.push(request)
  @requests.size - 1
}

pub fn Record.hear(edit self, at: Size, reply: Reply, now: Moment, is_call_open: Bool) {
  require at < @requests.size
  claim @only_differs_at(at, old self)
  claim @requests[at].status == (old @requests)[at].status_after(reply, now, is_call_open)

  // A release only cuts a reduction short from the moment that its confirmation is heard.
  claim if (old @requests)[at].status is :releasing and @requests[at].status.is_settled {
    @requests[at].told_at == if now >= @requests[at].period.start { some(now) } else { none }
  } else {
    @requests[at].told_at == (old @requests)[at].told_at
  }

  edit request = @requests[at]
  if request.status.is_settled { return }

  status = request.status_after(reply, now, is_call_open)
  told_at = if status is :released_after_start { some(now) } else { none }
  request = Request { ..request, status, told_at }
}

// Returns what to save after a withdrawal has left this request open. Only the date is new, since
// an answer isn't saved until its request is settled.
pub fn Record.with_try(self, at: Size, date: Moment) -> Record {
  require at < @requests.size and not @requests[at].status.is_settled
  claim result.only_differs_at(at, self)
  claim result.requests[at] == Request {
    ..@requests[at],
    status: if @requests[at].status is :releasing { :releasing } else { :asked },
    tried_at: date,
  }

  var requests = @requests
  if requests[at].status is :declining { requests[at].status = :asked }
  requests[at].tried_at = date
  Record { requests }
}

pub fn Record.mark_unsent(edit self, at: Size) {
  require at < @requests.size and @requests[at].status is :asked
  claim @only_differs_at(at, old self) and @requests[at].status is :unsent

  @requests[at].status = :unsent
}

pub fn Record.release(edit self, at: Size) {
  require at < @requests.size and @requests[at].status is :committed
  claim @only_differs_at(at, old self)
  claim @requests[at] == Request { ..(old @requests)[at], status: :releasing }

  @requests[at].status = :releasing
}
