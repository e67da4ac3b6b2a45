// One site's part in a call: its request, when to contact it next, and whether to count on it.
import backoff
import ./records { Record }
import ./requests { Period, Reply, Request, Status }
import ./roster { Site }

const poll_interval = 1s
const longest_retry_delay = 8s

// Deadlines go by the date. Waits go by the steady clock, which nobody can set.
pub data Now { date: Moment, tick: MonotonicTime }

// While a call is open, contacts wait for a place in two lines. `polls` is for the polls of sites
// whose last contact worked, and `others` is for new requests, retries and withdrawals.
pub type Line = polls | others

// When a withdrawal of a request last began. An earlier run's date is the request's `tried_at`, and
// this run's is saved there if the withdrawal leaves the request open.
pub type Try = in_earlier_run(Moment) | in_this_run(Moment)

pub type Seat {
  pub readonly site: Site,
  pub readonly record: Record,
  // When the call's reduction takes place, and whether the record leaves room for it.
  pub readonly period: Period,
  is_free: Bool,
  // The site's turns in other calls. They're counted once, since this call can't change them.
  pub readonly turns: Size,
  // Where this call's request is in the record, once there is one.
  pub readonly position: Size? = none,
  // The request was made by an earlier run of this call.
  pub readonly is_inherited: Bool = false,
  // A silent site may still accept, but others are asked in its place.
  pub readonly is_silent: Bool = false,
  // The last contact got no reply, so the next is likely to hold its place for long.
  pub readonly is_failing: Bool = false,
  // How many contacts in a row have failed. The count starts again when the call closes.
  pub readonly failures: Int = 0,
  pub readonly patience_ends: MonotonicTime,
  pub readonly next_contact: MonotonicTime = MonotonicTime.distant_past(),
  // This is none if no run has tried to withdraw the request.
  pub readonly last_try: Try?,
  // A worker has the site, from the start of a contact until its outcome has been saved.
  pub readonly is_busy: Bool = false,
}
  claim if @position is some(position) { position < @record.requests.size }
  claim @is_free == @record.is_free(@period, @site.rest_minutes)
  claim match @last_try {
    none => @request()?.tried_at is none
    some(:in_earlier_run(date)) => @request()?.tried_at == date
    some(:in_this_run(_)) => true
  }
  claim every method except [release] { @continues(old self) }
  claim every method except [ask] { @has_same_request(old self) }
  claim every method except [ask, hear] { @is_silent == old @is_silent }

// Says that this is the same site as `earlier`, and that its record has forgotten nothing. Only the
// request that the seat was dealing with can have changed at all.
pub spec fn Seat.continues(self, earlier: Seat) -> Bool {
  @site == earlier.site
    and @period == earlier.period
    and @turns == earlier.turns
    and @record.remembers(earlier.record)
    and every at, request in earlier.record.requests {
      earlier.position == at or @record.requests[at] == request
    }
}

// Says that no request has been added since `earlier`, and that the seat deals with the same one.
pub spec fn Seat.has_same_request(self, earlier: Seat) -> Bool {
  @position == earlier.position
    and @is_inherited == earlier.is_inherited
    and @patience_ends == earlier.patience_ends
    and @record.requests.size == earlier.record.requests.size
}

pub spec fn Seat.was_asked_in_this_run(self) -> Bool { @position is not none and not @is_inherited }

// Says that the site's next contact waits for nothing but a place, and the end of any that's under
// way.
pub spec fn Seat.is_hurried(self) -> Bool { @next_contact == MonotonicTime.distant_past() }

// Says that the seat deals with the site's latest request in this call, if it has had any, and that
// all of those were for this period.
pub spec fn Seat.belongs_to(self, call: Str, period: Period) -> Bool {
  @period == period and every at, request in @record.requests {
    if request.call == call {
      request.period == period and @position is some(latest) and at <= latest
    } else {
      @position != at
    }
  }
}

// Takes up from the site's latest request in this call, if an earlier run made one.
pub fn Seat.new(
  take site: Site,
  take record: Record,
  call: Str,
  period: Period,
  patience_ends: MonotonicTime,
) -> Seat {
  position = record.requests.find_last_where(request => request.call == call)
  is_free = record.is_free(period, site.rest_minutes)
  turns = record.turns(call, period.start)
  tried_at = if position is some(at) { record.requests[at].tried_at } else { none }
  Seat {
    site,
    record,
    period,
    is_free,
    turns,
    position,
    is_inherited: position is not none,
    patience_ends,
    last_try: tried_at.map(date => Try.in_earlier_run(date)),
  }
}

pub fn Seat.request(self) -> read Request? {
  claim if @position is some(at) { result == @record.requests[at] } else { result is none }

  @record.requests[try @position]
}

pub fn Seat.status(self) -> Status? {
  claim if @position is some(at) { result == @record.requests[at].status } else { result is none }

  @request()?.status
}

pub fn Seat.is_unsettled(self) -> Bool {
  claim result == (@request()?.status is some(:asked | :declining | :releasing))

  @status() is some(status) and not status.is_settled
}

pub fn Seat.committed_kw(self) -> Int {
  claim result == if @request() is some(Request { status: :committed, kw, .. }) { kw } else { 0 }

  if @request() is some(request) and request.status is :committed { request.kw } else { 0 }
}

// Returns what the site has committed, or may be expected to.
pub fn Seat.expected_kw(self) -> Int {
  claim result == match @request() {
    some(Request { status: :committed, kw, .. }) => kw
    some(Request { status: :asked | :declining | :releasing, kw, .. }) if not @is_silent => kw
    else => 0
  }

  request = @request() else return 0
  is_awaited = not request.status.is_settled and not @is_silent
  if is_awaited or request.status is :committed { request.kw } else { 0 }
}

// A site is asked once in a run, and never again in a call that it has refused.
pub fn Seat.can_be_asked(self) -> Bool {
  claim result
    == (@record.is_free(@period, @site.rest_minutes) and match @request()?.status {
      none => true
      some(:withdrawn | :declined | :unsent | :released) => not @was_asked_in_this_run()
      some(:asked | :committed | :refused | :declining | :declined_after_start) => false
      some(:releasing | :released_after_start) => false
    })

  // Each step of a call asks this of every site, so it mustn't read through the history.
  claim Record.is_free never called

  was_let_go = @is_inherited and @status() is some(:withdrawn | :declined | :unsent | :released)
  (@position is none or was_let_go) and @is_free
}

pub fn Seat.can_be_asked_as(self, is_reserve: Bool) -> Bool {
  @site.reserve == is_reserve and @can_be_asked()
}

// Adds the site's request to its record, and begins the first contact.
pub fn Seat.ask(edit self, id: Str, call: Str, patience_ends: MonotonicTime) {
  proved require @can_be_asked()

  @position = @record.add(Request {
    id,
    call,
    period: @period,
    kw: @site.capacity_kw,
    rest_minutes: @site.rest_minutes,
    status: :asked,
  })

  @is_free = false
  @is_inherited = false
  @is_silent = false
  @last_try = none
  @patience_ends = patience_ends
  @begin_contact()
}

// Returns when the site should next be contacted, or none if there's nothing to wait for.
pub fn Seat.due(self) -> MonotonicTime? {
  claim if @is_busy or not @is_unsettled() { result is none } else { result == @next_contact }

  if @is_unsettled() and not @is_busy { @next_contact } else { none }
}

pub fn Seat.is_due(self, now: Now) -> Bool { @due() is some(due) and due <= now.tick }

// Returns the line in which the site waits for its next contact.
pub fn Seat.line(self) -> Line {
  claim (result is :polls) == (@was_asked_in_this_run() and not @is_failing)

  if @position is none or @is_inherited or @is_failing { :others } else { :polls }
}

pub fn Seat.due_in(self, line: Line) -> MonotonicTime? {
  if @line() == line { @due() } else { none }
}

// Says that the site has accepted, and so will cut its use unless it's told not to.
pub fn Seat.has_accepted(self) -> Bool { @status() is some(:declining | :releasing) }

pub fn Seat.note_try(edit self, date: Moment) { @last_try = :in_this_run(date) }

// Returns the site's record with this run's last try in it, if that left the request open.
pub fn Seat.record_with_try(self) -> Record? {
  claim if result is some(saved) {
    @position is some(at)
      and saved.only_differs_at(at, @record)
      and saved.requests[at].status is :asked | :releasing
      and Request { ..saved.requests[at], tried_at: @record.requests[at].tried_at }.continues(
        @record.requests[at]
      )
  }

  if not @is_unsettled() { return none }
  some(:in_this_run(date)) = @last_try else return none
  @record.with_try(try @position, date)
}

pub fn Seat.begin_contact(edit self) {
  @is_busy = true
  @next_contact = MonotonicTime.distant_future()
}

pub fn Seat.end_contact(edit self) { @is_busy = false }

// Takes in how a contact went. `reply` is none if it failed.
pub fn Seat.hear(edit self, reply: Reply?, now: Now, is_call_open: Bool) {
  position = @position else panic("only a site that has a request is contacted")

  // Silence is judged here, so that a site isn't blamed while its poll waits for a place.
  @is_silent = now.tick >= @patience_ends
  @is_failing = reply is none

  if reply is some(heard) {
    before = @status()
    @record.hear(position, heard, now.date, is_call_open and not @is_inherited)
    @is_free = @record.is_free(@period, @site.rest_minutes)
    @failures = 0
    @contact_by(if @status() == before { now.tick + poll_interval } else { now.tick })
  } else {
    @failures += 1
    @contact_by(now.tick + backoff.delay_after(@failures, poll_interval, longest_retry_delay))
  }
}

// This never puts a contact off, since the seat may have been hurried during the last one.
fn Seat.contact_by(edit self, due: MonotonicTime) { @next_contact = min(@next_contact, due) }

// Drops a request before anything was sent.
pub fn Seat.abandon(edit self) {
  @record.mark_unsent(@position else panic("only a request that has been made is dropped"))
  @is_free = @record.is_free(@period, @site.rest_minutes)
}

// Says that this is `earlier` with its booking released, and with the rest of its record as it was.
pub spec fn Seat.is_release_of(self, earlier: Seat) -> Bool {
  @site == earlier.site
    and @period == earlier.period
    and @has_same_request(earlier)
    and @position is some(at)
    and @record.only_differs_at(at, earlier.record)
    and earlier.record.requests[at].status is :committed
    and @record.requests[at] == Request { ..earlier.record.requests[at], status: :releasing }
}

// Gives up the site's booking. The site has yet to be told.
pub fn Seat.release(edit self) {
  claim @is_release_of(old self)

  @record.release(@position else panic("only a site that's booked is released"))
  @is_free = @record.is_free(@period, @site.rest_minutes)
}

// Makes the next contact due at once, however the last ones went.
pub fn Seat.hurry(edit self) {
  @next_contact = MonotonicTime.distant_past()
  @failures = 0
}
