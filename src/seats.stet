// One site's part in a call: its request, when to contact it next, and whether to count on it.
import backoff
import ./records { Record }
import ./requests { Period, Reply, Request, Status }
import ./roster { Site }

const poll_interval = 1s
const longest_retry_delay = 8s

// Deadlines go by the date. Waits go by the steady clock, which nobody can set.
pub data Now { date: Moment, tick: MonotonicTime }

pub type Seat {
  pub readonly site: Site,
  pub readonly record: Record,
  // Where this call's request is in the record, once there is one.
  pub readonly position: Size? = none,
  // A silent site may still accept, but others are asked in its place.
  pub readonly is_silent: Bool = false,
  // How many contacts in a row have failed.
  pub readonly failures: Int = 0,
  patience_ends: MonotonicTime = MonotonicTime.distant_future(),
  next_contact: MonotonicTime = MonotonicTime.distant_past(),
  is_in_contact: Bool = false,
}
  claim if @position is some(position) { position < @record.requests.size }

pub fn Seat.new(take site: Site, take record: Record) -> Seat { Seat { site, record } }

pub fn Seat.request(self) -> read Request? { @record.requests[try @position] }

pub fn Seat.status(self) -> Status? { @request()?.status }

pub fn Seat.is_unsettled(self) -> Bool { @status() is some(status) and not status.is_settled }

pub fn Seat.committed_kw(self) -> Int {
  if @request() is some(request) and request.status is :committed { request.kw } else { 0 }
}

// Returns what the site has committed, or may be expected to.
pub fn Seat.expected_kw(self) -> Int {
  request = @request() else return 0
  is_awaited = not request.status.is_settled and not @is_silent
  if is_awaited or request.status is :committed { request.kw } else { 0 }
}

pub fn Seat.can_be_asked(self, period: Period) -> Bool {
  @position is none and @record.is_free(period, @site.rest_minutes)
}

// Adds the site's request to its record, and begins the first contact.
pub fn Seat.ask(edit self, id: Str, call: Str, period: Period, patience_ends: MonotonicTime) {
  require @can_be_asked(period)

  @position = @record.add(Request {
    id,
    call,
    period,
    kw: @site.capacity_kw,
    rest_minutes: @site.rest_minutes,
    status: :asked,
  })

  @patience_ends = patience_ends
  @is_in_contact = true
}

// Returns when the site should next be contacted, or none if there's nothing to wait for.
pub fn Seat.due(self) -> MonotonicTime? {
  if @is_unsettled() and not @is_in_contact { @next_contact } else { none }
}

pub fn Seat.begin_contact(edit self) { @is_in_contact = true }

// Ends a contact. `reply` is none if it failed.
pub fn Seat.end_contact(edit self, reply: Reply?, now: Now, is_call_open: Bool) {
  position = @position else panic("only a site that has a request is contacted")
  @is_in_contact = false

  // Silence is judged here, so that a site isn't blamed for waiting its turn to be polled.
  @is_silent = now.tick >= @patience_ends

  if reply is some(heard) {
    before = @status()
    @record.hear(position, heard, now.date, is_call_open)
    @failures = 0
    @next_contact = if @status() == before { now.tick + poll_interval } else { now.tick }
  } else {
    @failures += 1
    @next_contact = now.tick + backoff.delay_after(@failures, poll_interval, longest_retry_delay)
  }
}

// Ends the first contact before anything was sent.
pub fn Seat.abandon(edit self) {
  @record.mark_unsent(@position else panic("only a site that has a request is contacted"))
  @is_in_contact = false
}

// Makes the next contact due at once, however the last ones went.
pub fn Seat.hurry(edit self) {
  @next_contact = MonotonicTime.distant_past()
  @failures = 0
}
