// The dispatch service as README.md describes it, with the sites behind it. It fails the test if a
// site is ever asked to cut twice at once, or during its rest.
import time
import server/scenarios { FakeResponse, PeerRequest, Peers }
import ./requests { Answer, Reply }
import ./seats { Now }

// How a site answers each request, and how long it takes to.
pub type Habit = accepts(Duration) | refuses(Duration) | ignores

data Order {
  site: Text,
  body: Text,
  start: Moment,
  end: Moment,
  rest: Duration,
  habit: Habit,
  received: MonotonicTime,
}

pub shared type FakeService {
  // Every site is owed this much around a reduction that it's asked for now.
  rest: Duration = 2h,
  // A site that isn't listed accepts at once.
  habits: Map<Text, Habit> = Map(),
  // These go by site and request id. A withdrawal may come before its order.
  orders: Map<(Text, Text), Order> = Map(),
  withdrawals: Map<(Text, Text), Now> = Map(),
  // How long each contact with a site takes. One that isn't listed takes no time.
  lags: Map<Text, Duration> = Map(),
  // Every contact with this site gets a 500, and does nothing.
  broken_site: Text? = none,
  // When each reply that's still owed will be sent, and the most that were ever owed together.
  replies_due: List<MonotonicTime> = [],
  most_replies_due: Int = 0,
}

pub fn FakeService.new() -> FakeService { FakeService {} }

pub FakeService is Peers {
  fn respond(edit self, request: PeerRequest) -> FakeResponse {
    expect request.header("authorization") == "Bearer placeholder-token"
    [method, "sites", site, "requests", id] = request.route else return FakeResponse { status: 404 }
    if @broken_site is some(broken) and broken == site { return FakeResponse { status: 500 } }

    key = (copy site, copy id)
    now = Now { date: request.at, tick: Clock.monotonic() }
    match method {
      "PUT" => @receive(key, request)
      "DELETE" => _ = @withdrawals.get_or_insert(key, now)
      else => return FakeResponse { status: 405 }
    }

    lag = @lags.get(site) else 0s
    @replies_due.retain(due => due > now.tick)
    @replies_due.push(now.tick + lag)
    @most_replies_due = max(@most_replies_due, @replies_due.size)

    answer = @answer(key, now.tick)
    body = "\{\"answer\": \"{answer}\", \"withdrawn\": {@withdrawals.has(key)}\}"
    FakeResponse { body, delay_ms: lag.ms() }
  }
}

fn FakeService.receive(edit self, key: (Text, Text), request: PeerRequest) {
  if @withdrawals.has(key) { return }
  if @orders.get(key) is some(known) {
    expect known.body == request.body
    return
  }

  site = key.0
  start = time.parse(request.text_at("start")) else panic("start is a time")
  end = time.parse(request.text_at("end")) else panic("end is a time")
  for other_key, other in @orders {
    if other.site == site and @may_cut(other_key, other) {
      rest = max(other.rest, @rest)

      // A site stops cutting when it's told to.
      other_end = min(other.end, @withdrawals.get(other_key)?.date else other.end)
      expect start >= other_end + rest or other.start >= end + rest
    }
  }

  habit = @habits.get(site) else :accepts(0s)
  received = Clock.monotonic()
  @orders[key] = Order { site, body: request.body, start, end, rest: @rest, habit, received }
}

// A site can't answer a request that has been withdrawn. This goes by the steady clock, so that a
// change of date can't undo an answer.
fn FakeService.answer(self, key: (Text, Text), now: MonotonicTime) -> Text {
  order = @orders.get(key) else return "pending"
  waited = (@withdrawals.get(key)?.tick else now) - order.received
  match order.habit {
    :accepts(delay) if waited >= delay => "accepted"
    :refuses(delay) if waited >= delay => "refused"
    else => "pending"
  }
}

fn FakeService.may_cut(self, key: (Text, Text), order: Order) -> Bool {
  answer = @answer(key, Clock.monotonic())
  withdrawn_at = @withdrawals.get(key) else return answer != "refused"
  answer == "accepted" and withdrawn_at.date >= order.start
}

fn FakeService.sites_where(self, test: fn((Text, Text)) -> Bool) -> List<Text> {
  @orders.keys().filter(key => test(key)).map(key => copy key.0).sorted()
}

pub fn FakeService.set_rest(edit self, rest: Duration) { @rest = rest }

pub fn FakeService.set_habit(edit self, site: Str, habit: Habit) { @habits[site] = habit }

pub fn FakeService.set_lag(edit self, site: Str, lag: Duration) { @lags[site] = lag }

pub fn FakeService.set_broken_site(edit self, take site: Text?) { @broken_site = site }

// Returns where the site's first request stands, or none if it has had none.
pub fn FakeService.reply_for(self, site: Str) -> Reply? {
  keys = @orders.keys() + @withdrawals.keys()
  key = try keys.first_where(key => key.0 == site)
  answer = Answer.from_name(@answer(key, Clock.monotonic())) else panic("it's one of the three")
  Reply { answer, withdrawn: @withdrawals.has(key) }
}

// Returns when the site's first request came.
pub fn FakeService.asked_at(self, site: Str) -> MonotonicTime {
  orders = @orders.values()
  orders.first_where(order => order.site == site)?.received else panic("{site} was never asked")
}

// Returns the body of each request, in the order that they first came.
pub fn FakeService.bodies(self) -> List<Text> { @orders.values().map(order => order.body) }

// Returns the site of each request, in that same order.
pub fn FakeService.asked_in_order(self) -> List<Text> { @orders.values().map(order => order.site) }

// A contact counts until its reply is sent, even if the program has given up on it.
pub fn FakeService.most_contacts_at_once(self) -> Int { @most_replies_due }

// Each of these lists a site once for each such request, in order of id.
pub fn FakeService.asked(self) -> List<Text> { @sites_where(_ => true) }

pub fn FakeService.told(self) -> List<Text> { @sites_where(key => @withdrawals.has(key)) }

// These are the sites that have accepted or still could, and haven't been told otherwise.
pub fn FakeService.standing(self) -> List<Text> {
  @sites_where(key => not @withdrawals.has(key) and @answer(key, Clock.monotonic()) != "refused")
}

pub fn FakeService.booked(self) -> List<Text> {
  @sites_where(key => not @withdrawals.has(key) and @answer(key, Clock.monotonic()) == "accepted")
}

pub fn FakeService.accepted_by(self, moment: MonotonicTime) -> List<Text> {
  @sites_where(key => @answer(key, moment) == "accepted")
}
