import ./requests { Status }
import ./roster { Site }
import ./samples {
  after, afternoon_call, afternoon_history, afternoon_record, answered, at, hear_from, noon_request,
  record_of, regular, reserve, take_steps, withdrawn,
}

test "just enough sites are asked, all at once, and regular ones first" {
  var call =
    afternoon_call(150, [reserve("r", 500), regular("a", 100), regular("b", 50), regular("c", 9)])
  expect take_steps(edit call, 0s) == ["ask a", "ask b"]

  hear_from(edit call, "a", answered(:accepted), 1s)
  hear_from(edit call, "b", answered(:accepted), 1s)
  expect call.next_step(after(1s)) is :done
  expect call.ending == :target_met and call.committed_kw() == 150 and call.shortfall_kw() == 0
}

test "a refusal is filled from the regular sites, and then from the reserves in order" {
  var call = afternoon_call(100, [
    regular("a", 100),
    reserve("r", 60),
    regular("b", 50),
    reserve("s", 900),
    reserve("t", 9),
  ])
  expect take_steps(edit call, 0s) == ["ask a"]

  hear_from(edit call, "a", answered(:refused), 1s)
  expect take_steps(edit call, 1s) == ["ask b", "ask r"]

  hear_from(edit call, "r", answered(:refused), 2s)
  expect take_steps(edit call, 2s) == ["ask s"]
}

test "a reserve is asked in place of a silent site, which is still polled" {
  var call = afternoon_call(100, [regular("a", 100), reserve("r", 100)])
  expect take_steps(edit call, 0s) == ["ask a"]

  hear_from(edit call, "a", answered(:pending), 59s)
  expect take_steps(edit call, 60s) == ["ask a again"]

  hear_from(edit call, "a", none, 60s)
  expect take_steps(edit call, 61s) == ["ask r", "ask a again"]
}

test "a resting site isn't asked, even though the target is missed" {
  history = Map<SiteId, Record>.of_pairs([("a", record_of(noon_request(:committed)))])
  var call = afternoon_call(100, [regular("a", 100), reserve("r", 30)], history)
  expect take_steps(edit call, 0s) == ["ask r"]

  hear_from(edit call, "r", answered(:accepted), 1s)
  expect take_steps(edit call, 1s).is_empty()
  expect call.ending == :nobody_left and call.shortfall_kw() == 70
}

// This fails by running out of time.
test "resting sites with long histories don't slow a call down" {
  var record = Record.new()
  for days_ago in reverse 0..1000 {
    start = at("12:00") - 24h * days_ago
    _ = record.add(Request {
      ..noon_request(:committed),
      period: Period { start, end: start + 1h },
    })
  }

  sites = List.filled_by(200, number => regular("site-{number}", 10))
  history = Map<SiteId, Record>.of(sites, site => (site.id, record))
  var call = afternoon_call(100, sites + [reserve("r", 10)], history, rotates: each(false, true))
  expect take_steps(edit call, 0s) == ["ask r"]
  for _ in 0..5000 { expect call.next_step(after(0s)) is :wait }
}

test "an acceptance counts at the deadline, and not after it" {
  (elapsed, committed_kw) = each((10m, 100), (10m + 1us, 0))
  var call = afternoon_call(100, [regular("a", 100)])
  _ = take_steps(edit call, 0s)
  hear_from(edit call, "a", answered(:accepted), elapsed)
  expect call.committed_kw() == committed_kw
}

test "a call stays closed if the clock is set back" {
  var call = afternoon_call(100, [regular("a", 100)])
  _ = take_steps(edit call, 0s)
  _ = take_steps(edit call, 11m)
  hear_from(edit call, "a", answered(:accepted), 5m)
  expect call.ending == :deadline_passed and call.committed_kw() == 0
}

test "nobody is booked once the target is met" {
  var call = afternoon_call(100, [regular("a", 30), regular("b", 100)])
  _ = take_steps(edit call, 0s)
  hear_from(edit call, "b", answered(:accepted), 1s)
  hear_from(edit call, "a", answered(:accepted), 1s)
  expect call.seats[0].status() == :declining and call.committed_kw() == 100
}

test "an empty roster leaves the whole target short" {
  var call = afternoon_call(100, [])
  expect call.next_step(after(0s)) is :done and call.shortfall_kw() == 100
}

test "huge capacities add up" {
  most = Int.max_value()
  var call = afternoon_call(most, [regular("a", most - 1), regular("b", most)])
  _ = take_steps(edit call, 0s)
  hear_from(edit call, "a", answered(:accepted), 1s)
  hear_from(edit call, "b", answered(:accepted), 1s)
  expect call.committed_kw() == i128(most) * 2 - 1
}

test "at the deadline, open requests are withdrawn and bookings stand" {
  var call = afternoon_call(300, [regular("a", 100), regular("b", 100), regular("c", 100)])
  _ = take_steps(edit call, 0s)
  hear_from(edit call, "a", answered(:accepted), 1s)
  hear_from(edit call, "b", answered(:pending), 1s)
  hear_from(edit call, "c", none, 10m)
  expect take_steps(edit call, 10m + 1ms) == ["withdraw b", "withdraw c"]
  expect call.next_step(after(10m + 1s)) is :wait

  hear_from(edit call, "b", withdrawn(:accepted), 10m + 1s)
  hear_from(edit call, "c", withdrawn(:pending), 10m + 1s)
  expect call.next_step(after(10m + 1s)) is :done
  expect call.seats.filter_map(seat => seat.status()) == [:committed, :declined, :withdrawn]
}

test "sites that can be reached are told first, beginning with any that have accepted" {
  var call = afternoon_call(300, [regular("a", 100), regular("b", 100), regular("c", 100)])
  _ = take_steps(edit call, 0s)
  hear_from(edit call, "a", none, 1s)
  hear_from(edit call, "b", answered(:pending), 1s)
  hear_from(edit call, "c", answered(:accepted), 11m)
  expect take_steps(edit call, 11m) == ["withdraw c", "withdraw b", "withdraw a"]
}

test "a stopped call asks nobody else, and declines an acceptance that was on its way" {
  var call = afternoon_call(100, [regular("a", 100), reserve("r", 100)])
  _ = take_steps(edit call, 0s)
  call.close(:stopped, after(1s))
  expect take_steps(edit call, 1s).is_empty()

  hear_from(edit call, "a", answered(:accepted), 21s)
  expect take_steps(edit call, 21s) == ["withdraw a"]
  expect call.ending == :stopped and call.committed_kw() == 0
}

test "a withdrawal is tried again until the grace period ends" {
  var call = afternoon_call(100, [regular("a", 100)])
  _ = take_steps(edit call, 0s)
  call.close(:stopped, after(0s))
  hear_from(edit call, "a", none, 0s)
  expect take_steps(edit call, 29s) == ["withdraw a"]

  hear_from(edit call, "a", none, 29s)
  expect call.next_step(after(30s)) is :done and call.seats[0].is_unsettled()
}

// ## Running a call again

test "an earlier run's booking counts as it was made, and its refusal stands" {
  (status, committed_kw) = each((Status.committed, 100), (Status.refused, 0))
  history = afternoon_history([("a", status)])
  var call = afternoon_call(150, [regular("a", 999), reserve("r", 50)], history)
  expect take_steps(edit call, 0s) == ["ask r"] and call.committed_kw() == committed_kw
}

test "an earlier run's open request is withdrawn and saved before the site is asked again" {
  history = afternoon_history([("a", :asked)])
  var call = afternoon_call(100, [regular("a", 100), reserve("r", 100)], history)
  expect take_steps(edit call, 0s) == ["withdraw a"]

  hear_from(edit call, "a", answered(:accepted), 1s)
  expect call.committed_kw() == 0 and take_steps(edit call, 1s) == ["withdraw a"]

  call.hear(0, withdrawn(:accepted), after(2s))
  expect call.next_step(after(2s)) is :wait

  call.finish(0)
  expect call.next_step(after(2s)) is :ask(errand)
    and errand.site == "a"
    and errand.request.id == "run"
}

test "a reserve fills in if an earlier run's request can't be withdrawn" {
  history = afternoon_history([("a", :asked)])
  var call = afternoon_call(100, [regular("a", 100), reserve("r", 100)], history)
  _ = take_steps(edit call, 0s)
  hear_from(edit call, "a", none, 1m)
  expect take_steps(edit call, 1m) == ["ask r"]
}

test "an untold release doesn't count, and its site is told before it's asked afresh" {
  history = afternoon_history([("a", :releasing)])
  var call = afternoon_call(100, [regular("a", 100), reserve("r", 100)], history)
  expect take_steps(edit call, 0s) == ["withdraw a"]

  hear_from(edit call, "a", answered(:accepted), 1s)
  expect call.committed_kw() == 0 and take_steps(edit call, 2s) == ["withdraw a"]

  hear_from(edit call, "a", withdrawn(:accepted), 2s)
  expect take_steps(edit call, 2s) == ["ask a"]
}

test "a released site can only be asked afresh if it was told before the start" {
  (status, step) = each((Status.released, "ask a"), (Status.released_after_start, "ask r"))
  history = afternoon_history([("a", status)])
  var call = afternoon_call(100, [regular("a", 100), reserve("r", 100)], history)
  expect take_steps(edit call, 0s) == [step]
}

test "withdrawals that no run has tried go first, in the usual order, and then the oldest tries" {
  earlier: List<(SiteId, Status, Moment?)> = [
    ("recent", :releasing, at("08:30")),
    ("old", :asked, at("08:00")),
    ("open", :asked, none),
    ("released", :releasing, none),
  ]

  history = Map<SiteId, Record>.of(earlier, ((site, status, tried_at)) => {
    (site, record_of(Request { ..afternoon_record(status).requests[0], tried_at }))
  })

  var call =
    afternoon_call(500, [regular("new", 100)] + earlier.map(row => regular(row.0, 100)), history)
  expect call.next_step(after(0s)) is :ask(_)

  hear_from(edit call, "new", none, 0s)
  (is_closed, order) =
    each((true, "released open new old recent"), (false, "open released old recent"))
  if is_closed { call.close(:stopped, after(0s)) }
  expect take_steps(edit call, 0s) == order.words().map(site => "withdraw {site}")
}

test "a site that's asked afresh hasn't been tried for its new request" {
  history = afternoon_history([("a", :asked)])
  var call = afternoon_call(200, [regular("a", 100), regular("b", 100)], history)
  expect take_steps(edit call, 0s) == ["ask b", "withdraw a"]

  hear_from(edit call, "a", withdrawn(:pending), 0s)
  expect take_steps(edit call, 0s) == ["ask a"]

  for site in ["a", "b"] { hear_from(edit call, site, answered(:pending), 0s) }
  expect take_steps(edit call, 11m) == ["withdraw a", "withdraw b"]
}

// ## Taking turns

// Some time passes, a place comes free, and the contact that gets it works or fails.
data Turn { pause: Pause, works: Bool }
type Pause = Int where 0 <= it <= 12  // This is in quarters of a second.
type Turns = List<Turn> where it.size <= 60

test "polls of sites that can be reached take turns with all other contacts" (turns: Turns) {
  // Site "a" has an earlier run's request to withdraw, and all the others are needed.
  ids: List<SiteId> = ["a", "b", "c", "d", "e", "f"]
  history = afternoon_history([("a", :asked)])
  var call = afternoon_call(1000, ids.map(id => regular(id, 100)), history)
  var unasked = copy ids[1..], reached = Set<SiteId>(), was_poll = false, elapsed = 0s
  for turn in turns {
    elapsed += 250ms * turn.pause
    due = call.seats
      .filter(seat => seat.is_due(after(elapsed)))
      .sorted_by(seat => seat.due() else panic("it's due"))
      .map(seat => seat.site.id)
    polls = due.filter(id => id != "a" and reached.has(id))
    others = unasked + due.filter(id => not polls.has(id))

    :ask(errand) | :ask_again(errand) | :withdraw(errand) = call.next_step(after(elapsed)) else {
      expect polls.is_empty() and others.is_empty()
      continue
    }

    was_poll = others.is_empty() or (not was_poll and not polls.is_empty())
    expect errand.site == if was_poll { polls[0] } else { others[0] }

    hear_from(edit call, errand.site, if turn.works { answered(:pending) } else { none }, elapsed)
    unasked.retain(id => id != errand.site)
    if turn.works { _ = reached.add(errand.site) } else { _ = reached.swap_remove(errand.site) }
  }
}

// ## Rotating

// Returns a record with a booking on each of this many days before the afternoon call.
fn record_with_turns(turns: Size) -> Record {
  var record = Record.new()
  for days_ago in 1..=turns { _ = record.add(request_on(-days_ago, :committed)) }
  record
}

// Returns another call's request, which starts this many days after the afternoon call.
fn request_on(day: Int, status: Status) -> Request {
  start = at("14:00") + 24h * day
  Request { ..noon_request(status), call: "day {day}", period: Period { start, end: start + 1h } }
}

test "a rotating call asks every regular site before any reserve, whatever their turns" {
  sites = [reserve("r", 10), reserve("s", 10), regular("a", 10), regular("b", 10), regular("c", 10)]
  turns: List<(SiteId, Size)> = [("r", 1), ("a", 3), ("b", 2), ("c", 2)]
  history = Map<SiteId, Record>.of(turns, ((site, count)) => (site, record_with_turns(count)))
  var call = afternoon_call(40, sites, history, rotates: true)
  expect take_steps(edit call, 0s) == ["ask b", "ask c", "ask a", "ask s"]
}

test "a rotating call doesn't ask a resting site, even if it has had the fewest turns" {
  history = Map<SiteId, Record>.of_pairs([
    ("a", record_of(noon_request(:committed))),
    ("b", record_with_turns(5)),
  ])
  var call = afternoon_call(200, [regular("a", 100), regular("b", 100)], history, rotates: true)
  expect take_steps(edit call, 0s) == ["ask b"]
}

// A site, with where its request stands on each of `past_days`. One on day 0 may leave it resting.
data Past { is_reserve: Bool, statuses: [Status?; 5] }
type Pasts = List<Past> where it.size <= 8

const past_days = [-1, 40, -31, 0, -30]

// A slow model of the order in README.md: regular sites before reserves, then the fewest turns if
// the call rotates, and then the roster.
fn model_order(pasts: [Past], rotates: Bool) -> List<Text> {
  var queue = List<(Bool, Int, Int)>()
  for number, past in pasts {
    var cut_days = List<Int>()
    for index, status in past.statuses {
      if status is none | some(:refused | :withdrawn | :declined | :unsent | :released) { continue }
      cut_days.push(past_days[index])
    }

    turns = if rotates { cut_days.count(day => day >= -30) } else { 0 }
    if not cut_days.has(0) { queue.push((past.is_reserve, turns, number)) }
  }

  queue.sorted().map(((_, _, number)) => "ask site-{number}")
}

test "sites are asked in order of their turns, but only if the call rotates" (
  pasts: Pasts,
  rotates: Bool,
) {
  var sites = List<Site>(), history = Map<SiteId, Record>()
  for number, past in pasts {
    site = Site { ..regular("site-{number}", 10), reserve: past.is_reserve }
    edit record = history.get_or_insert(site.id, Record.new())
    for index, status in past.statuses {
      if status is some(known) { _ = record.add(request_on(past_days[index], known)) }
    }

    sites.push(site)
  }

  var call = afternoon_call(1000, sites, history, rotates)
  expect take_steps(edit call, 0s) == model_order(pasts, rotates)
}
