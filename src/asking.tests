import ./records { Record }
import ./requests { Status }
import ./roster { Site, SiteId }
import ./samples {
  after, afternoon_call, answered, at, hear_from, noon_request, record_of, regular, reserve,
  take_steps,
}

test "just enough sites are asked, all at once, and regular ones first" {
  var call =
    afternoon_call(150, [reserve("r", 500), regular("a", 100), regular("b", 50), regular("c", 9)])
  expect take_steps(edit call, 0s) == ["ask a", "ask b"]

  hear_from(edit call, "a", answered(:accepted), 1s)
  hear_from(edit call, "b", answered(:accepted), 1s)
  expect call.next_step(after(1s)) is :done
  expect call.ending == :target_met and call.committed_kw() == 150 and call.shortfall_kw() == 0
}

test "a refusal is filled from the regular sites, and then from the reserves in order" {
  var call = afternoon_call(100, [
    regular("a", 100),
    reserve("r", 60),
    regular("b", 50),
    reserve("s", 900),
    reserve("t", 9),
  ])
  expect take_steps(edit call, 0s) == ["ask a"]

  hear_from(edit call, "a", answered(:refused), 1s)
  expect take_steps(edit call, 1s) == ["ask b", "ask r"]

  hear_from(edit call, "r", answered(:refused), 2s)
  expect take_steps(edit call, 2s) == ["ask s"]
}

test "a reserve is asked in place of a silent site, which is still polled" {
  var call = afternoon_call(100, [regular("a", 100), reserve("r", 100)])
  expect take_steps(edit call, 0s) == ["ask a"]

  hear_from(edit call, "a", answered(:pending), 59s)
  expect take_steps(edit call, 60s) == ["ask a again"]

  hear_from(edit call, "a", none, 60s)
  expect take_steps(edit call, 61s) == ["ask r", "ask a again"]
}

test "a resting site isn't asked, even though the target is missed" {
  history = Map<SiteId, Record>.of_pairs([("a", record_of(noon_request(:committed)))])
  var call = afternoon_call(100, [regular("a", 100), reserve("r", 30)], history)
  expect take_steps(edit call, 0s) == ["ask r"]

  hear_from(edit call, "r", answered(:accepted), 1s)
  expect take_steps(edit call, 1s).is_empty()
  expect call.ending == :nobody_left and call.shortfall_kw() == 70
}

// This fails by running out of time.
test "resting sites with long histories don't slow a call down" {
  var record = Record.new()
  for days_ago in reverse 0..1000 {
    start = at("12:00") - 24h * days_ago
    _ = record.add(Request {
      ..noon_request(:committed),
      period: Period { start, end: start + 1h },
    })
  }

  sites = List.filled_by(200, number => regular("site-{number}", 10))
  history = Map<SiteId, Record>.of(sites, site => (site.id, record))
  var call = afternoon_call(100, sites + [reserve("r", 10)], history, rotates: each(false, true))
  expect take_steps(edit call, 0s) == ["ask r"]
  for _ in 0..5000 { expect call.next_step(after(0s)) is :wait }
}

// ## Rotating

// Returns a record with a booking on each of this many days before the afternoon call.
fn record_with_turns(turns: Size) -> Record {
  var record = Record.new()
  for days_ago in 1..=turns { _ = record.add(request_on(-days_ago, :committed)) }
  record
}

// Returns another call's request, which starts this many days after the afternoon call.
fn request_on(day: Int, status: Status) -> Request {
  start = at("14:00") + 24h * day
  Request { ..noon_request(status), call: "day {day}", period: Period { start, end: start + 1h } }
}

test "a rotating call asks every regular site before any reserve, whatever their turns" {
  sites = [reserve("r", 10), reserve("s", 10), regular("a", 10), regular("b", 10), regular("c", 10)]
  turns: List<(SiteId, Size)> = [("r", 1), ("a", 3), ("b", 2), ("c", 2)]
  history = Map<SiteId, Record>.of(turns, ((site, count)) => (site, record_with_turns(count)))
  var call = afternoon_call(40, sites, history, rotates: true)
  expect take_steps(edit call, 0s) == ["ask b", "ask c", "ask a", "ask s"]
}

test "a rotating call doesn't ask a resting site, even if it has had the fewest turns" {
  history = Map<SiteId, Record>.of_pairs([
    ("a", record_of(noon_request(:committed))),
    ("b", record_with_turns(5)),
  ])
  var call = afternoon_call(200, [regular("a", 100), regular("b", 100)], history, rotates: true)
  expect take_steps(edit call, 0s) == ["ask b"]
}

// A site, with where its request stands on each of `past_days`. One on day 0 may leave it resting.
data Past { is_reserve: Bool, statuses: [Status?; 5] }
type Pasts = List<Past> where it.size <= 8

const past_days = [-1, 40, -31, 0, -30]

// A slow model of the order in README.md: regular sites before reserves, then the fewest turns if
// the call rotates, and then the roster.
fn model_order(pasts: [Past], rotates: Bool) -> List<Text> {
  var queue = List<(Bool, Int, Int)>()
  for number, past in pasts {
    var cut_days = List<Int>()
    for index, status in past.statuses {
      if status is none | some(:refused | :withdrawn | :declined | :unsent | :released) { continue }
      cut_days.push(past_days[index])
    }

    turns = if rotates { cut_days.count(day => day >= -30) } else { 0 }
    if not cut_days.has(0) { queue.push((past.is_reserve, turns, number)) }
  }

  queue.sorted().map(((_, _, number)) => "ask site-{number}")
}

test "sites are asked in order of their turns, but only if the call rotates" (
  pasts: Pasts,
  rotates: Bool,
) {
  var sites = List<Site>(), history = Map<SiteId, Record>()
  for number, past in pasts {
    site = Site { ..regular("site-{number}", 10), reserve: past.is_reserve }
    edit record = history.get_or_insert(site.id, Record.new())
    for index, status in past.statuses {
      if status is some(known) { _ = record.add(request_on(past_days[index], known)) }
    }

    sites.push(site)
  }

  var call = afternoon_call(1000, sites, history, rotates)
  expect take_steps(edit call, 0s) == model_order(pasts, rotates)
}
