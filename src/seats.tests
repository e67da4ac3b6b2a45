import ./samples { after, answered, period, regular }

// Returns a site of 100 kW that's being asked at 09:00, and has a minute to answer.
fn asked_seat() -> Seat {
  var seat =
    Seat.new(regular("mill", 100), Record.new(), "noon", period("12:00", "13:00"), after(0s).tick)
  seat.ask("run", "noon", after(1m).tick)
  seat
}

fn Seat.complete(edit self, reply: Reply?, now: Now, is_call_open: Bool) {
  @begin_contact()
  @hear(reply, now, is_call_open)
  @end_contact()
}

test "a site is asked once, and has one contact at a time" {
  var seat = asked_seat()
  expect seat.due() is none

  seat.complete(answered(:pending), after(0s), true)
  expect seat.due() == after(1s).tick

  seat.begin_contact()
  expect seat.due() is none

  seat.complete(answered(:refused), after(1s), true)
  expect seat.due() is none and not seat.can_be_asked()
}

test "each failure in a row doubles the wait, up to eight seconds" {
  var seat = asked_seat()
  for delay in [1s, 2s, 4s, 8s, 8s] {
    seat.complete(none, after(0s), true)
    expect seat.due() == after(delay).tick
  }

  seat.complete(answered(:pending), after(0s), true)
  seat.complete(none, after(0s), true)
  expect seat.due() == after(1s).tick
}

test "a silent site is no longer expected, but counts if it then accepts" {
  reply: Reply? = each(none, some(answered(:pending)))
  var seat = asked_seat()
  seat.complete(reply, after(59s), true)
  expect seat.expected_kw() == 100

  seat.complete(reply, after(60s), true)
  expect seat.expected_kw() == 0

  seat.complete(answered(:accepted), after(61s), true)
  expect seat.expected_kw() == 100 and seat.committed_kw() == 100
}

test "a site that accepts too late is contacted again at once" {
  var seat = asked_seat()
  seat.complete(answered(:accepted), after(5s), false)
  expect seat.committed_kw() == 0 and seat.due() == after(5s).tick
}

test "a request that was never sent costs the site no rest" {
  var seat = asked_seat()
  seat.abandon()
  expect seat.due() is none and seat.record.is_free(period("12:00", "13:00"), 120)
}
