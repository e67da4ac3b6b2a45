import ./requests { Status }
import ./samples {
  after, afternoon_call, afternoon_history, answered, hear_from, regular, reserve, take_steps,
  withdrawn,
}

test "an acceptance counts at the deadline, and not after it" {
  (elapsed, committed_kw) = each((10m, 100), (10m + 1us, 0))
  var call = afternoon_call(100, [regular("a", 100)])
  _ = take_steps(edit call, 0s)
  hear_from(edit call, "a", answered(:accepted), elapsed)
  expect call.committed_kw() == committed_kw
}

test "a call stays closed if the clock is set back" {
  var call = afternoon_call(100, [regular("a", 100)])
  _ = take_steps(edit call, 0s)
  _ = take_steps(edit call, 11m)
  hear_from(edit call, "a", answered(:accepted), 5m)
  expect call.ending == :deadline_passed and call.committed_kw() == 0
}

test "nobody is booked once the target is met" {
  var call = afternoon_call(100, [regular("a", 30), regular("b", 100)])
  _ = take_steps(edit call, 0s)
  hear_from(edit call, "b", answered(:accepted), 1s)
  hear_from(edit call, "a", answered(:accepted), 1s)
  expect call.seats[0].status() == :declining and call.committed_kw() == 100
}

test "an empty roster leaves the whole target short" {
  var call = afternoon_call(100, [])
  expect call.next_step(after(0s)) is :done and call.shortfall_kw() == 100
}

test "huge capacities add up" {
  most = Int.max_value()
  var call = afternoon_call(most, [regular("a", most - 1), regular("b", most)])
  _ = take_steps(edit call, 0s)
  hear_from(edit call, "a", answered(:accepted), 1s)
  hear_from(edit call, "b", answered(:accepted), 1s)
  expect call.committed_kw() == i128(most) * 2 - 1
}

test "at the deadline, open requests are withdrawn and bookings stand" {
  var call = afternoon_call(300, [regular("a", 100), regular("b", 100), regular("c", 100)])
  _ = take_steps(edit call, 0s)
  hear_from(edit call, "a", answered(:accepted), 1s)
  hear_from(edit call, "b", answered(:pending), 1s)
  hear_from(edit call, "c", none, 10m)
  expect take_steps(edit call, 10m + 1ms) == ["withdraw b", "withdraw c"]
  expect call.next_step(after(10m + 1s)) is :wait

  hear_from(edit call, "b", withdrawn(:accepted), 10m + 1s)
  hear_from(edit call, "c", withdrawn(:pending), 10m + 1s)
  expect call.next_step(after(10m + 1s)) is :done
  expect call.seats.filter_map(seat => seat.status()) == [:committed, :declined, :withdrawn]
}

test "a stopped call asks nobody else, and declines an acceptance that was on its way" {
  var call = afternoon_call(100, [regular("a", 100), reserve("r", 100)])
  _ = take_steps(edit call, 0s)
  call.close(:stopped, after(1s))
  expect take_steps(edit call, 1s).is_empty()

  hear_from(edit call, "a", answered(:accepted), 21s)
  expect take_steps(edit call, 21s) == ["withdraw a"]
  expect call.ending == :stopped and call.committed_kw() == 0
}

test "a withdrawal is tried again until the grace period ends" {
  var call = afternoon_call(100, [regular("a", 100)])
  _ = take_steps(edit call, 0s)
  call.close(:stopped, after(0s))
  hear_from(edit call, "a", none, 0s)
  expect take_steps(edit call, 29s) == ["withdraw a"]

  hear_from(edit call, "a", none, 29s)
  expect call.next_step(after(30s)) is :done and call.seats[0].is_unsettled()
}

// ## Running a call again

test "an earlier run's booking counts as it was made, and its refusal stands" {
  (status, committed_kw) = each((Status.committed, 100), (Status.refused, 0))
  history = afternoon_history([("a", status)])
  var call = afternoon_call(150, [regular("a", 999), reserve("r", 50)], history)
  expect take_steps(edit call, 0s) == ["ask r"] and call.committed_kw() == committed_kw
}

test "an earlier run's open request is withdrawn and saved before the site is asked again" {
  history = afternoon_history([("a", :asked)])
  var call = afternoon_call(100, [regular("a", 100), reserve("r", 100)], history)
  expect take_steps(edit call, 0s) == ["withdraw a"]

  hear_from(edit call, "a", answered(:accepted), 1s)
  expect call.committed_kw() == 0 and take_steps(edit call, 1s) == ["withdraw a"]

  call.hear(0, withdrawn(:accepted), after(2s))
  expect call.next_step(after(2s)) is :wait

  call.finish(0)
  expect call.next_step(after(2s)) is :contact(errand)
    and errand.purpose is :ask(_)
    and errand.site == "a"
    and errand.request.id == "run"
}

test "a reserve fills in if an earlier run's request can't be withdrawn" {
  history = afternoon_history([("a", :asked)])
  var call = afternoon_call(100, [regular("a", 100), reserve("r", 100)], history)
  _ = take_steps(edit call, 0s)
  hear_from(edit call, "a", none, 1m)
  expect take_steps(edit call, 1m) == ["ask r"]
}

test "an untold release doesn't count, and its site is told before it's asked afresh" {
  history = afternoon_history([("a", :releasing)])
  var call = afternoon_call(100, [regular("a", 100), reserve("r", 100)], history)
  expect take_steps(edit call, 0s) == ["withdraw a"]

  hear_from(edit call, "a", answered(:accepted), 1s)
  expect call.committed_kw() == 0 and take_steps(edit call, 2s) == ["withdraw a"]

  hear_from(edit call, "a", withdrawn(:accepted), 2s)
  expect take_steps(edit call, 2s) == ["ask a"]
}

test "a released site can only be asked afresh if it was told before the start" {
  (status, step) = each((Status.released, "ask a"), (Status.released_after_start, "ask r"))
  history = afternoon_history([("a", status)])
  var call = afternoon_call(100, [regular("a", 100), reserve("r", 100)], history)
  expect take_steps(edit call, 0s) == [step]
}
