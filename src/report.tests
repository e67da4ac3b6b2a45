import ./records { Record }
import ./roster { SiteId }
import ./samples {
  after, afternoon_call, afternoon_history, answered, hear_from, noon_request, record_of, regular,
  reserve, take_steps, withdrawn,
}

test "a call that meets its target exits with 0" {
  var call = afternoon_call(90, [reserve("spare", 5), regular("mill", 100)])
  _ = take_steps(edit call, 0s)
  hear_from(edit call, "mill", answered(:accepted), 1s)
  _ = take_steps(edit call, 1s)

  expect exit_code(call) == 0
  expect text(call) == """
    Call afternoon closed because the target was met.
    Target: 90 kW
    Committed: 100 kW
    Unanswered: 0 kW
    Shortfall: 0 kW

    mill   100 kW  committed
    spare    5 kW  not asked

    """
}

test "a shortfall exits with 1" {
  var call = afternoon_call(90, [])
  _ = take_steps(edit call, 0s)
  expect exit_code(call) == 1 and text(call).ends_with("Shortfall: 90 kW\n")
}

test "each site's outcome is listed, and one that wasn't told exits with 3" {
  ids: List<SiteId> = ["a", "b", "c", "d", "e", "f", "g", "h"]
  history = Map<SiteId, Record>.of_pairs([("a", record_of(noon_request(:committed)))])
  var call = afternoon_call(1000, ids.map(id => regular(id, 100)), history)
  _ = take_steps(edit call, 0s)
  hear_from(edit call, "b", answered(:refused), 1s)
  hear_from(edit call, "c", answered(:accepted), 1s)
  hear_from(edit call, "d", withdrawn(:pending), 11m)
  hear_from(edit call, "e", withdrawn(:accepted), 11m)
  hear_from(edit call, "f", answered(:accepted), 11m)
  hear_from(edit call, "g", withdrawn(:accepted), 5h)

  expect exit_code(call) == 3
  expect text(call) == """
    Call afternoon closed because the deadline passed.
    Target: 1000 kW
    Committed: 100 kW
    Unanswered: 200 kW
    Shortfall: 900 kW

    c  100 kW  committed
    h  100 kW  unanswered, and NOT TOLD that the call is over
    f  100 kW  accepted but not counted, and NOT TOLD that it's declined
    d  100 kW  unanswered, and told that the call is over
    e  100 kW  accepted but not counted, and told that it's declined
    g  100 kW  accepted but not counted, and perhaps only told after the start
    b  100 kW  refused
    a  100 kW  resting

    2 sites couldn't be told, and may still cut.
    To tell them without booking any more, run this call again with a --deadline that has passed.

    """
}

test "released sites come straight after committed ones, and an untold one exits with 3" {
  history = afternoon_history([
    ("a", :asked),
    ("b", :released_after_start),
    ("c", :released),
    ("d", :releasing),
    ("e", :committed),
  ])
  var call = afternoon_call(100, history.keys().map(id => regular(id, 7)), history)
  _ = take_steps(edit call, 0s)
  expect text(call) == """
    Call afternoon closed because the target was met.
    Target: 100 kW
    Committed: 100 kW
    Unanswered: 100 kW
    Shortfall: 0 kW

    e  100 kW  committed
    d  100 kW  released, and NOT TOLD
    c  100 kW  released, and told
    b  100 kW  released, and may have cut until told
    a  100 kW  unanswered, and NOT TOLD that the call is over

    2 sites couldn't be told, and may still cut.
    To tell them without booking any more, run this call again with a --deadline that has passed.

    """

  hear_from(edit call, "a", withdrawn(:pending), 1s)
  expect exit_code(call) == 3
}

test "a release has its own heading and advice, and adds up every released row" {
  history = afternoon_history([("a", :released_after_start), ("b", :released), ("c", :committed)])
  var call = afternoon_call(0, history.keys().map(id => regular(id, 7)), history)
  call.release(2)
  call.close(:release, after(0s))
  expect exit_code(call) == 3
  expect text(call) == """
    Release for call afternoon.
    Target: 0 kW
    Committed: 0 kW
    Unanswered: 0 kW
    Shortfall: 0 kW
    Released: 300 kW

    c  100 kW  released, and NOT TOLD
    b  100 kW  released, and told
    a  100 kW  released, and may have cut until told

    1 site couldn't be told, and may still cut.
    To tell them, run this again.

    """
}
