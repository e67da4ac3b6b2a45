import ./records { Record }
import ./requests { Request, Status }
import ./roster { SiteId }
import ./samples {
  after, afternoon_call, afternoon_history, afternoon_record, answered, at, hear_from, record_of,
  regular, take_steps, withdrawn,
}

test "sites that can be reached are told first, beginning with any that have accepted" {
  var call = afternoon_call(300, [regular("a", 100), regular("b", 100), regular("c", 100)])
  _ = take_steps(edit call, 0s)
  hear_from(edit call, "a", none, 1s)
  hear_from(edit call, "b", answered(:pending), 1s)
  hear_from(edit call, "c", answered(:accepted), 11m)
  expect take_steps(edit call, 11m) == ["withdraw c", "withdraw b", "withdraw a"]
}

test "withdrawals that no run has tried go first, in the usual order, and then the oldest tries" {
  earlier: List<(SiteId, Status, Moment?)> = [
    ("recent", :releasing, at("08:30")),
    ("old", :asked, at("08:00")),
    ("open", :asked, none),
    ("released", :releasing, none),
  ]

  history = Map<SiteId, Record>.of(earlier, ((site, status, tried_at)) => {
    (site, record_of(Request { ..afternoon_record(status).requests[0], tried_at }))
  })

  var call =
    afternoon_call(500, [regular("new", 100)] + earlier.map(row => regular(row.0, 100)), history)
  expect call.next_step(after(0s)) is :contact(errand) and errand.purpose is :ask(_)

  hear_from(edit call, "new", none, 0s)
  (is_closed, order) =
    each((true, "released open new old recent"), (false, "open released old recent"))
  if is_closed { call.close(:stopped, after(0s)) }
  expect take_steps(edit call, 0s) == order.words().map(site => "withdraw {site}")
}

test "a site that's asked afresh hasn't been tried for its new request" {
  history = afternoon_history([("a", :asked)])
  var call = afternoon_call(200, [regular("a", 100), regular("b", 100)], history)
  expect take_steps(edit call, 0s) == ["ask b", "withdraw a"]

  hear_from(edit call, "a", withdrawn(:pending), 0s)
  expect take_steps(edit call, 0s) == ["ask a"]

  for site in ["a", "b"] { hear_from(edit call, site, answered(:pending), 0s) }
  expect take_steps(edit call, 11m) == ["withdraw a", "withdraw b"]
}
