import ./requests { Request }
import ./samples { afternoon_call, afternoon_history, noon_request, record_of, regular }

test "a call isn't resumed for another period, or without a site that it holds" {
  expect afternoon_call(100, [], afternoon_history([("a", :asked)])) fails Conflict.not_on_roster(
    "a"
  )

  request = Request { ..noon_request(:refused), call: "afternoon" }
  history = Map<SiteId, Record>.of_pairs([("a", record_of(request))])
  expect afternoon_call(100, [regular("a", 1)], history) fails Conflict.other_period(_)
}
