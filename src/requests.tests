import ./samples { at, noon_request }

fn after(status: Status, answer: Answer, withdrawn: Bool, is_call_open: Bool) -> Status {
  noon_request(status).status_after(Reply { answer, withdrawn }, at("11:00"), is_call_open)
}

test "while the call is open, the site's answer decides" {
  expect after(:asked, :pending, withdrawn: false, is_call_open: true) == :asked
  expect after(:asked, :accepted, withdrawn: false, is_call_open: true) == :committed
  expect after(:asked, :refused, withdrawn: false, is_call_open: true) == :refused
}

test "a late acceptance is declined, and isn't settled until the site has been told" {
  expect after(:asked, :accepted, withdrawn: false, is_call_open: false) == :declining
  expect after(:declining, each(Answer.all), withdrawn: false, each(true, false)) == :declining
  expect after(:declining, each(Answer.all), withdrawn: true, is_call_open: false) == :declined
}

test "a request that was withdrawn never counts" {
  is_call_open = each(true, false)
  expect after(:asked, :pending, withdrawn: true, is_call_open) == :withdrawn
  expect after(:asked, :accepted, withdrawn: true, is_call_open) == :declined
  expect after(:asked, :refused, withdrawn: true, is_call_open) == :refused
}

test "a site that's only told once the reduction has started may have cut" {
  reply = Reply { answer: :accepted, withdrawn: true }
  request = noon_request(each(:asked, :declining))
  expect request.status_after(reply, at("12:00") - 1us, false) == :declined
  expect request.status_after(reply, at("12:00"), false) == :declined_after_start
}

test "a release is final, and isn't settled until the service confirms it" {
  (answer, is_call_open) = (each(Answer.all), each(true, false))
  expect after(:releasing, answer, withdrawn: false, is_call_open) == :releasing
  expect after(:releasing, answer, withdrawn: true, is_call_open) == :released
}

test "a released site that's only told once the reduction has started may have cut" {
  reply = Reply { answer: each(Answer.all), withdrawn: true }
  request = noon_request(:releasing)
  expect request.status_after(reply, at("12:00") - 1us, false) == :released
  expect request.status_after(reply, at("12:00"), false) == :released_after_start
}
