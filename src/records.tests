import ./requests { Status }
import ./samples { at, noon_request, period, record_of, withdrawn }

expect Record.new().is_free(period("12:00", "13:00"), 120)

test "a site is free from the moment that its rest ends" {
  record = record_of(noon_request(:committed))
  expect record.is_free(period("15:00", "16:00"), 120)
  expect not record.is_free(Period { start: at("15:00") - 1us, end: at("16:00") }, 120)
}

test "a site gets its rest before a reduction that's already booked, too" {
  record = record_of(noon_request(:committed))
  expect record.is_free(period("09:00", "10:00"), 120)
  expect not record.is_free(Period { start: at("09:00"), end: at("10:00") + 1us }, 120)
}

test "reductions never overlap, even if no rest is owed" {
  record = record_of(Request { ..noon_request(:committed), rest_minutes: 0 })
  expect record.is_free(period("13:00", "14:00"), 0)

  (start, end) =
    each(("12:00", "13:00"), ("12:10", "12:20"), ("11:00", "14:00"), ("12:59", "14:00"))
  expect not record.is_free(period(start, end), 0)
}

test "a huge rest doesn't wrap around" {
  far_off = Period { start: at("12:00") + 24h * 2_000_000, end: at("13:00") + 24h * 2_000_000 }
  expect not record_of(noon_request(:committed)).is_free(far_off, Int.max_value())

  promised = Request { ..noon_request(:committed), rest_minutes: Int.max_value() }
  expect not record_of(promised).is_free(far_off, 0)
}

test "a site rests if it may have cut its use, and only then" {
  status = each(Status.all)
  may_have_cut = status is :asked | :committed | :declining | :declined_after_start
    or status is :releasing | :released_after_start
  expect record_of(noon_request(status)).is_free(period("14:00", "15:00"), 120) == not may_have_cut
}

test "a saved record that breaks the rest isn't read" {
  request = json.encode(noon_request(:committed))
  expect json.decode_saved<Record>("\{\"requests\":[{request}]\}")
    == record_of(noon_request(:committed))
  expect json.decode_saved<Record>("\{\"requests\":[{request},{request}]\}") fails json.Error { .. }
}

test "a site that refuses is free again" {
  var record = Record.new()
  position = record.add(noon_request(:asked))
  expect not record.is_free(period("12:00", "13:00"), 120)

  record.hear(position, Reply { answer: :refused, withdrawn: false }, at("11:00"), true)
  expect record.is_free(period("12:00", "13:00"), 120)
}

// Returns the record of a booking from 12:00 to 13:00 that was released, and told at this moment.
fn told_at(moment: Moment) -> Record {
  var record = record_of(noon_request(:releasing))
  record.hear(0, withdrawn(:accepted), moment, false)
  record
}

test "a released site that's told before the start is owed nothing" {
  expect told_at(at("12:00") - 1us).is_free(period("12:00", "13:00"), Int.max_value())
}

test "a released site that's told later rests from then, or from the booked end if that's earlier" {
  (told, rested) =
    each(("12:00", "14:00"), ("12:20", "14:20"), ("13:00", "15:00"), ("14:30", "15:00"))
  record = told_at(at(told))
  rest_today = each(0, 120)
  expect record.is_free(period(rested, "16:00"), rest_today)
  expect not record.is_free(Period { start: at(rested) - 1us, end: at("16:00") }, rest_today)

  // The rest before the start stays as it was.
  expect record.is_free(period("09:00", "10:00"), rest_today)
  expect not record.is_free(Period { start: at("09:00"), end: at("10:00") + 1us }, rest_today)
}

test "a record is read back once a site is booked in the time that a release freed" {
  var record = told_at(at("12:20"))
  _ = record.add(Request { ..noon_request(:committed), period: period("14:20", "15:00") })
  expect json.decode_saved<Record>(json.encode(record)) == record
}

test "a saved time of telling isn't read if it's before the start, or on a booking that stands" {
  (right, wrong) = each(("12:20", "11:20"), ("released_after_start", "committed"))
  damaged = json.encode(told_at(at("12:20"))).replace(right, wrong)
  expect json.decode_saved<Record>(damaged) fails json.Error { .. }
}

// ## Turns

test "a request in another call is a turn just if the site cut its use, will cut it or may have" {
  status = each(Status.all)
  is_turn = status is :asked | :committed | :declining | :declined_after_start
    or status is :releasing | :released_after_start
  expect record_of(noon_request(status)).turns("evening", at("18:00"))
    == if is_turn { 1 } else { 0 }
  expect record_of(noon_request(status)).turns("noon", at("12:00")) == 0
}

test "a turn counts if it starts up to 720 hours before the call does, or at any later time" {
  (age, turns) = each((720h + 1us, 0), (720h, 1), (0s, 1), (-721h, 1), (-24h * 2_000_000, 1))
  expect record_of(noon_request(:committed)).turns("other", at("12:00") + age) == turns
}

test "each turn counts once, whatever its length, its kilowatts or its place in the record" {
  var record = told_at(at("12:00"))
  for (days, length, kw) in [(9, 1m, 1), (-40, 1h, 100), (-9, 72h, 5000)] {
    start = at("12:00") + 24h * days
    _ = record.add(Request {
      ..noon_request(:committed),
      call: "day {days}",
      period: Period { start, end: start + length },
      kw,
    })
  }

  expect record.turns("evening", at("18:00")) == 3
}
