// A request that one site cut its use, and where it stands.
import json { Json }
import ./roster { Kilowatts, Minutes }

// When a reduction takes place.
pub data Period is Json { start: Moment, end: Moment } where start < end, "must end after it starts"

// A request `holds` its site if the site may cut its use for it, or may have already. It's
// `is_settled` once there's nothing more to say to the service about it.
pub table Status       | holds: Bool | is_settled: Bool {
  asked                | true        | false  // There's no answer yet.
  committed            | true        | true   // The site accepted in time, and is booked.
  refused              | false       | true
  withdrawn            | false       | true  // The site didn't answer, and was told not to cut.
  declining            | true        | false  // The site accepted too late, and has yet to be told.
  declined             | false       | true  // It accepted too late, and was told before the start.
  declined_after_start | true        | true  // It was told, but may have begun to cut by then.
  unsent               | false       | true  // The request couldn't be saved, so it never went out.
}

pub Status is Json

pub data Request is Json {
  // The service keeps one request for each site and id, however often it's sent.
  id: Text,
  call: Text,
  period: Period,
  kw: Kilowatts,
  rest_minutes: Minutes,
  status: Status,
}
