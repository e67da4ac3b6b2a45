// Values that several modules' tests share.
import time
import ./requests { Period, Request, Status }

// Returns a time such as "14:30" on the day that scenario tests begin.
pub fn at(time_of_day: Str) -> Moment {
  time.parse("2027-03-01T{time_of_day}:00Z") else panic("a time of day is HH:MM")
}

pub fn period(start: Str, end: Str) -> Period { Period { start: at(start), end: at(end) } }

// Returns a request for 100 kW from 12:00 to 13:00, to a site that rests for two hours.
pub fn noon_request(status: Status) -> Request {
  Request {
    id: "earlier",
    call: "noon",
    period: period("12:00", "13:00"),
    kw: 100,
    rest_minutes: 120,
    status,
  }
}
