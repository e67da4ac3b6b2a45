// Values that several modules' tests share.
import clock
import time
import ./requests { Answer, Period, Reply, Request, Status }
import ./roster { Kilowatts, Site, SiteId }
import ./seats { Now }

// Returns a time such as "14:30" on the day that scenario tests begin.
pub fn at(time_of_day: Str) -> Moment {
  time.parse("2027-03-01T{time_of_day}:00Z") else panic("a time of day is HH:MM")
}

pub fn period(start: Str, end: Str) -> Period { Period { start: at(start), end: at(end) } }

// Returns a request for 100 kW from 12:00 to 13:00, to a site that rests for two hours.
pub fn noon_request(status: Status) -> Request {
  Request {
    id: "earlier",
    call: "noon",
    period: period("12:00", "13:00"),
    kw: 100,
    rest_minutes: 120,
    status,
  }
}

// Returns both clocks' readings, this long after 09:00.
pub fn after(elapsed: Duration) -> Now {
  Now { date: at("09:00") + elapsed, tick: clock.any_tick(0) + elapsed }
}

pub fn regular(id: SiteId, capacity_kw: Kilowatts) -> Site {
  Site { id, capacity_kw, rest_minutes: 120 }
}

pub fn answered(answer: Answer) -> Reply { Reply { answer, withdrawn: false } }
