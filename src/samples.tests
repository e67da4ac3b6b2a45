// Values that several modules' tests share.
import clock
import time
import ./requests { Answer, Period, Reply, Request, Status }
import ./calls { Call }
import ./records { Record }
import ./roster { Kilowatts, Roster, Site, SiteId }
import ./seats { Now }
import ./terms { Need, Search, Terms }

// Returns a time such as "14:30" on the day that scenario tests begin.
pub fn at(time_of_day: Str) -> Moment {
  time.parse("2027-03-01T{time_of_day}:00Z") else panic("a time of day is HH:MM")
}

pub fn period(start: Str, end: Str) -> Period { Period { start: at(start), end: at(end) } }

// Returns a request for 100 kW from 12:00 to 13:00, to a site that rests for two hours.
pub fn noon_request(status: Status) -> Request {
  Request {
    id: "earlier",
    call: "noon",
    period: period("12:00", "13:00"),
    kw: 100,
    rest_minutes: 120,
    status,
  }
}

// Returns both clocks' readings, this long after 09:00.
pub fn after(elapsed: Duration) -> Now {
  Now { date: at("09:00") + elapsed, tick: clock.any_tick(0) + elapsed }
}

pub fn regular(id: SiteId, capacity_kw: Kilowatts) -> Site {
  Site { id, capacity_kw, rest_minutes: 120 }
}

pub fn answered(answer: Answer) -> Reply { Reply { answer, withdrawn: false } }

pub fn withdrawn(answer: Answer) -> Reply { Reply { answer, withdrawn: true } }

pub fn reserve(id: SiteId, capacity_kw: Kilowatts) -> Site {
  Site { ..regular(id, capacity_kw), reserve: true }
}

pub fn record_of(request: Request) -> Record {
  var record = Record.new()
  _ = record.add(request)
  record
}

// Returns a record whose one request was made by an earlier run of the afternoon call.
pub fn afternoon_record(status: Status, kw: Kilowatts = 100) -> Record {
  record_of(Request {
    ..noon_request(status),
    call: "afternoon",
    period: period("14:00", "15:00"),
    kw,
  })
}

// Returns the history of an afternoon call whose requests, of 100 kW each, stand like this.
pub fn afternoon_history(statuses: [(SiteId, Status)]) -> Map<SiteId, Record> {
  Map<SiteId, Record>.of(statuses, ((site, status)) => (site, afternoon_record(status)))
}

// Returns the call "afternoon", which begins at 09:00 and has until 09:10 to fill 14:00 to 15:00.
pub fn afternoon_call(
  target_kw: Need,
  take sites: List<Site>,
  take history: Map<SiteId, Record> = Map(),
  rotates: Bool = false,
) -> Call {
  terms = Terms {
    name: "afternoon",
    target_kw,
    period: period("14:00", "15:00"),
    grace: 30s,
    search: Search { deadline: at("09:10"), patience: 1m, rotates },
  }

  Call.new(terms, "run", Roster.new(sites), history, after(0s))
}

// Takes every step that's due this long after 09:00, and describes each, as in "ask mill".
pub fn take_steps(edit call: Call, elapsed: Duration) -> List<Text> {
  var steps = List<Text>()
  loop {
    :contact(errand) = call.next_step(after(elapsed)) else return steps
    steps.push(match errand.purpose {
      :ask(_) => "ask {errand.site}"
      :ask_again(_) => "ask {errand.site} again"
      :withdraw => "withdraw {errand.site}"
    })
  }
}

pub fn hear_from(edit call: Call, site: Str, reply: Reply?, elapsed: Duration) {
  seat = call.seats.find_where(seat => seat.site.id == site) else panic("it's on the roster")
  call.hear(seat, reply, after(elapsed))
  call.finish(seat)
}
