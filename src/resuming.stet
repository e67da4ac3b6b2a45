// What the history has to hold for a run to take up a call that an earlier run began.
import ./records { Record }
import ./requests { Period }
import ./roster { Roster, SiteId }
import ./terms { Terms }

// Why a call can't take up from an earlier run that had its name.
pub type Conflict = other_period(Period) | not_on_roster(SiteId) | unknown_name | ended(Moment)

Conflict is Shown {
  fn text(self) -> LogLine {
    match self {
      :other_period(period) => "that name was used for a call from {period.start} to {period.end}"
      :not_on_roster(site) => "site {site} may be booked for this call, and isn't on the roster"
      :unknown_name => "the history has no request of that name"
      :ended(end) => "that call's reduction ended at {end}, so there's nothing to release"
    }
  }
}

// Returns the period of a call that's to be released. `check_history` checks that all its
// requests agree.
pub fn period_to_release(name: Str, history: Map<SiteId, Record>, now: Moment) -> Period {
  claim if succeeds {
    now < result.end and any _, record in history {
      any request in record.requests { request.call == name and request.period == result }
    }
  }

  for _, record in history {
    request = record.requests.first_where(request => request.call == name) else continue
    if now >= request.period.end { fail Conflict.ended(request.period.end) }
    return request.period
  }

  fail Conflict.unknown_name
}

pub fn check_history(terms: Terms, roster: Roster, history: Map<SiteId, Record>) {
  claim succeeds == every site, record in history {
    every request in record.requests {
      if request.call == terms.name {
        request.period == terms.period
          and (not request.status.holds or roster.sites.any(listed => listed.id == site))
      }
    }
  }

  listed = Set.of(roster.sites.map(site => site.id))
  for site, record in history {
    for request in record.requests {
      if request.call != terms.name { continue }
      if request.period != terms.period { fail Conflict.other_period(request.period) }
      if request.status.holds and not listed.has(site) { fail Conflict.not_on_roster(site) }
    }
  }
}
