// The web service that passes requests on to sites. README.md describes what it has to do.
import json { Json }
import web
import ./requests { Reply, Request }
import ./roster { SiteId }

pub type Service { api: web.Client }

data Offer is Json { call: Text, kw: Int, start: Moment, end: Moment, answer_by: Moment }

// The client doesn't retry. The call does, so that a failing site doesn't keep its place.
pub fn Service.from_env() -> Service {
  api = web.from_env(url: "DISPATCH_URL", bearer: "DISPATCH_TOKEN")
  Service { api: web.Client { ..api, timeout: 5s } }
}

// Sends a request. Sending it again only fetches the site's answer, since it has the same address.
pub fn Service.ask(self, site: SiteId, request: Request, answer_by: Moment) -> Reply {
  offer = Offer {
    call: request.call,
    kw: request.kw,
    start: request.period.start,
    end: request.period.end,
    answer_by,
  }

  put = web.Request { method: "PUT", body: :json(json.encode(offer)) }
  @api.request("/sites/{site}/requests/{request.id}", put).parse_json<Reply>()
}

// Tells the site that it isn't booked, whether or not it has accepted.
pub fn Service.withdraw(self, site: SiteId, request: Request) -> Reply {
  delete = web.Request { method: "DELETE" }
  @api.request("/sites/{site}/requests/{request.id}", delete).parse_json<Reply>()
}
