import ./records { Record }
import ./requests { Status }
import ./roster { Site, SiteId }
import ./samples { afternoon_call, afternoon_record, regular }
import ./terms { Need }

// A site's request in an earlier run. Small sizes make ties with the target likely.
data Earlier { kw: SmallKw, is_reserve: Bool, other_status: Status? }
type SmallKw = Int where 1 <= it <= 5
type SmallNeed = Int where 0 <= it <= 20
type Earliers = List<Earlier> where it.size <= 10

// Today's roster gives every site another capacity than it was asked for.
fn call_after(earlier: [Earlier], need_kw: Need) -> Call {
  var sites = List<Site>(), history = Map<SiteId, Record>()
  for number, request in earlier {
    site = Site { ..regular("site-{number}", 1000), reserve: request.is_reserve }
    history[site.id] = afternoon_record(request.other_status else :committed, request.kw)
    sites.push(site)
  }

  afternoon_call(need_kw, sites, history)
}

// A slow model of the choice in README.md: reserves first, from the bottom of the roster up, and
// each goes if the others that still stand are enough.
fn model_releases(earlier: [Earlier], need_kw: Int) -> List<Size> {
  bookings = List
    .filled_by(earlier.size, at => Size(at))
    .filter(at => (earlier[at].other_status else :committed) is :committed)
    .sorted_by(at => (not earlier[at].is_reserve, -at))

  var released = List<Size>()
  for at in bookings {
    others = bookings.filter(other => other != at and not released.has(other))
    if others.sum(other => earlier[other].kw) >= need_kw { released.push(at) }
  }

  released
}

test "the bookings that go are those that the rule picks, however many were released already" (
  earlier: Earliers,
  need_kw: SmallNeed,
  saved_first: [Bool; 10],
) {
  var call = call_after(earlier, need_kw)
  spare = spare_bookings(call)
  expect spare == model_releases(earlier, need_kw)

  // A run that's cut short leaves just the others for the next.
  for at in spare.filter(at => saved_first[at]) { call.release(at) }
  left = spare_bookings(call)
  expect left == spare.filter(at => not saved_first[at])

  for at in left { call.release(at) }
  expect spare_bookings(call).is_empty()
}

test "huge bookings are released without overflow" {
  most = Int.max_value()
  sites = [regular("a", 1), regular("b", 1), regular("c", 1)]
  history = Map<SiteId, Record>.of(sites, site => (site.id, afternoon_record(:committed, most)))
  expect spare_bookings(afternoon_call(most, sites, history)) == [2, 1]
}
