// The state of one call: what counts, and when it's over. It uses no ports. steps.stet has what the
// call does next.
part steps

import ./asking { are_level, began_level, is_next_in_rotation, regular_offer_kw }
import ./lines { is_reached }
import ./records { Record }
import ./requests { Period, Reply, Request }
import ./resuming
import ./roster { Roster, SiteId }
import ./seats { Line, Now, Seat }
import ./telling
import ./terms { Terms }

// Why a call closed. From then on nobody is asked, and no acceptance counts.
// A run that's a `release` closes before its first step.
pub type Ending = target_met | deadline_passed | nobody_left | stopped | history_failed | release

pub type Call {
  pub readonly terms: Terms,
  // All of this run's requests have this id.
  run_id: Text,
  pub readonly seats: List<Seat>,
  pub readonly ending: Ending? = none,
  // The sites whose files couldn't be brought up to date.
  pub readonly unsaved: List<SiteId> = [],
  // The sites that stay booked because their releases couldn't be saved.
  pub readonly unreleased: List<SiteId> = [],
  grace_ends: MonotonicTime = MonotonicTime.distant_future(),
  // The line that was last given a place.
  last_line: Line = :others,
  // No try of this call has a later date, in this run or an earlier one. It's none until the first.
  newest_try_date: Moment?,
}
  // No site has two seats.
  claim every second, seat in @seats {
    every first in 0..second { @seats[first].site.id != seat.site.id }
  }
  // A seat never deals with another call's request, or overlooks one that an earlier run made.
  claim every seat in @seats { seat.belongs_to(@terms.name, @terms.period) }
  // Nothing changes the terms or the sites, or makes a site's record forget a request. `release`
  // says that for itself, since it's the one method that changes a settled request.
  claim every method except [release] {
    @terms == old @terms
      and @seats.size == old @seats.size
      and every at, seat in @seats { seat.continues((old @seats)[at]) }
  }
  // Only `next_step` makes a request.
  claim every method except [next_step] {
    every at, seat in @seats { seat.has_same_request((old @seats)[at]) }
  }
  // Closing the call or finishing a contact settles nothing.
  claim every method except [next_step, hear, note_failed_save, release] {
    every at, seat in @seats { seat.record == (old @seats)[at].record }
  }
  // Only `next_step` changes which line went last, and only `hear` says whether a site's last
  // contact worked.
  claim every method except [next_step] { @last_line == old @last_line }
  claim every method except [hear] {
    every at, seat in @seats { seat.is_failing == (old @seats)[at].is_failing }
  }
  // A failed save is never forgotten.
  claim every method except [note_failed_save] { @unsaved == old @unsaved }
  claim every method except [note_unsaved_release] { @unreleased == old @unreleased }
  // A worker keeps its site until it has finished.
  claim every method except [next_step, finish] {
    every at, seat in @seats { seat.is_busy == (old @seats)[at].is_busy }
  }
  // A call never reopens, and once it has closed, no booking is made or lost.
  claim every method {
    if old @ending is not none { @ending == old @ending and same_bookings(@seats, old @seats) }
  }
  // Only `next_step` can end the hurry that a site is in once the call has closed.
  claim every method except [next_step] {
    every at in 0..@seats.size { @hurries(at, old self) }
  }

// Says that this site is hurried if the call has just closed, or if it had closed and the site was.
spec fn Call.hurries(self, at: Int, earlier: Call) -> Bool {
  if @ending is not none and (earlier.ending is none or earlier.seats[at].is_hurried()) {
    @seats[at].is_hurried()
  }
}

// Says that the grace period began now if the call has just closed, and otherwise hasn't moved.
spec fn Call.times_grace(self, earlier: Call, now: Now) -> Bool {
  @grace_ends
    == if @ending == earlier.ending { earlier.grace_ends } else { now.tick + @terms.grace }
}

// Says that the call is now closed if it's over, and that if it has just closed, the reason is
// true.
spec fn Call.closes_when_over(self, earlier: Call, now: Now) -> Bool {
  is_met = earlier.committed_kw() >= @terms.target_kw
  is_late = @terms.search is some(search) and now.date > search.deadline
  has_hope = earlier.seats.any(seat => seat.is_unsettled() or seat.can_be_asked())
  earlier.ending is not none or match @ending {
    none => @terms.search is not none and not is_met and not is_late and has_hope
    some(:target_met) => is_met
    some(:deadline_passed) => not is_met and is_late
    some(:nobody_left) => not is_met and not has_hope
    some(:release) => @terms.search is none
    some(:stopped | :history_failed) => false
  }
}

spec fn same_bookings(a: [Seat], b: [Seat]) -> Bool {
  a.size == b.size and every at in 0..a.size { a[at].committed_kw() == b[at].committed_kw() }
}

// However many runs a call takes, a site never has two of its requests that it might act on.
pub proof fn no_site_is_booked_twice(call: Call) {
  claim every seat in call.seats {
    every second, later in seat.record.requests {
      every first, earlier in seat.record.requests {
        if first < second and earlier.call == call.terms.name and later.call == call.terms.name {
          not (earlier.status.holds and later.status.holds)
        }
      }
    }
  }
}

spec fn has_saved_record(seat: Seat, history: Map<SiteId, Record>) -> Bool {
  match history.get(seat.site.id) {
    some(saved) => seat.record == saved
    none => seat.record.requests.is_empty()
  }
}

pub fn Call.new(
  take terms: Terms,
  take run_id: Text,
  roster: Roster,
  take history: Map<SiteId, Record>,
  now: Now,
) -> Call {
  // Each site on the roster gets a seat, with all that's been saved of that site.
  claim if succeeds {
    result.terms == terms
      and result.seats.size == roster.sites.size
      and every at, seat in result.seats {
        seat.site == roster.sites[at] and has_saved_record(seat, history)
      }
  }

  claim if succeeds {
    every seat in result.seats {
      seat.turns == seat.record.turns(terms.name, terms.period.start)
    }
  }

  claim if succeeds {
    result.ending is none and every seat in result.seats { not seat.is_silent and not seat.is_busy }
  }

  resuming.check_history(terms, roster, history)

  // An earlier run's open requests are awaited as if they were made now, but not by a release.
  patience_ends = if terms.search is some(search) { search.patience_ends(now) } else { now.tick }

  var seats = List<Seat>()
  for next, site in roster.sites {
    invariant seats.size == next

    // The sites so far have their records, and the others' records are still in `history`.
    invariant every at, seat in seats {
      seat.site == roster.sites[at] and has_saved_record(seat, old history)
    }

    invariant every at in next..roster.sites.size {
      history.get(roster.sites[at].id) == (old history).get(roster.sites[at].id)
    }

    record = history.swap_remove(site.id) else Record.new()
    seats.push(Seat.new(site, record, terms.name, terms.period, patience_ends))
  }

  newest_try_date = seats.filter_map(seat => seat.request()?.tried_at).max()
  Call { terms, run_id, seats, newest_try_date }
}

// These give copies to workers, which share the call and so can't borrow from it.
pub fn Call.seat(self, at: Size) -> Seat { @seats[at] }
pub fn Call.snapshot(self) -> Call { self }

pub fn Call.committed_kw(self) -> i128 {
  claim result == @seats.sum(seat => seat.committed_kw())

  @seats.sum(seat => i128(seat.committed_kw()))
}

pub fn Call.shortfall_kw(self) -> i128 {
  claim if @committed_kw() >= @terms.target_kw {
    result == 0
  } else {
    @committed_kw() + result == @terms.target_kw
  }

  max(i128(@terms.target_kw) - @committed_kw(), 0)
}

pub fn Call.has_untold_release(self) -> Bool {
  @seats.any(seat => seat.status() is some(:releasing))
}

// Gives up a booking for good. Its site is told as the call winds down.
pub fn Call.release(edit self, seat: Size) {
  require seat < @seats.size and @ending is none
  claim identical(self, Call { ..old self, seats: @seats }) and @seats.size == old @seats.size
  claim every at, other in @seats {
    if at == seat { other.is_release_of((old @seats)[at]) } else { other == (old @seats)[at] }
  }

  @seats[seat].release()
}

// Takes in that a site's release couldn't be saved, so its booking stands.
pub fn Call.note_unsaved_release(edit self, seat: Size) {
  require seat < @seats.size
  claim identical(self, Call { ..old self, unreleased: old @unreleased + [@seats[seat].site.id] })

  @unreleased.push(@seats[seat].site.id)
}

// Returns the reason to close the call, if there is one.
fn Call.reason_to_close(self, now: Now) -> Ending? {
  search = @terms.search else return :release
  if @shortfall_kw() == 0 { return :target_met }
  if now.date > search.deadline { return :deadline_passed }
  if @seats.any(seat => seat.is_unsettled() or seat.can_be_asked()) { return none }
  :nobody_left
}

// Returns how many sites this run may yet contact, which is the most places that it could use.
pub fn Call.sites_to_contact(self, now: Now) -> Size {
  is_open = @ending is none and @reason_to_close(now) is none
  @seats.count(seat => seat.is_unsettled() or (is_open and seat.can_be_asked()))
}

// Closes the call, unless it's closed already. What's left is to withdraw the open requests.
pub fn Call.close(edit self, ending: Ending, now: Now) {
  claim @ending == (old @ending else ending) and @times_grace(old self, now)
  claim @committed_kw() == (old self).committed_kw()

  if @ending is not none { return }

  @ending = ending
  @grace_ends = now.tick + @terms.grace
  for edit seat in @seats { seat.hurry() }
}

fn Call.close_if_over(edit self, now: Now) {
  claim @closes_when_over(old self, now) and @times_grace(old self, now)
  claim if @ending is none { identical(self, old self) }

  if @ending is none and @reason_to_close(now) is some(ending) { @close(ending, now) }
}

// Takes in how an errand ended. `reply` is none if the contact failed.
pub fn Call.hear(edit self, seat: Size, reply: Reply?, now: Now) {
  require seat < @seats.size
  spec is_in_time = (old @terms).search is some(search) and now.date <= search.deadline
  claim if not is_in_time { same_bookings(@seats, old @seats) }

  claim @closes_when_over(old self, now) and @times_grace(old self, now)

  // A request's status only moves on a reply from its own site. An earlier run's can never count.
  claim every at, other in @seats {
    if at == seat and reply is some(heard) and (old @seats)[at].request() is some(request) {
      other.status()
        == request.status_after(heard, now.date, @ending is none and not other.is_inherited)
    } else {
      other.record == (old @seats)[at].record
    }
  }

  // A released site that may have cut rests from no earlier than when its confirmation was heard.
  claim if (old @seats)[seat].status() is some(:releasing)
      and @seats[seat].request()?.told_at is some(told) {
    told == now.date
  }

  // Only this site can be found silent, and only once its patience has run out.
  claim every at, other in @seats {
    other.is_silent
      == if at == seat { now.tick >= other.patience_ends } else { (old @seats)[at].is_silent }
  }

  claim every at, other in @seats {
    other.is_failing == if at == seat { reply is none } else { (old @seats)[at].is_failing }
  }

  // A timely acceptance counts, if it's still needed.
  claim if old @ending is none and is_in_time and (old self).shortfall_kw() > 0 {
    if (old @seats)[seat].status() is some(:asked) and not (old @seats)[seat].is_inherited {
      if reply is some(Reply { answer: :accepted, withdrawn: false }) {
        @seats[seat].status() is some(:committed)
      }
    }
  }

  @close_if_over(now)
  @seats[seat].hear(reply, now, is_call_open: @ending is none)
}

// Takes in that a site's record couldn't be saved. If that was to come before its request was first
// sent, the request is dropped.
pub fn Call.note_failed_save(edit self, seat: Size, now: Now) {
  require seat < @seats.size
  claim @unsaved == old @unsaved + [@seats[seat].site.id]
  claim @ending == (old @ending else :history_failed) and @times_grace(old self, now)
  claim every at, other in @seats {
    if at == seat and (old @seats)[at].status() is some(:asked) {
      other.status() is some(:unsent)
    } else {
      other.record == (old @seats)[at].record
    }
  }

  if @seats[seat].status() is some(:asked) { @seats[seat].abandon() }
  @unsaved.push(@seats[seat].site.id)
  @close(:history_failed, now)
}

pub fn Call.finish(edit self, seat: Size) {
  require seat < @seats.size
  claim every at, other in @seats { other.is_busy == (at != seat and (old @seats)[at].is_busy) }

  @seats[seat].end_contact()
}
