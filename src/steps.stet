// What a call does next. asking.stet, lines.stet and telling.stet choose the site.
part of calls

// A site that's asked is given the call's deadline.
pub type Purpose = ask(answer_by: Moment) | ask_again(answer_by: Moment) | withdraw

// A contact that a worker has to make, report with `Call.hear`, and end with `Call.finish`. No
// other module can make or change one, so it reaches its worker just as `Call.next_step` gave it.
pub type Errand {
  pub readonly purpose: Purpose,
  pub readonly seat: Size,
  pub readonly site: SiteId,
  pub readonly request: Request,
}

pub type Step = contact(Errand) | wait | done

fn Call.errand(self, purpose: Purpose, at: Size) -> Errand {
  request = @seats[at].request() else panic("only a site that has a request is contacted")
  Errand { purpose, seat: at, site: @seats[at].site.id, request }
}

// Says that an errand is for its seat's own site, and carries the request in that site's record.
spec fn Errand.matches(self, seats: [Seat]) -> Bool {
  @seat < seats.size and @site == seats[@seat].site.id and seats[@seat].request() == @request
}

spec fn Step.is_poll(self, seats: [Seat]) -> Bool {
  self is :contact(errand)
    and errand.purpose is :ask_again(_)
    and errand.seat < seats.size
    and is_reached(seats[errand.seat])
}

// Returns the step's errand, if that's to send a new request.
spec fn Step.new_ask(self) -> Errand? {
  if self is :contact(errand) and errand.purpose is :ask(_) { errand } else { none }
}

spec fn Step.asks(self, at: Int) -> Bool { @new_ask() is some(errand) and errand.seat == at }

// Returns what to do with a free place. The claims are grouped by the rules in NOTES.md.
pub fn Call.next_step(edit self, now: Now) -> Step {
  // ## Rule 1: a site's rest

  // A site is only asked if it's rested.
  claim if result.new_ask() is some(errand) {
    errand.matches(@seats)
      and (old @seats)[errand.seat].record.is_free(
        errand.request.period,
        (old @seats)[errand.seat].site.rest_minutes,
      )
  }

  // It's asked for its whole capacity, and its request records the rest that it's owed.
  claim if result.new_ask() is some(errand) {
    errand.request == Request {
      id: @run_id,
      call: @terms.name,
      period: @terms.period,
      kw: @seats[errand.seat].site.capacity_kw,
      rest_minutes: @seats[errand.seat].site.rest_minutes,
      status: :asked,
    }
  }

  // ## Rule 2: no second booking

  // A site is asked once in a run, and no other site's record changes.
  claim every at, seat in @seats {
    if result.asks(at) {
      seat.was_asked_in_this_run() and not (old @seats)[at].was_asked_in_this_run()
    } else {
      seat.has_same_request((old @seats)[at]) and seat.record == (old @seats)[at].record
    }
  }

  // A retry or a withdrawal carries the request that was first sent, and only while that's open.
  claim if result is :contact(errand) and errand.purpose is :ask_again(_) | :withdraw {
    errand.matches(old @seats) and errand.request.status is :asked | :declining | :releasing
  }

  // An earlier run's request is never sent again.
  claim if result is :contact(errand) and errand.purpose is :ask_again(_) {
    (old @seats)[errand.seat].was_asked_in_this_run()
  }

  // A site is never given to a worker while another has it.
  claim every at, seat in @seats {
    if result is :contact(errand) and errand.seat == at {
      seat.is_busy and not (old @seats)[at].is_busy
    } else {
      seat.is_busy == (old @seats)[at].is_busy
    }
  }

  // ## Rule 3: the deadline

  // The call closes as soon as it's over, and the grace period begins then.
  claim @closes_when_over(old self, now) and @times_grace(old self, now)

  // A request is only sent while the call is open, and with the call's deadline.
  claim if result is :contact(errand)
      and errand.purpose is :ask(answer_by) | :ask_again(answer_by) {
    @ending is none and @terms.search?.deadline == answer_by and now.date <= answer_by
  }

  // ## Rule 4: telling sites

  // Winding down goes on until no request is open, or the whole grace period has passed.
  claim (result is :done)
    == (@ending is not none
      and (now.tick >= @grace_ends or every seat in @seats { not seat.is_unsettled() }))

  // A site's withdrawal is due from the close until a worker has been sent to make it.
  claim every at in 0..@seats.size {
    (result is :contact(errand) and errand.purpose is :withdraw and errand.seat == at)
      or @hurries(at, old self)
  }

  // No place stays free while a contact is due. The steady clock's last tick stands for "never",
  // and is 18,000 years away.
  claim if result is :wait and now.tick < MonotonicTime.distant_future() {
    every seat in @seats {
      if seat.due() is some(due) { due > now.tick }
    }
  }

  // ## Rule 5: what's committed

  // A step makes and loses no booking, and withdraws no request that could still count.
  claim same_bookings(@seats, old @seats)
  claim if result is :contact(errand) and errand.purpose is :withdraw {
    @ending is not none or @seats[errand.seat].is_inherited
  }

  // ## Rule 6: reserves

  // A site is only asked if it's needed.
  claim if result.new_ask() is not none { asking.expected_kw(old @seats) < @terms.target_kw }

  // A reserve is only asked if no regular site is left, and they fall short between them.
  claim if result.new_ask() is some(errand) and @seats[errand.seat].site.reserve {
    every seat in old @seats { seat.site.reserve or not seat.can_be_asked() }
  }

  claim if result.new_ask() is some(errand) and @seats[errand.seat].site.reserve {
    (old @seats).sum(seat => regular_offer_kw(seat, @terms.period)) < @terms.target_kw
  }

  // Each kind of site is asked in the roster's order, unless the call rotates.
  claim if result.new_ask() is some(errand) and not @terms.rotates() {
    every at in 0..errand.seat {
      @seats[at].site.reserve != @seats[errand.seat].site.reserve
        or not (old @seats)[at].can_be_asked()
    }
  }

  // A site gets all of its patience, from when it's asked. Unless the operator gave one, that's a
  // quarter of the time then left, or two minutes if that's less.
  claim every at, seat in @seats {
    if result.asks(at) {
      not seat.is_silent
        and @terms.search is some(search)
        and seat.patience_ends
          == now.tick + (search.patience else min((search.deadline - now.date) / 4, 2m))
    } else {
      seat.is_silent == (old @seats)[at].is_silent
    }
  }

  // ## Rule 7: the two lines

  // While the call is open, `last_line` is the line that last got a place.
  claim if @ending is none {
    @last_line
      == if result is :wait {
        old @last_line
      } else if result.is_poll(old @seats) {
        :polls
      } else {
        :others
      }
  }

  // A line only gets two places in a row if nothing in the other is due.
  claim if @ending is none
      and @last_line == old @last_line
      and now.tick < MonotonicTime.distant_future() {
    every seat in old @seats {
      if seat.is_due(now) { is_reached(seat) == (@last_line is :polls) }
    }
  }

  // That goes for new requests too. While an open call is short, a site that can be asked is,
  // unless the place is a poll's or a worker still has such a site.
  claim if @ending is none and asking.expected_kw(old @seats) < @terms.target_kw {
    result.new_ask() is not none
      or (old @last_line is :others and result.is_poll(old @seats))
      or not (old @seats).any(seat => seat.can_be_asked())
      or (old @seats).any(seat => seat.can_be_asked() and seat.is_busy)
  }

  // ## Rule 11: rotation

  // The fewest turns go first, and only ties go by the roster.
  claim if result.new_ask() is some(errand) and @terms.rotates() {
    is_next_in_rotation(old @seats, errand.seat)
  }

  // Among rested sites of one kind that began within one turn, rotating never puts one two ahead.
  claim if @terms.rotates() and began_level(old @seats) and are_level(old @seats) {
    are_level(@seats)
  }

  @close_if_over(now)
  if @ending is not none and now.tick >= @grace_ends { return :done }

  next = if @ending is none {
    lines.next_to_contact(@seats, @terms, @last_line, now)
  } else {
    telling.next_to_tell(@seats, now)
  }

  // A place only stays free if nothing is due.
  prove if next is none and now.tick < MonotonicTime.distant_future() {
    every seat in @seats { not seat.is_due(now) }
  }

  at = next else {
    is_wound_down = @ending is not none and not @seats.any(seat => seat.is_unsettled())
    return if is_wound_down { :done } else { :wait }
  }

  // The claims above only need this much of how the site was chosen.
  prove at < @seats.size and not @seats[at].is_busy and not (old @seats)[at].is_busy
  prove if @seats[at].can_be_asked() {
    @ending is none and asking.next_to_ask(@seats, @terms) == at
  } else {
    @seats[at].is_unsettled() and (old @seats)[at].is_unsettled()
  }

  prove if @ending is none
      and @seats[at].line() == @last_line
      and now.tick < MonotonicTime.distant_future() {
    every seat in old @seats {
      if seat.is_due(now) { is_reached(seat) == (@last_line is :polls) }
    }
  }

  // With no regular site left to ask, all that they offer is already expected.
  prove if @seats[at].can_be_asked() and @seats[at].site.reserve {
    every seat in old @seats { regular_offer_kw(seat, @terms.period) <= seat.expected_kw() }
  }

  @last_line = @seats[at].line()
  open_search = if @ending is none { @terms.search } else { none }
  if open_search is some(search) and @seats[at].can_be_asked() {
    @seats[at].ask(@run_id, @terms.name, search.patience_ends(now))
    return :contact(@errand(:ask(search.deadline), at))
  }

  @seats[at].begin_contact()
  prove every other, seat in @seats { seat.is_busy == (other == at or (old @seats)[other].is_busy) }

  // An earlier run's withdrawal may still be on its way, so its open requests can never count.
  if open_search is some(search) and not @seats[at].is_inherited {
    return :contact(@errand(:ask_again(search.deadline), at))
  }

  // Tries keep their order, even if the clock has been set back.
  date = if @newest_try_date is some(newest) { max(now.date, newest + 1us) } else { now.date }
  @newest_try_date = date
  @seats[at].note_try(date)
  :contact(@errand(:withdraw, at))
}
