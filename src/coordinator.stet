// Carries a call out. A pool takes errands from the call while it has a free place, and starts a
// worker for each. A worker makes that one contact, says how it went, and ends.
import tasks
import ./calls { Call, Errand }
import ./dispatch { Service }
import ./history { History }
import ./places { Places }
import ./progress { Backlog }
import ./releasing
import ./requests { Reply }
import ./seats { Now }

const idle_time = 100ms
const errand_ended = tasks.Notify.new()

// A request that's being saved goes out even if the call closes meanwhile. More than about this
// many would only queue for the disk, and so hold the call up.
const max_new_saves = 64
const save_ended = tasks.Notify.new()

shared port Board = Call { next_step, hear, note_failed_save, finish, close, seat, snapshot }

// The saves of new requests that are under way.
shared port NewSaves = SaveCount { begin, end, has_room }

type SaveCount { count: Int = 0 }

fn SaveCount.begin(edit self) { @count += 1 }

fn SaveCount.end(edit self) {
  @count -= 1
  save_ended.wake_all()
}

fn SaveCount.has_room(self) -> Bool { @count < max_new_saves }

// Counts a new request as being saved, until this is dropped.
unique type SaveUnderWay {} cleanup NewSaves.end()

fn SaveUnderWay.new() -> SaveUnderWay {
  NewSaves.begin()
  SaveUnderWay {}
}

data Worker { service: read Service, history: read History }

pub fn now() -> Now { Now { date: Clock.now(), tick: Clock.monotonic() } }

// Releases the bookings that the call can do without, and closes it, so that `carry_out` only tells
// sites. Every release is saved first, so that none depends on the grace period lasting.
pub fn release(take call: Call, history: History) -> Call {
  require call.ending is none
  claim result.ending is some(:release) and result.terms == old call.terms

  // A release is only made, and so only sent, once it has been saved in its own site's file.
  claim before Call.release(earlier, at) {
    last History.save(_, site, record) returned _
      and site == earlier.seats[at].site.id
      and earlier.seats[at].position is some(position)
      and record.only_differs_at(position, earlier.seats[at].record)
      and record.requests[position].status is :releasing
  }

  // Whichever saves fail, the call keeps what it needs, or all that it had if that's less.
  claim result.committed_kw() >= min(call.terms.target_kw, (old call).committed_kw())

  with Backlog = progress.new_backlog() {
    progress.show_during(() => release_spare(edit call, history))
  }

  prove call.committed_kw() >= min(call.terms.target_kw, (old call).committed_kw())
  call.close(:release, now())
  call
}

fn release_spare(edit call: Call, history: History) {
  claim call.ending == old call.ending and call.terms == old call.terms
  claim call.committed_kw() >= min(call.terms.target_kw, (old call).committed_kw())

  spare = releasing.spare_bookings(call)
  for done, at in spare {
    invariant call.ending == old call.ending and call.terms == old call.terms
    invariant call.seats.size == old call.seats.size
    invariant every other, seat in call.seats {
      seat.committed_kw() <= (old call).seats[other].committed_kw()
    }

    invariant call.committed_kw()
      >= (old call).committed_kw() - releasing.booked_kw(old call, spare[..done])

    save_and_release(edit call, at, history)
  }
}

fn save_and_release(edit call: Call, at: Size, history: History) {
  claim (Call.release called) != (Call.note_unsaved_release called)

  var seat = call.seat(at)
  seat.release()
  history.save(seat.site.id, seat.record) catch e {
    progress.note("{seat.site.id}: can't save the release: {e}")

    // A save that fails at its last sync has still replaced the file, so this puts the booking
    // back.
    history.save(seat.site.id, call.seats[at].record) catch _ {}
    return call.note_unsaved_release(at)
  }

  call.release(at)
}

// Returns the call once it has closed and wound down. Canceling this closes the call, and doesn't
// cut the winding down short.
pub fn carry_out(take call: Call, service: Service, history: History, places: Places) -> Call {
  is_limited = places.is_limited_for(call.sites_to_contact(now()))
  worker = Worker { service, history }
  with Board = take call, NewSaves = SaveCount {}, Backlog = progress.new_backlog() {
    if is_limited {
      progress.note(
        "places in use: {places.usable()}, as the limit on open files is too low for --parallel"
      )
    }

    tasks.cancel_when(() => run_to_the_end(worker, places), close_when_canceled)

    // The pool outlasts a worker's panic, which may have left an answer unsaved.
    closed = Board.snapshot()
    if closed.seats.any(seat => seat.is_busy) { panic("every worker finishes its errand") }
    closed
  }
}

fn run_to_the_end(worker: Worker, places: Places) {
  tasks.uncanceled(forever, () => progress.show_during(() => run_pool(worker, places.usable())))
}

fn close_when_canceled() {
  _ = tasks.sleep(forever)
  Board.close(:stopped, now())
}

// Starts a worker for each of the call's contacts, until the call is done.
fn run_pool(worker: Worker, place_count: Int) {
  // What's sent is what the call said to send.
  claim before Service.ask(_, site, request, deadline) {
    any Board.next_step returned :contact(errand) {
      errand.purpose is :ask(answer_by) | :ask_again(answer_by)
        and site == errand.site
        and request == errand.request
        and deadline == answer_by
    }
  }

  claim before Service.withdraw(_, site, request) {
    any Board.next_step returned :contact(errand) {
      errand.purpose is :withdraw and site == errand.site and request == errand.request
    }
  }

  tasks.workers(max_tasks: place_count, take_step, errand => {
    // Each errand that the pool hands over is run once, and no earlier one in its place.
    claim Worker.run.calls.size == 1
    claim before Worker.run(_, given) { given == errand }

    worker.run(errand)
  })
}

// A step looks through the whole roster, so the pool only takes one at a time, however many places
// are free.
fn take_step() -> tasks.Next<Errand> {
  // Each step goes by the time at which it's taken.
  claim before Board.next_step(time) { last now returned latest and time == latest }

  // Each errand goes to the pool, and steps are taken until the call says that it's done.
  claim Board.next_step.calls.size == 1
  claim last Board.next_step returned step and match step {
    :contact(errand) => result is :ok(given) and given == errand
    :wait => result is :not_yet
    :done => result is :done
  }

  // The contacts that are under way go first, so that a long run of steps can't time them out. So
  // does a signal, which may have come before the first step.
  _ = tasks.sleep(0s)
  _ = save_ended.wait_until(forever, () => NewSaves.has_room())
  match Board.next_step(now()) {
    :contact(errand) => :ok(errand)
    :wait => {
      _ = errand_ended.wait(idle_time)
      :not_yet
    }
    :done => :done
  }
}

fn Worker.run(self, errand: Errand) {
  // A print that nobody reads would stop every worker. The service's client is quiet (see main).
  claim never uses Log except [Service.ask, Service.withdraw]
  claim never uses Stdout

  // A worker sends just what the call told it to.
  claim Board.next_step never called
  claim before Service.ask(_, site, request, deadline) {
    errand.purpose is :ask(answer_by) | :ask_again(answer_by)
      and site == errand.site
      and request == errand.request
      and deadline == answer_by
  }

  claim before Service.withdraw(_, site, request) {
    errand.purpose is :withdraw and site == errand.site and request == errand.request
  }

  // It doesn't skip its contact either, unless that's a new request that couldn't be saved.
  claim match errand.purpose {
    :ask(_) => Service.ask called or Board.note_failed_save called
    :ask_again(_) => Service.ask called
    :withdraw => Service.withdraw called
  }

  // A new request only goes out once its site's file has been saved.
  claim before Service.ask(_, site, _, _) {
    if errand.purpose is :ask(_) {
      last History.save(_, saved_site, _) returned _ and saved_site == site
    }
  }

  // What's saved in a site's file is the record that the call has for the errand's seat. A
  // withdrawal that leaves the request open adds its date.
  claim before History.save(_, site, record) {
    site == errand.site
      and last Board.seat(at) returned seat
      and at == errand.seat
      and record
        == if errand.purpose is :withdraw and seat.is_unsettled() {
          seat.record_with_try()
        } else {
          some(seat.record)
        }
  }

  // A worker gives back the site that it's given, and no other.
  claim Board.finish(errand.seat) called
  claim before Board.finish(seat) { seat == errand.seat }

  match errand.purpose {
    :ask(answer_by) => @save_and_ask(errand, answer_by)
    :ask_again(answer_by) => @ask(errand, answer_by)
    :withdraw => {
      @withdraw(errand)
      @save_try(errand)
    }
  }

  Board.finish(errand.seat)
  errand_ended.wake_all()
}

// The request is saved first, so the site's rest is protected even if this run is killed.
fn Worker.save_and_ask(self, errand: Errand, answer_by: Moment) {
  claim before Worker.ask(_, _, _) { History.save returned _ }
  claim Service.ask called or Board.note_failed_save called

  // A request that's noted as unsent frees its site, so it mustn't go out after all.
  claim before Service.ask(_, _, _, _) { Board.note_failed_save never called }
  claim before Board.note_failed_save(seat, _) {
    seat == errand.seat and (Service.ask never called or Board.hear called)
  }

  @save_new_request(errand) catch e { return note_failed_save(errand, "{e}") }
  progress.note("{errand.site}: asking for {errand.request.kw} kW")
  @ask(errand, answer_by)
}

fn Worker.save_new_request(self, errand: Errand) {
  _save = SaveUnderWay.new()
  @history.save(errand.site, Board.seat(errand.seat).record)
}

fn Worker.ask(self, errand: Errand, answer_by: Moment) {
  claim Board.hear.calls.size == 1
  claim before Board.hear(seat, heard, _) {
    seat == errand.seat
      and if heard is some(reply) {
        last Service.ask returned got and got == reply
      } else {
        Service.ask failed _
      }
  }

  reply = @service.ask(errand.site, errand.request, answer_by) catch e {
    return note_failure(errand, "can't ask: {e}")
  }

  @note_reply(errand, reply)
}

fn Worker.withdraw(self, errand: Errand) {
  claim Board.hear.calls.size == 1
  claim before Board.hear(seat, heard, _) {
    seat == errand.seat
      and if heard is some(reply) {
        last Service.withdraw returned got and got == reply
      } else {
        Service.withdraw failed _
      }
  }

  reply = @service.withdraw(errand.site, errand.request) catch e {
    return note_failure(errand, "can't withdraw: {e}")
  }

  @note_reply(errand, reply)
}

// Lets the next run take up where this one leaves off. A try that can't be saved counts as not
// made, and changes nothing else.
fn Worker.save_try(self, errand: Errand) {
  claim never uses Board except [Board.seat]

  seat = Board.seat(errand.seat)
  record = seat.record_with_try() else return
  @history.save(errand.site, record) catch e {
    if seat.failures <= 1 {
      progress.note("{errand.site}: can't save that it was tried: {e}")
    }
  }
}

// Only the first failure in a row is logged, since an outage would otherwise flood the log.
fn note_failure(errand: Errand, problem: LogLine) {
  Board.hear(errand.seat, none, now())
  if Board.seat(errand.seat).failures == 1 { progress.note("{errand.site}: {problem}") }
}

// An answer is only saved once its request is settled. Until then, the first save holds the site.
fn Worker.note_reply(self, errand: Errand, reply: Reply) {
  // A reply is dated when it arrives, and not when its contact began.
  claim before Board.hear(_, _, heard_at) { last Clock.now returned date and heard_at.date == date }

  // A settled request is saved. An open one isn't, since a failure would then mark it as unsent.
  claim before Board.seat(_) { Board.hear called }
  claim last Board.seat returned updated
    and (History.save called) == (updated.status() is some(outcome) and outcome.is_settled)
  claim after History.save(_, _, _) failed _ { Board.note_failed_save called }

  Board.hear(errand.seat, reply, now())
  seat = Board.seat(errand.seat)
  if seat.status() is some(status) and status.is_settled {
    @history.save(errand.site, seat.record) catch e { note_failed_save(errand, "{e}") }
    progress.note("{errand.site}: {status}")
  }
}

fn note_failed_save(errand: Errand, problem: LogLine) {
  Board.note_failed_save(errand.seat, now())
  progress.note("{errand.site}: can't save the history: {problem}")
}
