// A request that one site cut its use, and where it stands.
import json { Json }
import ./roster { Kilowatts, Minutes }

// When a reduction takes place.
pub data Period is Json { start: Moment, end: Moment } where start < end, "must end after it starts"

// A request `holds` its site if the site may cut its use for it, or may have already. It's
// `is_settled` once there's nothing more to say to the service about it.
pub table Status       | holds: Bool | is_settled: Bool {
  asked                | true        | false  // There's no answer yet.
  committed            | true        | true   // The site accepted in time, and is booked.
  refused              | false       | true
  withdrawn            | false       | true  // The site didn't answer, and was told not to cut.
  declining            | true        | false  // The site accepted too late, and has yet to be told.
  declined             | false       | true  // It accepted too late, and was told before the start.
  declined_after_start | true        | true  // It was told, but may have begun to cut by then.
  unsent               | false       | true  // The request couldn't be saved, so it never went out.
  releasing            | true        | false  // The booking was released, and the site isn't told.
  released             | false       | true  // It was released, and told before the start.
  released_after_start | true        | true  // It was told, but may have cut until then.
}

pub Status is Json

// Many claims are worded through those columns, so a slip in one mustn't go unnoticed.
claim every status: Status {
  status.holds == (status is not :refused | :withdrawn | :declined | :unsent | :released)
    and status.is_settled == (status is not :asked | :declining | :releasing)
}

pub data Request is Json {
  // The service keeps one request for each site and id, however often it's sent.
  id: Text,
  call: Text,
  period: Period,
  kw: Kilowatts,
  rest_minutes: Minutes,
  status: Status,
  // When a released site was told, if that was too late to keep it from cutting.
  told_at: Moment? = none,
  // When a withdrawal last left it open. This only decides whom the call's next run tries first.
  tried_at: Moment? = none,
}
  where if told_at is some(told) { status is :released_after_start and told >= period.start },
    "told_at is only for a release that was told after the start"

// Returns when the site's reduction ends, and so when its rest begins.
pub fn Request.reduction_end(self) -> Moment {
  if @told_at is some(told) { min(told, @period.end) } else { @period.end }
}

pub spec fn Request.is_released(self) -> Bool {
  @status is :releasing | :released | :released_after_start
}

// Says that this is the same request as `earlier`. Only where it stands may have changed, and
// only if it was still open. A release has been neither made nor undone.
pub spec fn Request.continues(self, earlier: Request) -> Bool {
  Request { ..self, status: :asked, told_at: none }
      == Request { ..earlier, status: :asked, told_at: none }
    and (self == earlier or not earlier.status.is_settled)
    and @is_released() == earlier.is_released()
}

// A site answers once, and can't change its answer.
pub type Answer = pending | accepted | refused

// What the service says of a request. One that's `withdrawn` stays so, and the service has then
// told the site that it isn't booked, whatever it answered.
pub data Reply is Json { answer: Answer, withdrawn: Bool }

// Returns where this request stands after a reply that arrives at `now`.
pub fn Request.status_after(self, reply: Reply, now: Moment, is_call_open: Bool) -> Status {
  claim if @status.is_settled { result == @status }
  claim if result is :committed and @status is not :committed {
    is_call_open and reply.answer is :accepted and not reply.withdrawn
  }

  claim if @status is :asked
      and is_call_open
      and reply.answer is :accepted
      and not reply.withdrawn {
    result is :committed
  }

  // A site is only let go on the service's word, and never if it may have begun to cut.
  claim if @status.holds and not result.holds { reply.withdrawn or reply.answer is :refused }
  claim if @status.holds and reply.answer is :accepted and now >= @period.start { result.holds }

  // A site is only said to have been told, or to have answered, if the service says so.
  claim result == @status or match result {
    :committed | :declining => reply == Reply { answer: :accepted, withdrawn: false }
    :refused => reply.answer is :refused
    :withdrawn => reply == Reply { answer: :pending, withdrawn: true }
    :declined | :declined_after_start =>
      reply.withdrawn and (reply.answer is :accepted or @status is :declining)
    :released => @status is :releasing and reply.withdrawn and now < @period.start
    :released_after_start => @status is :releasing and reply.withdrawn and now >= @period.start
    :asked | :unsent | :releasing => false
  }

  // A release is final, whatever the service says.
  claim if @status is :releasing { result is :releasing | :released | :released_after_start }

  claim if reply.withdrawn { result.is_settled }

  if @status.is_settled { return @status }

  if @status is :releasing {
    if not reply.withdrawn { return :releasing }
    return if now < @period.start { :released } else { :released_after_start }
  }

  if reply.answer is :accepted or @status is :declining {
    if reply.withdrawn {
      return if now < @period.start { :declined } else { :declined_after_start }
    }

    return if is_call_open and @status is :asked { :committed } else { :declining }
  }

  if reply.answer is :refused { :refused } else if reply.withdrawn { :withdrawn } else { :asked }
}
