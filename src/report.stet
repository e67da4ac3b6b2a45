// What the operator is told at the end of a call.
import unicode
import ./calls { Call, Ending }
import ./requests { Request }
import ./seats { Seat }

// The report lists sites in this order.
table Outcome       | label: Str {
  committed         | "committed"
  untold_released   | "released, and NOT TOLD"
  released          | "released, and told"
  released_too_late | "released, and may have cut until told"
  untold_unanswered | "unanswered, and NOT TOLD that the call is over"
  untold_declined   | "accepted but not counted, and NOT TOLD that it's declined"
  unanswered        | "unanswered, and told that the call is over"
  declined          | "accepted but not counted, and told that it's declined"
  declined_too_late | "accepted but not counted, and perhaps only told after the start"
  refused           | "refused"
  resting           | "resting"
  not_asked         | "not asked"
}

fn heading(name: Str, ending: Ending) -> Text {
  match ending {
    :target_met => "Call {name} closed because the target was met."
    :deadline_passed => "Call {name} closed because the deadline passed."
    :nobody_left => "Call {name} closed because there was nobody left to ask."
    :stopped => "Call {name} closed because it was stopped."
    :history_failed => "Call {name} closed because the history couldn't be saved."
    :release => "Release for call {name}."
  }
}

// What has to be so for the report to say this of a site.
spec fn is_true_of(outcome: Outcome, seat: Seat) -> Bool {
  status = seat.status()
  is_rested = seat.record.is_free(seat.period, seat.site.rest_minutes)
  match outcome {
    :committed => status is some(:committed)
    :untold_released => status is some(:releasing)
    :released => status is some(:released)
    :released_too_late => status is some(:released_after_start)
    :untold_unanswered => status is some(:asked)
    :untold_declined => status is some(:declining)
    :unanswered => status is some(:withdrawn)
    :declined => status is some(:declined)
    :declined_too_late => status is some(:declined_after_start)
    :refused => status is some(:refused)
    :resting => status is none and not is_rested
    :not_asked => status is some(:unsent) or (status is none and is_rested)
  }
}

fn outcome_of(seat: Seat) -> Outcome {
  status = seat.status() else return if seat.can_be_asked() { :not_asked } else { :resting }
  match status {
    :committed => :committed
    :asked => :untold_unanswered
    :declining => :untold_declined
    :withdrawn => :unanswered
    :declined => :declined
    :declined_after_start => :declined_too_late
    :refused => :refused
    :unsent => :not_asked
    :releasing => :untold_released
    :released => :released
    :released_after_start => :released_too_late
  }
}

data Row { site: Text, kw: Int, outcome: Outcome }

fn row_of(seat: Seat) -> Row {
  claim result.site == seat.site.id and is_true_of(result.outcome, seat)
  claim result.kw == (seat.request()?.kw else seat.site.capacity_kw)

  Row {
    site: seat.site.id,
    kw: seat.request()?.kw else seat.site.capacity_kw,
    outcome: outcome_of(seat),
  }
}

fn rows_of(call: Call) -> List<Row> {
  // Each site has one row, and the committed ones add up to the total that the report gives.
  claim is_permutation(result, call.seats.map(seat => row_of(seat)))
  claim result.sum(row => if row.outcome is :committed { row.kw } else { 0 }) == call.committed_kw()

  rows = call.seats.map(seat => row_of(seat))
  rows.sorted_by(row => Int(row.outcome))
}

fn untold_count(call: Call) -> Int {
  claim result == rows_of(call)
    .count(row => row.outcome is :untold_released | :untold_unanswered | :untold_declined)

  call.seats.count(seat => seat.is_unsettled())
}

fn unanswered_kw(call: Call) -> i128 {
  claim result == call.seats.sum(seat => match seat.request() {
    some(Request { status: :asked | :withdrawn, kw, .. }) => kw
    else => 0
  })

  call.seats
    .map(seat => row_of(seat))
    .filter(row => row.outcome is :unanswered | :untold_unanswered)
    .sum(row => i128(row.kw))
}

fn released_kw(call: Call) -> i128 {
  claim result == call.seats.sum(seat => match seat.request() {
    some(Request { status: :releasing | :released | :released_after_start, kw, .. }) => kw
    else => 0
  })

  call.seats
    .map(seat => row_of(seat))
    .filter(row => row.outcome is :untold_released | :released | :released_too_late)
    .sum(row => i128(row.kw))
}

pub fn text(call: Call) -> Text {
  claim call.ending is some(reason)
    and result.starts_with(
      "{heading(call.terms.name, reason)}\n"
        + "Target: {call.terms.target_kw} kW\n"
        + "Committed: {call.committed_kw()} kW\n"
        + "Unanswered: {unanswered_kw(call)} kW\n"
        + "Shortfall: {call.shortfall_kw()} kW\n"
        + if reason is :release { "Released: {released_kw(call)} kW\n" } else { "" }
    )

  ending = call.ending else panic("a call is only reported once it has closed")
  rows = rows_of(call)

  var report = "{heading(call.terms.name, ending)}\n"
  report += "Target: {call.terms.target_kw} kW\n"
  report += "Committed: {call.committed_kw()} kW\n"
  report += "Unanswered: {unanswered_kw(call)} kW\n"
  report += "Shortfall: {call.shortfall_kw()} kW\n"
  if ending is :release { report += "Released: {released_kw(call)} kW\n" }

  cells: List<List<Text>> = rows.map(row => [row.site, "{row.kw} kW", row.outcome.label])
  if not cells.is_empty() {
    report += "\n" + unicode.format_table(cells, [:left, :right])
  }

  if untold_count(call) > 0 {
    report += "\n{untold_count(call).with_noun("site", "sites")} couldn't be told, and may still cut.\n"
    report += if ending is :release {
      "To tell them, run this again.\n"
    } else {
      "To tell them without booking any more, run this call again with a --deadline that has passed.\n"
    }
  }

  if not call.unreleased.is_empty() {
    report += "\nThe release couldn't be saved for: {call.unreleased.sorted().join(", ")}.\n"
    report += "They're still committed. To release them, run this again.\n"
  }

  if not call.unsaved.is_empty() {
    report += "\nThe history is out of date for: {call.unsaved.sorted().join(", ")}.\n"
    report += "Running this call again would withdraw any booking among them.\n"
  }

  report
}

pub fn exit_code(call: Call) -> u8 {
  spec needs_attention = not call.unsaved.is_empty()
    or not call.unreleased.is_empty()
    or any seat in call.seats { seat.status() is some(:asked | :declining | :releasing) }
  claim match result {
    0 => not needs_attention and call.committed_kw() >= call.terms.target_kw
    1 => not needs_attention and call.committed_kw() < call.terms.target_kw
    3 => needs_attention
    else => false
  }

  if untold_count(call) > 0 or not call.unsaved.is_empty() or not call.unreleased.is_empty() {
    return 3
  }

  if call.shortfall_kw() > 0 { 1 } else { 0 }
}
