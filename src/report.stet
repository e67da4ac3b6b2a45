// What the operator is told at the end of a call.
import unicode
import ./calls { Call, Ending }
import ./requests { Period }
import ./seats { Seat }

// The report lists sites in this order.
table Outcome       | label: Str {
  committed         | "committed"
  untold_unanswered | "unanswered, and NOT TOLD that the call is over"
  untold_declined   | "accepted after the call closed, and NOT TOLD that it's declined"
  unanswered        | "unanswered, and told that the call is over"
  declined          | "accepted after the call closed, and told that it's declined"
  declined_too_late | "accepted after the call closed, and only told after the start"
  refused           | "refused"
  resting           | "resting"
  not_asked         | "not asked"
}

table describe(ending: Ending) -> Str {
  :target_met      => "the target was met"
  :deadline_passed => "the deadline passed"
  :nobody_left     => "there was nobody left to ask"
  :stopped         => "it was stopped"
  :history_failed  => "the history couldn't be saved"
}

fn outcome_of(seat: Seat, period: Period) -> Outcome {
  status = seat.status() else return if seat.can_be_asked(period) { :not_asked } else { :resting }
  match status {
    :committed => :committed
    :asked => :untold_unanswered
    :declining => :untold_declined
    :withdrawn => :unanswered
    :declined => :declined
    :declined_after_start => :declined_too_late
    :refused => :refused
    :unsent => :not_asked
  }
}

data Line { site: Text, kw: Int, outcome: Outcome }

fn lines_of(call: Call) -> List<Line> {
  lines = call.seats.map(seat => Line {
    site: seat.site.id,
    kw: seat.request()?.kw else seat.site.capacity_kw,
    outcome: outcome_of(seat, call.terms.period),
  })

  lines.sorted_by(line => Int(line.outcome))
}

fn untold_count(call: Call) -> Int { call.seats.count(seat => seat.is_unsettled()) }

pub fn text(call: Call) -> Text {
  ending = call.ending else panic("a call is only reported once it has closed")
  lines = lines_of(call)
  unanswered_kw = lines
    .filter(line => line.outcome is :unanswered | :untold_unanswered)
    .sum(line => i128(line.kw))

  var report = "Call {call.terms.name} closed because {describe(ending)}.\n"
  report += "Target: {call.terms.target_kw} kW\n"
  report += "Committed: {call.committed_kw()} kW\n"
  report += "Unanswered: {unanswered_kw} kW\n"
  report += "Shortfall: {call.shortfall_kw()} kW\n"

  rows: List<List<Text>> = lines.map(line => [line.site, "{line.kw} kW", line.outcome.label])
  if not rows.is_empty() { report += "\n" + unicode.format_table(rows, [:left, :right]) }

  if untold_count(call) > 0 {
    report += "\n{untold_count(call).with_noun("site", "sites")} couldn't be told, and may still cut.\n"
    report += "Run this call again to tell them.\n"
  }

  if not call.unsaved.is_empty() {
    report += "\nThe history is out of date for: {call.unsaved.sorted().join(", ")}.\n"
    report += "Running this call again would withdraw any booking among them.\n"
  }

  report
}

pub fn exit_code(call: Call) -> u8 {
  if untold_count(call) > 0 or not call.unsaved.is_empty() { return 3 }
  if call.shortfall_kw() > 0 { 1 } else { 0 }
}
