// What the end-to-end tests read from a run, and what they expect of many.
import io
import server/scenarios { CommandResult, Peers, checkpoint, main_host }
import /src/fake_service { FakeService }
import ./commands { Command }

with scenarios, Peers = FakeService.new()

// Returns the sites whose row in the report has these words.
pub fn reported(report: Str, words: Str) -> List<Text> {
  rows = report.lines().filter(row => row.contains(" kW  ") and row.contains(words))
  rows.map(row => Text(row.cut(' ').0)).sorted()
}

pub fn has_totals(report: Str, committed: Int, shortfall: Int, released: Int) -> Bool {
  report.contains(
    "Committed: {committed} kW\nUnanswered: 0 kW\nShortfall: {shortfall} kW\nReleased: {released} kW\n"
  )
}

// Returns the name and the contents of each file in the folder.
pub fn files_in(folder: Path) -> List<(Text, Text)> {
  main_host().run_function(() => {
    io.list_names(folder).map(name => (name, io.read_text("{folder}/{name}")))
  })
}

// Runs a command that mustn't contact anybody, or change the history.
pub fn run_idle(command: Command) -> CommandResult {
  since = checkpoint()
  files = files_in("history")
  run = command.run()
  expect since.outgoing_calls("").is_empty() and files_in("history") == files
  run
}

// A run that was killed, or couldn't start, has no report to check.
pub fn expect_truthful(run: CommandResult) {
  if run.stdout.is_empty() { return }

  committed = reported(run.stdout, "committed")
  expect committed.all(site => Peers.booked().has(site))
  if run.exit_code != 3 { expect Peers.standing() == committed }
}

// Runs the call again once the faults are over, after which nothing may be left open.
pub fn expect_settled_by(command: Command) {
  run = command.run()
  expect run.exit_code == if run.stdout.contains("Shortfall: 0 kW") { 0 } else { 1 }
  expect Peers.booked() == reported(run.stdout, "committed") and Peers.standing() == Peers.booked()
}
