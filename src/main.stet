// drcall: the command line, and the start and end of a call.
import cli
import client
import io
import sockets
import tasks
import time { Timestamp }
import uuid
import web
import ./calls { Call, Terms }
import ./coordinator
import ./dispatch { Service }
import ./history { History }
import ./report
import ./requests { Period }
import ./roster { Kilowatts, Roster }

// The workers' claims are about these functions, so nothing may go around them.
claim never uses files except [files.read, History.open, History.save]
claim never uses Http except [Service.ask, Service.withdraw]
claim never uses Service.ask except [coordinator.Worker.run]
claim never uses Service.withdraw except [coordinator.Worker.run]
claim never uses History.save except [coordinator.Worker.run]

// Asks the sites on a roster to cut their electricity use, through the service at DISPATCH_URL,
// whose token is in DISPATCH_TOKEN. Times are written as in 2027-03-01T14:00:00Z.
data Options {
  roster: cli.File,  // a JSON list of sites
  name: Name,  // the call's name: run it again with the same one to resume it
  target: Kilowatts,  // the reduction that's needed
  deadline: Timestamp,  // the last moment at which an acceptance counts
  start: Timestamp,  // when the reduction starts
  end: Timestamp,  // when it ends
  history: cli.File,  // the folder that keeps the rest history
  patience: Wait?,  // the wait for a silent site: a quarter of the time left when asked, up to 2m
  grace: Wait = 30s,  // how long to keep trying to tell sites that the call is over
  parallel: Count = 16,  // how many sites to contact at once
}
  where deadline <= start, "--deadline is after --start",
    start.moment() < end.moment(), "--end isn't after --start"

type Name = Text
  where not it.is_blank() and not it.chars.any(c => c.is_unsafe_to_print()), "must be printable"

type Wait = Duration where it > 0s, "must be more than 0s"
type Count = Int where it >= 1, "must be at least 1"

Options is cli.Cli {
  roster as "ROSTER"
  target as "--target KW"
  deadline as "--deadline TIME"
  start as "--start TIME"
  end as "--end TIME"
  history as "--history FOLDER"
  patience as "--patience WAIT"
  grace as "--grace WAIT"
}

data BadRoster { problem: LogLine }

BadRoster is Shown {
  fn text(self) -> LogLine { "can't use the roster: {@problem}" }
}

fn Options.terms(self) -> Terms {
  Terms {
    name: @name,
    target_kw: @target,
    deadline: @deadline.moment(),
    period: Period { start: @start.moment(), end: @end.moment() },
    patience: @patience,
    grace: @grace,
  }
}

fn read_roster(path: Path) -> Roster {
  roster.parse(io.read(path)) catch e { fail BadRoster { problem: "{e}" } }
}

// Returns the exit code.
fn print_report(call: Call) -> u8 {
  claim if io.write_stdout returned _ {
    io.printed() == report.text(call).bytes and result == report.exit_code(call)
  } else {
    io.write_stdout failed _ and result == 3
  }

  io.write_stdout(report.text(call)) catch e {
    return io.report(3, "drcall: the report was lost: {e}")
  }

  report.exit_code(call)
}

fn run(options: Options) -> u8 {
  // The call is the one that the operator asked for, with all of the history.
  claim before Call.new(terms, _, _, _, _) {
    terms.name == options.name
      and terms.target_kw == options.target
      and terms.deadline == options.deadline.moment()
      and terms.period.start == options.start.moment()
      and terms.period.end == options.end.moment()
      and terms.grace == options.grace
      and terms.patience == options.patience
  }

  claim before Call.new(_, _, _, records, _) {
    last History.load returned loaded and identical(records, loaded)
  }

  claim before Call.new(_, _, listed, _, _) {
    last read_roster returned parsed and identical(listed, parsed)
  }

  claim before coordinator.carry_out(call, _, _, worker_count) {
    last Call.new returned fresh and identical(call, fresh) and worker_count == options.parallel
  }

  // The exit code 2 comes from a failure here, and promises that nobody was contacted.
  claim if fails { coordinator.carry_out never called }

  claim before print_report(call) {
    any coordinator.carry_out returned closed { identical(call, closed) }
  }

  service = Service.from_env()
  sites = read_roster(options.roster.path())
  history = History.open(options.history.path())
  run_id = "{uuid.v4(Random.bytes(16))}"
  records = history.load()
  call = Call.new(options.terms(), run_id, sites, records, coordinator.now())

  // Winding down has its own time limit, so a signal needs none.
  (exit_code, _) = sockets.until_signal([:int, :term, :hup], forever, () => {
    closed = coordinator.carry_out(call, service, history, options.parallel)
    tasks.uncanceled(forever, () => print_report(closed))
  })

  exit_code
}

fn main() -> u8 {
  options = cli.read<Options>("drcall") catch e { return cli.report(e) }

  // The workers log failed contacts themselves.
  with Http = client.new_pool(quiet: true) {
    run(options) catch e { io.report(2, "drcall: {e}") }
  }
}
