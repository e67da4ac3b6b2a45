// drcall: the command line, and the start and end of a call.
import cli
import client
import io
import sockets { Signals }
import tasks
import time { Timestamp }
import uuid
import web
import ./calls { Call }
import ./coordinator
import ./dispatch { Service }
import ./history { History }
import ./places { Places }
import ./records { Record }
import ./report
import ./requests { Period }
import ./resuming
import ./roster { Kilowatts, Roster, SiteId }
import ./terms { Need, Terms }

// The workers' claims are about these functions, so nothing may go around them.
claim never uses files except [files.read, History.open, History.save, History.sync]
claim never uses Http except [Service.ask, Service.withdraw]
claim never uses coordinator.Worker.run except [coordinator.run_pool]
claim never uses Service.ask except [coordinator.Worker.run]
claim never uses Service.withdraw except [coordinator.Worker.run]
claim never uses History.save except [coordinator.Worker.run, coordinator.save_and_release]

// A name can come to mean another folder, so files are only changed through an open one.
claim never uses files except [
  files.read,
  io.Folder.open_to_edit,
  io.Folder.lock,
  io.Folder.save,
  io.Folder.sync,
]

// Asks the sites on a roster to cut their electricity use, through the service at DISPATCH_URL,
// whose token is in DISPATCH_TOKEN. Times are written as in 2027-03-01T14:00:00Z.
// A call needs --target, --deadline, --start and --end. To call it off, lower it or end it early,
// give --release-to in place of those.
data Options {
  roster: cli.File,  // a JSON list of sites
  name: Name,  // the call's name: run it again with the same one to resume it
  target: Kilowatts?,  // the reduction that's needed
  deadline: Timestamp?,  // the last moment at which an acceptance counts
  start: Timestamp?,  // when the reduction starts
  end: Timestamp?,  // when it ends
  release_to: Need?,  // release bookings, down to what the call still needs
  history: cli.File,  // the folder that keeps the rest history
  rotate: Bool,  // ask the sites with the fewest turns in 30 days first, and reserves still last
  patience: Wait?,  // the wait for a silent site: a quarter of the time left when asked, up to 2m
  grace: Wait = 30s,  // how long to keep trying to tell sites that the call is over
  parallel: Count = 16,  // how many sites to contact at once
}
  where release_to is not none or target is not none, "--target is needed",
    release_to is not none or deadline is not none, "--deadline is needed",
    release_to is not none or start is not none, "--start is needed",
    release_to is not none or end is not none, "--end is needed",
    release_to is none
      or (target, deadline, start, end, patience) is (none, none, none, none, none),
    "--release-to can't be given with --target, --deadline, --start, --end or --patience",
    release_to is none or not rotate,
    "--rotate can't be given with --release-to, since a release asks nobody",
    if (deadline, start) is (some(last), some(first)) { last <= first },
    "--deadline is after --start",
    if (start, end) is (some(first), some(last)) { first.moment() < last.moment() },
    "--end isn't after --start"

type Name = Text
  where not it.is_blank() and not it.chars.any(c => c.is_unsafe_to_print()), "must be printable"

type Wait = Duration where it > 0s, "must be more than 0s"
type Count = Int where it >= 1, "must be at least 1"

Options is cli.Cli {
  roster as "ROSTER"
  target as "--target KW"
  deadline as "--deadline TIME"
  start as "--start TIME"
  end as "--end TIME"
  release_to as "--release-to KW"
  history as "--history FOLDER"
  patience as "--patience WAIT"
  grace as "--grace WAIT"
}

data BadRoster { problem: LogLine }

BadRoster is Shown {
  fn text(self) -> LogLine { "can't use the roster: {@problem}" }
}

fn Options.terms(self, history: Map<SiteId, Record>, now: Moment) -> Terms {
  (target_kw, deadline, period) = match (@release_to, @target, @deadline, @start, @end) {
    // A release asks nobody, so its deadline has long passed.
    (some(need), _, _, _, _) =>
      (need, Moment.epoch(), resuming.period_to_release(@name, history, now))
    (none, some(target), some(deadline), some(start), some(end)) =>
      (target, deadline.moment(), Period { start: start.moment(), end: end.moment() })
    else => panic("the options are those of a release or of a call")
  }

  Terms {
    name: @name,
    target_kw,
    deadline,
    period,
    patience: @patience,
    grace: @grace,
    rotates: @rotate,
  }
}

fn read_roster(path: Path) -> Roster {
  roster.parse(io.read(path)) catch e { fail BadRoster { problem: "{e}" } }
}

// Returns the exit code.
fn print_report(call: Call) -> u8 {
  claim if io.write_stdout returned _ {
    io.printed() == report.text(call).bytes and result == report.exit_code(call)
  } else {
    io.write_stdout failed _ and result == 3
  }

  io.write_stdout(report.text(call)) catch e {
    return io.report(3, "drcall: the report was lost: {e}")
  }

  report.exit_code(call)
}

fn run(options: Options) -> u8 {
  // The call is the one that the operator asked for, with all of the history.
  claim before Call.new(terms, _, _, _, _) {
    terms.name == options.name
      and terms.grace == options.grace
      and terms.patience == options.patience
      and terms.rotates == options.rotate
      and if options.release_to is some(need) {
        terms.target_kw == need
      } else {
        options.target == terms.target_kw
          and options.deadline?.moment() == terms.deadline
          and options.start?.moment() == terms.period.start
          and options.end?.moment() == terms.period.end
      }
  }

  claim before Call.new(_, _, _, records, _) {
    last History.load returned loaded and identical(records, loaded)
  }

  claim before Call.new(_, _, listed, _, _) {
    last read_roster returned parsed and identical(listed, parsed)
  }

  claim before coordinator.release(call, _) {
    options.release_to is not none and last Call.new returned fresh and identical(call, fresh)
  }

  claim before coordinator.carry_out(call, _, _, given) {
    last Places.new returned fitted
      and given == fitted
      and given.wanted == options.parallel
      and if options.release_to is none {
        last Call.new returned fresh and identical(call, fresh)
      } else {
        last coordinator.release returned lowered and identical(call, lowered)
      }
  }

  claim before coordinator.carry_out(_, _, _, _) {
    last Call.new returned fresh and if fresh.has_untold_release() { History.sync returned _ }
  }

  // The exit code 2 comes from a failure here, and promises that nobody was contacted and nothing
  // was changed.
  claim if fails {
    coordinator.carry_out never called and coordinator.release never called
  }

  claim before print_report(call) {
    any coordinator.carry_out returned closed { identical(call, closed) }
  }

  service = Service.from_env()
  sites = read_roster(options.roster.path())

  // A run that's been stopped still needs all of the history, to find its open requests.
  (places, history, call) = tasks.uncanceled(forever, () => prepare(options, sites))
  closed = if options.release_to is none {
    coordinator.carry_out(call, service, history, places)
  } else {
    // All of a release is winding down, so a signal has nothing to stop.
    tasks.uncanceled(forever, () => {
      coordinator.carry_out(coordinator.release(call, history), service, history, places)
    })
  }

  tasks.uncanceled(forever, () => print_report(closed))
}

fn prepare(options: Options, sites: Roster) -> (Places, History, Call) {
  places = Places.new(options.parallel)
  history = History.open(options.history.path())
  run_id = "{uuid.v4(Random.bytes(16))}"
  records = history.load()
  now = coordinator.now()
  call = Call.new(options.terms(records, now.date), run_id, sites, records, now)

  // A power cut mustn't bring a booking back once its site has been told of an earlier run's
  // release.
  if call.has_untold_release() { history.sync() }

  (places, history, call)
}

fn main() -> u8 {
  // Nothing is read until signals are being caught.
  claim before read_roster(_) { Signals.catch called }
  claim before History.open(_) { Signals.catch called }

  options = cli.read<Options>("drcall") catch e { return cli.report(e) }

  // The workers log failed contacts themselves.
  with Http = client.new_pool(quiet: true) {
    // Winding down has its own time limit, so a signal needs none. A failure is caught inside, or
    // the signal would take the place of its exit code.
    (exit_code, _) = sockets.until_signal([:int, :term, :hup], forever, () => {
      run(options) catch e { io.report(2, "drcall: {e}") }
    })

    exit_code
  }
}
