// drcall: the command line, and the start and end of a call.
import cli
import client
import io
import sockets { Signals }
import tasks
import time { Timestamp }
import uuid
import web
import ./calls { Call }
import ./coordinator
import ./dispatch { Service }
import ./history { History }
import ./places { Places }
import ./records { Record }
import ./report
import ./requests { Period }
import ./resuming
import ./roster { Kilowatts, Roster, SiteId }
import ./terms { Need, Search, Terms }

// The workers' claims are about these functions, so nothing may go around them.
claim never uses files except [files.read, History.open, History.save, History.sync]
claim never uses Http except [Service.ask, Service.withdraw]
claim never uses coordinator.Worker.run except [coordinator.run_pool]
claim never uses Service.ask except [coordinator.Worker.run]
claim never uses Service.withdraw except [coordinator.Worker.run]
claim never uses History.save except [coordinator.Worker.run, coordinator.save_and_release]

// A name can come to mean another folder, so files are only changed through an open one.
claim never uses files except [
  files.read,
  io.Folder.open_to_edit,
  io.Folder.lock,
  io.Folder.save,
  io.Folder.sync,
]

// Asks the sites on a roster to cut their electricity use, through the service at DISPATCH_URL,
// whose token is in DISPATCH_TOKEN. Times are written as in 2027-03-01T14:00:00Z.
// A call needs --target, --deadline, --start and --end. To call it off, lower it or end it early,
// give --release-to in place of those.
data Options {
  roster: cli.File,  // a JSON list of sites
  name: Name,  // the call's name: run it again with the same one to resume it
  target: Kilowatts?,  // the reduction that's needed
  deadline: Timestamp?,  // the last moment at which an acceptance counts
  start: Timestamp?,  // when the reduction starts
  end: Timestamp?,  // when it ends
  release_to: Need?,  // release bookings, down to what the call still needs
  history: cli.File,  // the folder that keeps the rest history
  rotate: Bool,  // ask the sites with the fewest turns in 30 days first, and reserves still last
  patience: Wait?,  // the wait for a silent site: a quarter of the time left when asked, up to 2m
  grace: Wait = 30s,  // how long to keep trying to tell sites that the call is over
  parallel: Count = 16,  // how many sites to contact at once
}

type Name = Text
  where not it.is_blank() and not it.chars.any(c => c.is_unsafe_to_print()), "must be printable"

type Wait = Duration where it > 0s, "must be more than 0s"
type Count = Int where it >= 1, "must be at least 1"

Options is cli.Cli {
  roster as "ROSTER"
  target as "--target KW"
  deadline as "--deadline TIME"
  start as "--start TIME"
  end as "--end TIME"
  release_to as "--release-to KW"
  history as "--history FOLDER"
  patience as "--patience WAIT"
  grace as "--grace WAIT"
}

// The two forms of the command, each with the options that only it takes.
type Form = call(target_kw: Kilowatts, period: Period, search: Search) | release(need_kw: Need)

fn misuse(problem: LogLine) -> cli.Error { cli.invalid("drcall", problem) }

// Fails unless the options are those of just one form.
fn Options.form(self) -> Form {
  claim if succeeds { result.is_given_by(self) }

  if @release_to is some(need_kw) {
    if (@target, @deadline, @start, @end, @patience) is not (none, none, none, none, none) {
      fail misuse(
        "--release-to can't be given with --target, --deadline, --start, --end or --patience"
      )
    }

    if @rotate {
      fail misuse("--rotate can't be given with --release-to, since a release asks nobody")
    }

    return :release(need_kw)
  }

  target_kw = @target else fail misuse("--target is needed")
  deadline = @deadline else fail misuse("--deadline is needed")
  start = @start else fail misuse("--start is needed")
  end = @end else fail misuse("--end is needed")
  if deadline > start { fail misuse("--deadline is after --start") }
  if end.moment() <= start.moment() { fail misuse("--end isn't after --start") }

  period = Period { start: start.moment(), end: end.moment() }
  :call(target_kw, period, Search {
    deadline: deadline.moment(),
    patience: @patience,
    rotates: @rotate,
  })
}

spec fn Form.is_given_by(self, options: Options) -> Bool {
  match self {
    :call(target_kw, period, search) => options.release_to is none
      and options.target == target_kw
      and options.start?.moment() == period.start
      and options.end?.moment() == period.end
      and options.deadline?.moment() == search.deadline
      and options.patience == search.patience
      and options.rotate == search.rotates
      and search.deadline <= period.start
    :release(need_kw) => options.release_to == need_kw
      and (options.target, options.deadline, options.start, options.end, options.patience)
        is (none, none, none, none, none)
      and not options.rotate
  }
}

data BadRoster { problem: LogLine }

BadRoster is Shown {
  fn text(self) -> LogLine { "can't use the roster: {@problem}" }
}

fn Options.terms(self, form: Form, records: Map<SiteId, Record>, now: Moment) -> Terms {
  match form {
    :call(target_kw, period, search) => Terms {
      name: @name,
      target_kw,
      period,
      grace: @grace,
      search,
    }
    :release(need_kw) => Terms {
      name: @name,
      target_kw: need_kw,
      period: resuming.period_to_release(@name, records, now),
      grace: @grace,
      search: none,
    }
  }
}

fn read_roster(path: Path) -> Roster {
  roster.parse(io.read(path)) catch e { fail BadRoster { problem: "{e}" } }
}

// Returns the exit code.
fn print_report(call: Call) -> u8 {
  claim if io.write_stdout returned _ {
    io.printed() == report.text(call).bytes and result == report.exit_code(call)
  } else {
    io.write_stdout failed _ and result == 3
  }

  io.write_stdout(report.text(call)) catch e {
    return io.report(3, "drcall: the report was lost: {e}")
  }

  report.exit_code(call)
}

fn run(options: Options, form: Form) -> u8 {
  proved require form.is_given_by(options)

  // The call is the one that the operator asked for, with all of the history.
  claim before Call.new(terms, _, _, _, _) {
    terms.name == options.name and terms.grace == options.grace and match form {
      :call(target_kw, period, search) =>
        terms.target_kw == target_kw and terms.period == period and terms.search == search
      :release(need_kw) => terms.target_kw == need_kw and terms.search is none
    }
  }

  claim before Call.new(_, _, _, records, _) {
    last History.load returned loaded and identical(records, loaded)
  }

  claim before Call.new(_, _, listed, _, _) {
    last read_roster returned parsed and identical(listed, parsed)
  }

  claim before coordinator.release(call, _) {
    form is :release(_) and last Call.new returned fresh and identical(call, fresh)
  }

  claim before coordinator.carry_out(call, _, _, given) {
    last Places.new returned fitted
      and given == fitted
      and given.wanted == options.parallel
      and if form is :call(_, _, _) {
        last Call.new returned fresh and identical(call, fresh)
      } else {
        last coordinator.release returned lowered and identical(call, lowered)
      }
  }

  claim before coordinator.carry_out(_, _, _, _) {
    last Call.new returned fresh and if fresh.has_untold_release() { History.sync returned _ }
  }

  // The exit code 2 comes from a failure here, and promises that nobody was contacted and nothing
  // was changed.
  claim if fails {
    coordinator.carry_out never called and coordinator.release never called
  }

  claim before print_report(call) {
    any coordinator.carry_out returned closed { identical(call, closed) }
  }

  service = Service.from_env()
  sites = read_roster(options.roster.path())

  // A run that's been stopped still needs all of the history, to find its open requests.
  (places, history, call) = tasks.uncanceled(forever, () => prepare(options, form, sites))
  closed = match form {
    :call(_, _, _) => coordinator.carry_out(call, service, history, places)
    // All of a release is winding down, so a signal has nothing to stop.
    :release(_) => tasks.uncanceled(forever, () => {
      coordinator.carry_out(coordinator.release(call, history), service, history, places)
    })
  }

  tasks.uncanceled(forever, () => print_report(closed))
}

fn prepare(options: Options, form: Form, sites: Roster) -> (Places, History, Call) {
  places = Places.new(options.parallel)
  history = History.open(options.history.path())
  run_id = "{uuid.v4(Random.bytes(16))}"
  records = history.load()
  now = coordinator.now()
  call = Call.new(options.terms(form, records, now.date), run_id, sites, records, now)

  // A power cut mustn't bring a booking back once its site has been told of an earlier run's
  // release.
  if call.has_untold_release() { history.sync() }

  (places, history, call)
}

fn main() -> u8 {
  // Nothing is read until signals are being caught.
  claim before read_roster(_) { Signals.catch called }
  claim before History.open(_) { Signals.catch called }

  options = cli.read<Options>("drcall") catch e { return cli.report(e) }
  form = options.form() catch e { return cli.report(e) }

  // The workers log failed contacts themselves.
  with Http = client.new_pool(quiet: true) {
    // Winding down has its own time limit, so a signal needs none. A failure is caught inside, or
    // the signal would take the place of its exit code.
    (exit_code, _) = sockets.until_signal([:int, :term, :hup], forever, () => {
      run(options, form) catch e { io.report(2, "drcall: {e}") }
    })

    exit_code
  }
}
