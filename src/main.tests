// These tests run the real main against a fake service, on a simulated network, disk and clock.
// Each begins on 2027-03-01 at 09:00 UTC.
import json
import tasks
import unix { Process }
import server/scenarios {
  CommandResult, HostProcess, PeerResponse, Peers, checkpoint, main_host, move_clock, peer_address,
  power_loss, read_file, run_command, set_disk_fault, set_peer, start_command, wait, write_file,
}
import ./end_to_end/helpers/commands { Command, from_now, release_to }
import ./end_to_end/helpers/checks {
  expect_settled_by, expect_truthful, files_in, has_totals, reported, run_idle,
}
import ./end_to_end/helpers/drawn { Conduct, Seconds, SiteCount, Target, Workers }
import ./end_to_end/helpers/scenes {
  call_all, heat_ids, heat_sites, numbered_ids, slow_sites, start_and_kill, with_heat, with_sites,
  write_equal_roster, write_slow_roster,
}
import ./fake_service { FakeService, Habit }
import ./requests { Reply, Request, Status }
import ./roster { Minutes, Site }
import ./samples { at, noon_request, record_of, regular, reserve }

with scenarios, Peers = FakeService.new()

const roster_file = `
  [
    {"id": "mill", "capacity_kw": 300, "rest_minutes": 120},
    {"id": "dairy", "capacity_kw": 200, "rest_minutes": 120},
    {"id": "quarry", "capacity_kw": 250, "rest_minutes": 120, "reserve": true},
    {"id": "rink", "capacity_kw": 100, "rest_minutes": 120, "reserve": true}
  ]
  `

pub fn with_service(scene: fn()) {
  variables: [Str] = ["DISPATCH_URL={peer_address("dispatch")}", "DISPATCH_TOKEN=placeholder-token"]
  scenarios.run(
    main,
    autostart: false,
    settings: variables,
    files: [("roster.json", roster_file), ("history/README", "")],
    scene,
  )
}

// ## A call

test "nobody is asked if the command line, the roster or the history is unusable" {
  with_service(() => {
    write_file("bad.json", `[{"id": "mill"}]`)
    write_file("twice.json", json.encode([regular("mill", 300), reserve("mill", 200)]))
    write_file("damaged/rink.json", "[")
    (command, message) = each(
      (Command { target: 0 }, "--target"),
      (Command { target: none }, "--target is needed (see --help)"),
      (Command { deadline: none }, "--deadline is needed"),
      (Command { start: none }, "--start is needed"),
      (Command { end: none }, "--end is needed"),
      (Command { name: "' '" }, "--name"),
      (Command { options: "--parallel 0" }, "--parallel"),
      (Command { deadline: at("12:01") }, "--deadline is after --start"),
      (Command { end: at("12:00") }, "--end isn't after --start"),
      (Command { roster: "bad.json" }, "can't use the roster"),
      (Command { roster: "twice.json" }, "is listed twice"),
      (Command { history: "histroy" }, "doesn't exist"),
      (Command { history: "damaged" }, "rink.json is damaged"),
    )
    run = command.run()
    expect run.exit_code == 2 and run.stderr.contains(message) and Peers.asked().is_empty()
  })
}

// ## Slow contacts and --parallel

test "asks, polls and withdrawals together use --parallel contacts at once, and no more" {
  with_service(() => {
    (options, most) =
      each(("--parallel 1", 1), ("--parallel 3", 3), ("", 16), ("--parallel 99", 20))
    write_slow_roster(20, 500ms)
    for number in 0..20 { Peers.set_habit("slow-{number}", :ignores) }

    // One worker needs 20 s, since half its contacts are polls.
    wait(at("09:01") - 22s - Clock.now())

    expect Command { target: 200, options }.run().exit_code == 1
    expect Peers.asked().size == 20 and Peers.told() == Peers.asked()
    expect Peers.most_contacts_at_once() == most
  })
}

// Runs a command that has to meet its target, and counts its readings of the date. Work takes no
// simulated time, but each look through the roster begins with one such reading.
fn expect_no_spare_work(command: Command) {
  since = checkpoint()
  began = Clock.monotonic()
  earlier = Clock.now.calls.size
  expect command.run().exit_code == 0

  // A contact takes one to be chosen and one to be heard, and a look may follow each. Sending
  // and serving it take two more.
  for_contacts = 6 * since.outgoing_calls("").size
  for_keeping_watch = (Clock.monotonic() - began) / 100ms
  for_start_and_end = 5
  expect Clock.now.calls.size - earlier <= for_contacts + for_keeping_watch + for_start_and_end
}

type SparePlaces = Int where 1 <= it <= 200
type FewSeconds = Int where 0 <= it <= 4

test "places that aren't needed add no work to a call or a release" (
  needed: SiteCount,
  spare: SparePlaces,
  answer_seconds: FewSeconds,
  lag_seconds: FewSeconds,
) {
  set_time_limit(120s)
  ids = numbered_ids(needed + spare)
  with_sites(ids, () => {
    for site in ids[..needed] {
      Peers.set_habit(site, :accepts(1s * answer_seconds))
      Peers.set_lag(site, 1s * lag_seconds)
    }

    expect_no_spare_work(Command {
      target: 100 * needed,
      deadline: from_now(1m),
      options: "--parallel {ids.size}",
    })

    expect_no_spare_work(release_to(0, options: "--parallel {ids.size}"))
  })
}

test "however high --parallel is, few requests are waiting for the disk when a call closes" {
  set_time_limit(120s)
  with_sites(numbered_ids(300), () => {
    (is_stopped, places) = (each(false, true), each(65, 300))
    set_disk_fault(:slow(1s))
    time_left = if is_stopped { 20s } else { 1s }
    process = Command {
      target: 30_000,
      deadline: from_now(time_left),
      options: "--parallel {places}",
    }.launch()

    wait(1s)
    if is_stopped { process.signal(:term) }

    expect process.wait_for_exit(10s) == 1 and Peers.standing().is_empty()
    expect Peers.asked().size == 64
  })
}

// The simulated machine has no list of open files, so 25 support one place, and each 3 more
// another.
fn run_with_file_limit(limit: Int, command: Command) -> CommandResult {
  Process.resource_limit.answer_next(:ok(limit, limit))
  command.run()
}

test "a run uses the places that the limit on open files allows, and logs it if it could use more" {
  with_service(() => {
    (limit, parallel, most, is_logged) =
      each((25, 2, 1, true), (36, 9, 4, true), (36, 4, 4, false), (40, 99, 6, false))
    write_slow_roster(6, 500ms)
    for command in [Command { target: 60 }, release_to(0)] {
      run = run_with_file_limit(limit, Command { ..command, options: "--parallel {parallel}" })
      expect run.exit_code == 0 and Peers.most_contacts_at_once() == most
      expect run.stderr.count("places in use") == if is_logged { 1 } else { 0 }
      expect run.stderr.contains("places in use: {most},") == is_logged
    }
  })
}

test "sites that a run can't contact don't count as places that it could use" {
  with_heat(() => {
    run = run_with_file_limit(
      25,
      each(release_to(600), Command { target: 750 }, Command { name: "resting" }),
    )
    expect run.exit_code is 0 | 1 and not run.stderr.contains("places in use")
  })
}

test "a run can't start if the limit on open files doesn't support one place" {
  with_heat(() => {
    Process.resource_limit.answer_next(:ok(24, 24))
    run = run_idle(each(release_to(0), Command {
      name: "next",
      deadline: at("11:00"),
      start: at("20:00"),
      end: at("21:00"),
    }))

    expect run.exit_code == 2 and run.stdout.is_empty()
    expect run.stderr.contains("the limit on open files is 24, and one --parallel place needs 25")
  })
}

// ## Rotating
// Days are counted from Monday, 1 March.

test "--help gives --rotate" {
  with_service(() => { expect run_command("--help").stdout.contains("--rotate") })
}

// ## Taking up where the last run left off

// Runs a command that leaves a site untold. Returns its report, and each contact's site in order.
fn run_untold(command: Command) -> (Text, List<Text>) {
  since = checkpoint()
  began = Clock.monotonic()
  run = command.run()
  expect run.exit_code == 3 and Clock.monotonic() - began < 36s
  (run.stdout, since.outgoing_calls("").map(call => Text(call.text.split('/').get(2) else "")))
}

test "a released site behind 96 that hang is told by the second run" {
  set_time_limit(120s)
  others = numbered_ids(96)
  with_sites(others + ["mill"], () => {
    expect Command { target: 9700, deadline: from_now(20s) }.run().exit_code == 0
    for site in others { Peers.set_lag(site, 6s) }

    _ = run_untold(release_to(0))
    (report, _) = run_untold(release_to(0))
    expect reported(report, "released, and told") == ["mill"]
    expect reported(report, "released, and NOT TOLD").size == 96
    expect reported(
      Command { name: "next", target: 100, deadline: from_now(20s) }.run().stdout,
      "committed",
    ) == ["mill"]
  })
}

test "a killed call's site behind 96 that hang is told by the second run" {
  set_time_limit(120s)
  others = numbered_ids(96)
  with_sites(others + ["mill"], () => {
    for site in others { Peers.set_habit(site, :ignores) }
    Peers.set_habit("mill", :accepts(2s))
    process = Command { target: 9700, deadline: from_now(20s) }.launch()
    wait(900ms)
    process.signal(:kill)
    wait(2s)
    expect Peers.asked().size == 97 and Peers.booked() == ["mill"]
    for site in others { Peers.set_lag(site, 6s) }

    _ = run_untold(Command { target: 9700, deadline: from_now(-1s) })
    (report, _) = run_untold(Command { target: 9700, deadline: from_now(-1s) })
    expect reported(report, "accepted but not counted, and told that it's declined") == ["mill"]
  })
}

test "each run starts with the site that was tried longest ago" {
  ids: List<SiteId> = ["mill", "dairy", "quarry"]
  with_sites(ids, () => {
    expect Command { target: 300, deadline: from_now(20s) }.run().exit_code == 0
    for site in ids { Peers.set_lag(site, 6s) }

    command = release_to(0, options: "--parallel 1 --grace 2s")
    for site in ["mill", "dairy", "quarry", "mill"] { expect run_untold(command).1 == [site] }

    Peers.set_lag("dairy", 0s)
    (report, contacted) = run_untold(command)
    expect contacted == ["dairy", "quarry"] and reported(report, "released, and told") == ["dairy"]
  })
}

test "a try that's saved doesn't change what the next run reports" {
  with_sites(["mill"], () => {
    Peers.set_lag("mill", 3s)
    process = Command { target: 100, deadline: from_now(2s), options: "--grace 2s" }.launch()
    wait(1s)
    Peers.set_lag("mill", 6s)
    expect process.wait_for_exit(10s) == 3 and process.stdout().contains("accepted but not counted")

    (report, _) =
      run_untold(Command { target: 100, deadline: from_now(-1s), options: "--grace 2s" })
    expect reported(report, "unanswered, and NOT TOLD") == ["mill"]
  })
}

// Leaves a request open with each site, or else an untold release. Nothing has tried to tell them.
fn leave_untold(ids: [SiteId], is_released: Bool) {
  status = if is_released { Status.releasing } else { Status.asked }
  record = record_of(Request { ..noon_request(status), call: "heat" })
  for site in ids { write_file("history/{site}.json", json.encode(record)) }
}

type Form = release | past_deadline | still_open
type Grace = Int where 1 <= it <= 16
type MinutesPastNine = Int where 0 <= it <= 70

// The date may have been set back or forward since the last run.
data Rerun { form: Form, minutes_past_nine: MinutesPastNine }
type Reruns = List<(Rerun, Grace, Bool)> where it.size <= 5

// Sets the date, and returns the command.
fn Rerun.prepare(self, take options: Text) -> Command {
  move_clock(at("09:00") + 1m * @minutes_past_nine - Clock.now())
  match @form {
    :release => release_to(0, options: options)
    :past_deadline => Command { target: 100, deadline: from_now(-1s), options }
    :still_open => Command { target: 100, deadline: from_now(3s), options }
  }
}

test "a run tries each site once before it retries any, starting with those tried longest ago" (
  site_count: SiteCount,
  is_released: Bool,
  reruns: Reruns,
) {
  set_time_limit(120s)
  ids = numbered_ids(site_count)
  with_sites(ids, () => {
    leave_untold(ids, is_released)
    for site in ids { Peers.set_lag(site, 6s) }

    var waiting: List<Text> = ids.map(site => Text(site))
    for (rerun, grace_seconds, is_disk_full) in reruns {
      set_disk_fault(if is_disk_full { :full } else { :ok }, optional: true)
      (report, contacted) = run_untold(rerun.prepare("--parallel 1 --grace {grace_seconds}s"))
      expect not contacted.is_empty() and not report.contains("history")
      expect contacted.first_items(site_count) == waiting.first_items(contacted.size)
      if is_disk_full { continue }

      for site in contacted { waiting = waiting.filter(other => other != site) + [site] }
    }
  })
}

test "running a command again sooner or later tells every site that can be reached" (
  hangs: [Bool; 5],
  is_released: Bool,
  workers: Workers,
  reruns: [Rerun; 5],
) {
  set_time_limit(120s)
  ids = numbered_ids(hangs.size)
  with_sites(ids, () => {
    leave_untold(ids, is_released)
    for number, site in ids {
      Peers.set_habit(site, :refuses(0s))
      if hangs[number] { Peers.set_lag(site, 6s) }
    }

    var report = ""
    for rerun in reruns {
      report = rerun.prepare("--parallel {workers} --grace 1s").run().stdout
    }

    for number, site in ids {
      expect reported(report, "NOT TOLD").has(site) == hangs[number]
    }
  })
}
