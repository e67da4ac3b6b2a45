// Rule 14: a --parallel that's too high never fails a save or holds a call up.
import unix { Process }
import server/scenarios { CommandResult, Peers, checkpoint, set_disk_fault, wait }
import /src/fake_service { FakeService }
import /src/main { with_service }
import /src/samples { at }
import ./helpers/checks { run_idle }
import ./helpers/commands { Command, from_now, release_to }
import ./helpers/drawn { SiteCount }
import ./helpers/scenes { numbered_ids, with_heat, with_sites, write_slow_roster }

with scenarios, Peers = FakeService.new()

test "asks, polls and withdrawals together use --parallel contacts at once, and no more" {
  with_service(() => {
    (options, most) =
      each(("--parallel 1", 1), ("--parallel 3", 3), ("", 16), ("--parallel 99", 20))
    write_slow_roster(20, 500ms)
    for number in 0..20 { Peers.set_habit("slow-{number}", :ignores) }

    // One place needs 20 s, since half its contacts are polls.
    wait(at("09:01") - 22s - Clock.now())

    expect Command { target: 200, options }.run().exit_code == 1
    expect Peers.asked().size == 20 and Peers.told() == Peers.asked()
    expect Peers.most_contacts_at_once() == most
  })
}

// Runs a command that has to meet its target, and counts its readings of the date. Work takes no
// simulated time, but each look through the roster begins with one such reading.
fn expect_no_spare_work(command: Command) {
  since = checkpoint()
  began = Clock.monotonic()
  earlier = Clock.now.calls.size
  expect command.run().exit_code == 0

  // A contact takes one to be chosen and one to be heard, and a look may follow each. Sending
  // and serving it take two more.
  for_contacts = 6 * since.outgoing_calls("").size
  for_keeping_watch = (Clock.monotonic() - began) / 100ms
  for_start_and_end = 5
  expect Clock.now.calls.size - earlier <= for_contacts + for_keeping_watch + for_start_and_end
}

type SparePlaces = Int where 1 <= it <= 200
type FewSeconds = Int where 0 <= it <= 4

test "places that aren't needed add no work to a call or a release" (
  needed: SiteCount,
  spare: SparePlaces,
  answer_seconds: FewSeconds,
  lag_seconds: FewSeconds,
) {
  set_time_limit(120s)
  ids = numbered_ids(needed + spare)
  with_sites(ids, () => {
    for site in ids[..needed] {
      Peers.set_habit(site, :accepts(1s * answer_seconds))
      Peers.set_lag(site, 1s * lag_seconds)
    }

    expect_no_spare_work(Command {
      target: 100 * needed,
      deadline: from_now(1m),
      options: "--parallel {ids.size}",
    })

    expect_no_spare_work(release_to(0, options: "--parallel {ids.size}"))
  })
}

test "however high --parallel is, few requests are waiting for the disk when a call closes" {
  set_time_limit(120s)
  with_sites(numbered_ids(300), () => {
    (is_stopped, places) = (each(false, true), each(65, 300))
    set_disk_fault(:slow(1s))
    time_left = if is_stopped { 20s } else { 1s }
    process = Command {
      target: 30_000,
      deadline: from_now(time_left),
      options: "--parallel {places}",
    }.launch()

    wait(1s)
    if is_stopped { process.signal(:term) }

    expect process.wait_for_exit(10s) == 1 and Peers.standing().is_empty()
    expect Peers.asked().size == 64
  })
}

// ## The limit on open files

// The simulated machine has no list of open files, so 25 support one place, and each 3 more
// another.
fn run_with_file_limit(limit: Int, command: Command) -> CommandResult {
  Process.resource_limit.answer_next(:ok(limit, limit))
  command.run()
}

test "a run uses the places that the limit on open files allows, and logs it if it could use more" {
  with_service(() => {
    (limit, parallel, most, is_logged) =
      each((25, 2, 1, true), (36, 9, 4, true), (36, 4, 4, false), (40, 99, 6, false))
    write_slow_roster(6, 500ms)
    for command in [Command { target: 60 }, release_to(0)] {
      run = run_with_file_limit(limit, Command { ..command, options: "--parallel {parallel}" })
      expect run.exit_code == 0 and Peers.most_contacts_at_once() == most
      expect run.stderr.count("places in use") == if is_logged { 1 } else { 0 }
      expect run.stderr.contains("places in use: {most},") == is_logged
    }
  })
}

test "sites that a run can't contact don't count as places that it could use" {
  with_heat(() => {
    run = run_with_file_limit(
      25,
      each(release_to(600), Command { target: 750 }, Command { name: "resting" }),
    )
    expect run.exit_code is 0 | 1 and not run.stderr.contains("places in use")
  })
}

test "a run can't start if the limit on open files doesn't support one place" {
  with_heat(() => {
    Process.resource_limit.answer_next(:ok(24, 24))
    run = run_idle(each(release_to(0), Command {
      name: "next",
      deadline: at("11:00"),
      start: at("20:00"),
      end: at("21:00"),
    }))

    expect run.exit_code == 2 and run.stdout.is_empty()
    expect run.stderr.contains("the limit on open files is 24, and one --parallel place needs 25")
  })
}
