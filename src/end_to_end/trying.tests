// Rule 13: running a command again sooner or later tries every site that wasn't told.
import json
import server/scenarios { Peers, checkpoint, move_clock, set_disk_fault, wait, write_file }
import /src/fake_service { FakeService }
import /src/requests { Request, Status }
import /src/roster { SiteId }
import /src/samples { at, noon_request, record_of }
import ./helpers/checks { reported, run_idle }
import ./helpers/commands { Command, from_now, release_to }
import ./helpers/drawn { PlaceCount, SiteCount }
import ./helpers/scenes { numbered_ids, with_sites }

with scenarios, Peers = FakeService.new()

// Runs a command that leaves a site untold. Returns its report, and each contact's site in order.
fn run_untold(command: Command) -> (Text, List<Text>) {
  since = checkpoint()
  began = Clock.monotonic()
  run = command.run()
  expect run.exit_code == 3 and Clock.monotonic() - began < 36s
  (run.stdout, since.outgoing_calls("").map(call => Text(call.text.split('/').get(2) else "")))
}

test "a released site behind 96 that hang is told by the second run" {
  set_time_limit(120s)
  others = numbered_ids(96)
  with_sites(others + ["mill"], () => {
    expect Command { target: 9700, deadline: from_now(20s) }.run().exit_code == 0
    for site in others { Peers.set_lag(site, 6s) }

    _ = run_untold(release_to(0))
    (report, _) = run_untold(release_to(0))
    expect reported(report, "released, and told") == ["mill"]
    expect reported(report, "released, and NOT TOLD").size == 96
    expect reported(
      Command { name: "next", target: 100, deadline: from_now(20s) }.run().stdout,
      "committed",
    ) == ["mill"]
  })
}

test "a killed call's site behind 96 that hang is told by the second run" {
  set_time_limit(120s)
  others = numbered_ids(96)
  with_sites(others + ["mill"], () => {
    for site in others { Peers.set_habit(site, :ignores) }
    Peers.set_habit("mill", :accepts(2s))
    process = Command { target: 9700, deadline: from_now(20s) }.launch()
    wait(900ms)
    process.signal(:kill)
    wait(2s)
    expect Peers.asked().size == 97 and Peers.booked() == ["mill"]
    for site in others { Peers.set_lag(site, 6s) }

    _ = run_untold(Command { target: 9700, deadline: from_now(-1s) })
    (report, _) = run_untold(Command { target: 9700, deadline: from_now(-1s) })
    expect reported(report, "accepted but not counted, and told that it's declined") == ["mill"]
  })
}

test "each run starts with the site that was tried longest ago" {
  ids: List<SiteId> = ["mill", "dairy", "quarry"]
  with_sites(ids, () => {
    expect Command { target: 300, deadline: from_now(20s) }.run().exit_code == 0
    for site in ids { Peers.set_lag(site, 6s) }

    command = release_to(0, options: "--parallel 1 --grace 2s")
    for site in ["mill", "dairy", "quarry", "mill"] { expect run_untold(command).1 == [site] }

    Peers.set_lag("dairy", 0s)
    (report, contacted) = run_untold(command)
    expect contacted == ["dairy", "quarry"] and reported(report, "released, and told") == ["dairy"]
  })
}

test "a try that's saved doesn't change what the next run reports" {
  with_sites(["mill"], () => {
    Peers.set_lag("mill", 3s)
    process = Command { target: 100, deadline: from_now(2s), options: "--grace 2s" }.launch()
    wait(1s)
    Peers.set_lag("mill", 6s)
    expect process.wait_for_exit(10s) == 3 and process.stdout().contains("accepted but not counted")

    (report, _) =
      run_untold(Command { target: 100, deadline: from_now(-1s), options: "--grace 2s" })
    expect reported(report, "unanswered, and NOT TOLD") == ["mill"]
  })
}

test "once the booked end is reached, only the ordinary form tells a released site" {
  with_sites(["mill"], () => {
    call = Command { target: 100, deadline: from_now(20s) }
    release = release_to(0, options: "--grace 1s")
    expect call.run().exit_code == 0

    Peers.set_broken_site("mill")
    (report, _) = run_untold(release)
    expect reported(report, "released, and NOT TOLD") == ["mill"]

    move_clock(at("13:01") - Clock.now())
    Peers.set_broken_site(none)
    refused = run_idle(release)
    expect refused.exit_code == 2 and refused.stderr.contains("there's nothing to release")

    since = checkpoint()
    again = call.run()
    expect since.outgoing_calls("DELETE").size == 1 and since.outgoing_calls("").size == 1
    expect reported(again.stdout, "released, and may have cut until told") == ["mill"]
    expect again.exit_code == 1

    // Its rest runs from the booked end, and not from when it was told.
    next = Command { name: "next", target: 100, deadline: from_now(20s), end: at("15:00") }
    expect reported(run_idle(Command { ..next, start: at("13:59") }).stdout, "resting") == ["mill"]
    expect reported(Command { ..next, start: at("14:00") }.run().stdout, "committed") == ["mill"]
  })
}

// ## Any series of runs

// Leaves a request open with each site, or else an untold release. Nothing has tried to tell them.
fn leave_untold(ids: [SiteId], is_released: Bool) {
  status = if is_released { Status.releasing } else { Status.asked }
  record = record_of(Request { ..noon_request(status), call: "heat" })
  for site in ids { write_file("history/{site}.json", json.encode(record)) }
}

type Form = release | past_deadline | still_open
type Grace = Int where 1 <= it <= 16
type MinutesPastNine = Int where 0 <= it <= 70

// The date may have been set back or forward since the last run.
data Rerun { form: Form, minutes_past_nine: MinutesPastNine }

type Reruns = List<(Rerun, Grace, Bool)> where it.size <= 5

// Sets the date, and returns the command.
fn Rerun.prepare(self, take options: Text) -> Command {
  move_clock(at("09:00") + 1m * @minutes_past_nine - Clock.now())
  match @form {
    :release => release_to(0, options: options)
    :past_deadline => Command { target: 100, deadline: from_now(-1s), options }
    :still_open => Command { target: 100, deadline: from_now(3s), options }
  }
}

test "a run tries each site once before it retries any, starting with those tried longest ago" (
  site_count: SiteCount,
  is_released: Bool,
  reruns: Reruns,
) {
  set_time_limit(120s)
  ids = numbered_ids(site_count)
  with_sites(ids, () => {
    leave_untold(ids, is_released)
    for site in ids { Peers.set_lag(site, 6s) }

    var waiting: List<Text> = ids.map(site => Text(site))
    for (rerun, grace_seconds, is_disk_full) in reruns {
      set_disk_fault(if is_disk_full { :full } else { :ok }, optional: true)
      (report, contacted) = run_untold(rerun.prepare("--parallel 1 --grace {grace_seconds}s"))
      expect not contacted.is_empty() and not report.contains("history")
      expect contacted.first_items(site_count) == waiting.first_items(contacted.size)
      if is_disk_full { continue }

      for site in contacted { waiting = waiting.filter(other => other != site) + [site] }
    }
  })
}

test "running a command again sooner or later tells every site that can be reached" (
  hangs: [Bool; 5],
  is_released: Bool,
  places: PlaceCount,
  reruns: [Rerun; 5],
) {
  set_time_limit(120s)
  ids = numbered_ids(hangs.size)
  with_sites(ids, () => {
    leave_untold(ids, is_released)
    for number, site in ids {
      Peers.set_habit(site, :refuses(0s))
      if hangs[number] { Peers.set_lag(site, 6s) }
    }

    var report = ""
    for rerun in reruns {
      report = rerun.prepare("--parallel {places} --grace 1s").run().stdout
    }

    for number, site in ids {
      expect reported(report, "NOT TOLD").has(site) == hangs[number]
    }
  })
}
