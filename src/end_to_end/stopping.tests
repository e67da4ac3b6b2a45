// Rule 4: a site that was asked and doesn't count is told so, or else the report says that it
// wasn't.
import json
import unix
import server/scenarios {
  CommandResult, PeerResponse, Peers, checkpoint, set_disk_fault, set_peer, wait, write_file,
}
import /src/fake_service { FakeService }
import /src/main { with_service }
import /src/samples { at, regular }
import ./helpers/checks { reported }
import ./helpers/commands { Command, from_now, release_to }
import ./helpers/drawn { Conduct, PlaceCount, Seconds, Target }
import ./helpers/scenes { with_sites, write_equal_roster, write_slow_roster }

with scenarios, Peers = FakeService.new()

test "a signal winds the call down, and keeps what's committed" {
  with_service(() => {
    Peers.set_habit("dairy", :accepts(20s))
    process = Command {}.launch()
    wait(5s)
    process.signal(each(unix.SignalKind.int, :term, :hup))

    expect process.wait_for_exit(1s) == 1
    expect process.stdout().starts_with("Call heat closed because it was stopped.")
    expect reported(process.stdout(), "committed") == ["mill"]
    expect reported(process.stdout(), "unanswered, and told") == ["dairy"]
    expect Peers.asked() == ["dairy", "mill"] and Peers.standing() == ["mill"]

    // What the wind-down learned was saved, so only the mill rests.
    next = Command { name: "next", deadline: at("09:10") }.run()
    expect reported(next.stdout, "resting") == ["mill"]
  })
}

test "a site that's being polled as the call closes is told as soon as that poll ends" {
  with_service(() => {
    Peers.set_habit("mill", :ignores)
    Peers.set_lag("mill", 300ms)
    process = Command { target: 300, options: "--grace 1s" }.launch()
    wait(1500ms)  // The first poll lasts from 1.3 to 1.6 s.
    process.signal(:term)

    expect process.wait_for_exit(2s) == 1 and Peers.told() == ["mill"]
  })
}

test "if the service is down, winding down gives up in time and says who wasn't told" {
  with_service(() => {
    Peers.set_habit("dairy", :ignores)
    process = Command { options: "--grace 10s" }.launch()
    wait(5s)
    set_peer("dispatch", each(PeerResponse.down, :stall))
    process.signal(:term)

    expect process.wait_for_exit(16s) == 3
    expect reported(process.stdout(), "NOT TOLD") == ["dairy"]
  })
}

// ## Withdrawals behind slow contacts

test "a withdrawal gets a place behind slow ones, or else the report says that it didn't" {
  with_service(() => {
    (grace, is_told) = each(("10s", false), ("30s", true))
    write_slow_roster(4, 0s, [regular("mill", 300)])
    sites: List<Text> = ["slow-0", "slow-1", "slow-2", "slow-3", "mill"]
    for site in sites { Peers.set_habit(site, :ignores) }
    process = Command { options: "--parallel 1 --grace {grace}" }.launch()
    wait(500ms)
    for site in sites[..4] { Peers.set_lag(site, 6s) }
    process.signal(:term)

    expect process.wait_for_exit(36s) == 3
    expect Peers.told().has("mill") == is_told
    expect reported(process.stdout(), "NOT TOLD").has("mill") == not is_told
  })
}

test "a site that accepts too late is told, ahead of sites whose contacts hang" {
  with_service(() => {
    write_slow_roster(8, 6s, [regular("mill", 300)])
    Peers.set_lag("mill", 3s)
    wait(at("09:01") - 41s - Clock.now())  // The mill is asked after 40 s.

    run = Command { options: "--parallel 1" }.run()
    expect reported(run.stdout, "told that it's declined") == ["mill"]
    expect Peers.told().has("mill")
  })
}

type Link = hangs | reaches(Conduct)
type Links = List<Link> where it.size <= 8

test "sites whose contacts hang never keep one that can be reached from being told" (
  links: Links,
  places: PlaceCount,
  stop_after: Seconds,
) {
  set_time_limit(120s)
  with_service(() => {
    sites = List.filled_by(links.size, number => regular("site-{number}", 10))
    write_file("roster.json", json.encode(sites))
    for number, link in links {
      Peers.set_lag(sites[number].id, if link is :hangs { 6s } else { 300ms })
      if link is :reaches(conduct) { Peers.set_habit(sites[number].id, conduct.habit()) }
    }

    // That's time for a contact that's under way to hang, and then for eight that don't.
    process = Command { options: "--parallel {places} --grace 8s" }.launch()
    wait(1s * stop_after + 100ms)
    process.signal(:term)
    _ = process.wait_for_exit(14s)

    committed = reported(process.stdout(), "committed")
    for number, link in links {
      site = sites[number].id
      if link is :reaches(_) { expect Peers.standing().has(site) == committed.has(site) }
    }
  })
}

// ## The report's advice

// Runs a call again as its report says to, which is with the same options unless it names one.
fn run_as_advised(report: Str, command: Command) -> CommandResult {
  is_backdated = report.contains("with a --deadline that has passed")
  if is_backdated { Command { ..command, deadline: at("08:59") }.run() } else { command.run() }
}

test "after a stop, doing as the report says tells a site and doesn't book it" {
  with_service(() => {
    write_file("roster.json", json.encode([regular("mill", 100), regular("dairy", 100)]))
    set_peer("dispatch", :status(500))
    command = Command { target: 100, deadline: at("09:10"), options: "--grace 2s" }
    process = command.launch()
    wait(1s)
    process.signal(:term)
    expect process.wait_for_exit(3s) == 3

    set_peer("dispatch", :ok)
    since = checkpoint()
    again = run_as_advised(process.stdout(), command)
    expect again.exit_code == 1 and again.stdout.contains("Committed: 0 kW\n")
    expect reported(again.stdout, "and told that the call is over") == ["mill"]
    expect reported(again.stdout, "not asked") == ["dairy"]
    expect since.outgoing_calls("PUT").is_empty() and since.outgoing_calls("DELETE").size == 1
    expect process.stdout().ends_with(
      "\nTo tell them without booking any more, run this call again with a --deadline that has passed.\n"
    )
  })
}

test "whenever a call is stopped in an outage, the report's advice tells every site and books none" (
  conducts: [Conduct; 4],
  target: Target,
  stop_after: Seconds,
) {
  set_time_limit(120s)
  with_service(() => {
    for index, site in ["mill", "dairy", "quarry", "rink"] {
      Peers.set_habit(site, conducts[index].habit())
    }

    command = Command { target, deadline: at("09:10"), options: "--grace 2s" }
    process = command.launch()
    wait(1s * stop_after + 100ms)
    set_peer("dispatch", :down)
    process.signal(:term)
    if process.wait_for_exit(3s) != 3 { return }

    set_peer("dispatch", :ok)
    asked = Peers.asked()
    committed = reported(process.stdout(), "committed")
    again = run_as_advised(process.stdout(), command)
    expect Peers.asked() == asked and Peers.standing() == committed
    expect again.exit_code != 3 and reported(again.stdout, "committed") == committed
  })
}

// ## A signal while the history is being read

// The scene begins with a killed call, which has booked the mill and is waiting for the dairy.
fn with_killed_call(scene: fn()) {
  with_sites(["mill", "dairy", "quarry"], () => {
    Peers.set_habit("dairy", :ignores)
    process = Command { target: 200, deadline: from_now(20s) }.launch()
    wait(1s)
    process.signal(:kill)
    wait(1s)
    scene()
  })
}

// Runs a command, and signals it while it's held up at this path.
fn run_signaled_at(path: Str, signal: unix.SignalKind, command: Command) -> CommandResult {
  set_disk_fault(:stalled(path))
  process = command.launch()
  wait(500ms)
  process.signal(signal)
  wait(500ms)
  set_disk_fault(:ok)
  exit_code = process.wait_for_exit(5s) else panic("it ends once the disk works")
  CommandResult { exit_code, stdout: process.stdout(), stderr: process.stderr() }
}

test "a call that's signaled as it reads the history asks nobody, withdraws and reports" {
  with_killed_call(() => {
    since = checkpoint()
    signal = each(unix.SignalKind.int, :term, :hup)
    run = run_signaled_at("history/mill.json", signal, Command {
      target: 200,
      deadline: from_now(20s),
    })

    expect run.exit_code == 1
      and run.stdout.starts_with(
        "Call heat closed because it was stopped.\nTarget: 200 kW\n"
          + "Committed: 100 kW\nUnanswered: 100 kW\nShortfall: 100 kW\n"
      )
    expect since.outgoing_calls("").size == 1 and Peers.told() == ["dairy"]
  })
}

test "a release that's signaled as it reads the history goes ahead" {
  with_killed_call(() => {
    run = run_signaled_at("history/mill.json", :term, release_to(0))
    expect run.exit_code == 0 and reported(run.stdout, "released, and told") == ["mill"]
    expect reported(run.stdout, "unanswered, and told that the call is over") == ["dairy"]
  })
}

type Hitch = nothing | damaged_file | site_left_off

test "wherever a signal finds a run that's starting, it ends with its report or its reason" {
  with_killed_call(() => {
    path = each("history", "history/dairy.json", "history/mill.json")
    signal = each(unix.SignalKind.int, :term, :hup)
    (command, exit_code) =
      each((Command { target: 200, deadline: from_now(20s) }, 1), (release_to(0), 0))
    hitch = each(Hitch.all)
    if hitch is :damaged_file { write_file("history/quarry.json", "[") }
    if hitch is :site_left_off { write_equal_roster(["mill"]) }

    since = checkpoint()
    run = run_signaled_at(path, signal, command)
    expect since.outgoing_calls("PUT").is_empty()
    if hitch is :nothing {
      expect run.exit_code == exit_code and Peers.standing() == reported(run.stdout, "committed")
    } else {
      reason = if hitch is :damaged_file { "is damaged" } else { "isn't on the roster" }
      expect run.exit_code == 2 and run.stderr.contains(reason) and Peers.told().is_empty()
    }
  })
}
