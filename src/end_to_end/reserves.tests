// Rule 6: a reserve is asked only when the other sites can't be counted on to meet the target.
import json
import server/scenarios { Peers, wait, write_file }
import /src/fake_service { FakeService, Habit }
import /src/main { with_service }
import /src/samples { at, regular, reserve }
import ./helpers/checks { reported }
import ./helpers/commands { Command }
import ./helpers/drawn { Target }
import ./helpers/scenes { write_slow_roster }

with scenarios, Peers = FakeService.new()

test "the regular sites are asked at once, and no reserve is if they accept" {
  with_service(() => {
    Peers.set_habit("mill", :accepts(10s))
    Peers.set_habit("dairy", :accepts(10s))
    began = Clock.now()
    run = Command {}.run()
    expect Clock.now() - began < 13s
    expect run.exit_code == 0 and Peers.asked() == ["dairy", "mill"]
    expect run.stdout == """
      Call heat closed because the target was met.
      Target: 500 kW
      Committed: 500 kW
      Unanswered: 0 kW
      Shortfall: 0 kW

      mill    300 kW  committed
      dairy   200 kW  committed
      quarry  250 kW  not asked
      rink    100 kW  not asked

      """
    expect not run.stderr.contains("placeholder-token")
  })
}

test "a reserve fills in for a site that refuses or stays silent" {
  with_service(() => {
    (habit, outcome) = each((Habit.refuses(3s), "refused"), (Habit.ignores, "unanswered, and told"))
    Peers.set_habit("dairy", habit)
    run = Command {}.run()
    expect run.exit_code == 0 and reported(run.stdout, outcome) == ["dairy"]
    expect Peers.asked() == ["dairy", "mill", "quarry"] and Peers.standing() == ["mill", "quarry"]
  })
}

// ## Silent sites

test "a silent site gets two minutes or a quarter of the time left, unless --patience is given" {
  with_service(() => {
    (deadline, options, patience) =
      each(("11:00", "", 2m), ("09:02", "", 30s), ("09:02", "--patience 90s", 90s))
    Peers.set_habit("dairy", :ignores)
    process = Command { deadline: at(deadline), options }.launch()
    wait(patience - 1s)
    expect not Peers.asked().has("quarry")
    expect process.wait_for_exit(4s) == 0 and Peers.booked() == ["mill", "quarry"]
  })
}

// Writes a roster of regular sites that never answer, and then a willing reserve, each of 100 kW.
// Returns the regular sites.
fn write_silent_roster(silent_count: Size) -> List<Text> {
  silent = List.filled_by(silent_count, number => regular("silent-{number}", 100))
  for site in silent { Peers.set_habit(site.id, :ignores) }
  write_file("roster.json", json.encode(silent + [reserve("quarry", 100)]))
  silent.map(site => Text(site.id))
}

// The next site is asked at the first poll after the patience has run out.
fn expect_patience(site: Str, next_site: Str, patience: Duration) {
  waited = Peers.asked_at(next_site) - Peers.asked_at(site)
  expect patience - 100ms < waited < patience + 1200ms
}

test "five silent sites leave time to book a reserve" {
  with_service(() => {
    silent = write_silent_roster(5)
    wait(at("09:01") - 40s - Clock.now())
    run = Command { target: 100 }.run()
    expect run.exit_code == 0 and Clock.now() < at("09:01")
    expect Peers.booked() == ["quarry"] and Peers.told() == silent
    expect_patience("silent-0", "silent-1", 10s)
    expect_patience("silent-1", "silent-2", 7.5s)
  })
}

test "a --patience that's given applies to every site, even if that uses up the call" {
  with_service(() => {
    silent = write_silent_roster(5)
    wait(at("09:01") - 40s - Clock.now())
    run = Command { target: 100, options: "--patience 10s" }.run()
    expect run.exit_code == 1 and run.stdout.contains("Shortfall: 100 kW\n")
    expect Peers.asked() == silent[..4]
  })
}

type SilentCount = Int where 1 <= it <= 8
type SecondsLeft = Int where 60 <= it <= 180

// Each round also takes up to a second to notice, so a minute is just enough for eight.
test "each silent site gets a quarter of the time then left, so a reserve is still booked" (
  silent_count: SilentCount,
  seconds_left: SecondsLeft,
) {
  set_time_limit(120s)
  with_service(() => {
    sites = write_silent_roster(silent_count) + ["quarry"]
    wait(at("09:05") - 1s * seconds_left - Clock.now())
    deadline = Clock.monotonic() + 1s * seconds_left

    expect Command { target: 100, deadline: at("09:05") }.run().exit_code == 0
    expect Peers.standing() == ["quarry"]
    for round in 0..silent_count {
      time_left = deadline - Peers.asked_at(sites[round])
      expect_patience(sites[round], sites[round + 1], time_left / 4)
    }
  })
}

// ## Contacts that hang

test "a site is found silent when a contact ends, which is at most 13 s after its patience does" {
  with_service(() => {
    // Its contacts time out after 5, 11, 18, 27 and 40 s.
    (patience, found) = each((1s, 5s), (6s, 11s), (28s, 40s))
    write_slow_roster(1, 6s, [reserve("quarry", 10)])
    process = Command { target: 10, options: "--patience {patience} --grace 1s" }.launch()
    wait(found - 500ms)
    expect not Peers.asked().has("quarry")

    wait(1s)
    expect Peers.booked().has("quarry") and process.wait_for_exit(6s) == 3
  })
}

// README.md gives this limit, and these figures.
test "a reserve waits for a place behind every regular site, so it needs time or more places" {
  set_time_limit(120s)
  with_service(() => {
    (time_left, option, committed_kw) =
      each((20s, "", 0), (30s, "", 640), (20s, "--parallel 65", 640))
    write_slow_roster(64, 6s, [reserve("quarry", 640)])
    wait(at("09:01") - time_left - Clock.now())

    run = Command { target: 640, options: "--grace 1s {option}" }.run()
    expect run.stdout.contains("Committed: {committed_kw} kW\n")
    expect run.stdout.contains("Shortfall: {640 - committed_kw} kW\n")
    expect reported(run.stdout, if committed_kw == 0 { "not asked" } else { "committed" })
      == ["quarry"]
    expect run.exit_code == 3 and reported(run.stdout, "NOT TOLD").size == 64
  })
}
