// Rules 1 and 10: a site gets all of its rest. The fake service also checks that at each request.
import json
import tasks
import server/scenarios {
  CommandResult, Peers, checkpoint, move_clock, power_loss, set_peer, write_file,
}
import /src/fake_service { FakeService }
import /src/main { with_service }
import /src/roster { Minutes, Site }
import /src/samples { at }
import ./helpers/checks { has_totals, reported, run_idle }
import ./helpers/commands { Command, from_now, release_to }
import ./helpers/scenes { call_all, heat_ids, with_heat, with_sites }

with scenarios, Peers = FakeService.new()

test "a later call leaves resting sites alone, and misses its target" {
  with_service(() => {
    expect Command {}.run().exit_code == 0

    early = Command { name: "early", start: at("14:59"), end: at("16:00") }.run()
    expect early.exit_code == 1 and early.stdout.contains("Shortfall: 150 kW")
    expect reported(early.stdout, "resting") == ["dairy", "mill"]

    rested = Command { name: "rested", start: at("15:00"), end: at("16:00") }.run()
    expect reported(rested.stdout, "committed") == ["dairy", "mill"]
  })
}

test "whatever fails, a later call honors the rest" {
  set_time_limit(120s)
  with_service(() => {
    _ = simulate(() => Command { target: 300 }.run())
    power_loss()
    standing = Peers.standing()

    // This call wants more than all the sites have, so it books each one that isn't resting.
    later = Command {
      name: "later",
      target: 1000,
      deadline: at("13:00"),
      start: at("14:00"),
      end: at("15:00"),
    }.run()

    resting = reported(later.stdout, "resting")
    expect standing.all(site => resting.has(site))
    expect later.exit_code == 1 and resting.size + reported(later.stdout, "committed").size == 4
  })
}

test "two calls at once don't both book a site" {
  with_service(() => {
    runs = simulate(only: [], () => tasks.map(["one", "two"], name => Command { name }.run()))
    expect Peers.booked() == ["dairy", "mill"]
      or Peers.booked() == ["dairy", "mill", "quarry", "rink"]
    expect runs.count(run => run.exit_code == 0) == 1
  })
}

test "a wrong token leaves a site resting until its own call is run again" {
  with_sites(["mill"], () => {
    set_peer("dispatch", :status(401))
    one = Command { name: "one", target: 100, deadline: from_now(5s), options: "--grace 2s" }
    failed = one.run()
    for problem in ["can't ask", "can't withdraw"] {
      expect failed.stderr.lines().filter(line => line.contains(problem)) is [logged]
        and logged.contains("401")
    }

    expect reported(failed.stdout, "unanswered, and NOT TOLD that the call is over") == ["mill"]
    expect failed.exit_code == 3

    set_peer("dispatch", :ok)
    two = Command { name: "two", target: 100, deadline: from_now(20s) }
    blocked = run_idle(two)
    expect blocked.exit_code == 1 and reported(blocked.stdout, "resting") == ["mill"]

    since = checkpoint()
    again = one.run()
    expect since.outgoing_calls("DELETE").size == 1 and since.outgoing_calls("").size == 1
    expect again.exit_code == 1 and reported(again.stdout, "unanswered, and told") == ["mill"]
    expect two.run().exit_code == 0 and Peers.booked() == ["mill"]
  })
}

// ## A roster whose rest changes

// Writes a roster that has just the mill, with 100 kW and this rest.
fn give_mill_rest(rest_minutes: Minutes) {
  write_file("roster.json", json.encode([Site { id: "mill", capacity_kw: 100, rest_minutes }]))
  Peers.set_rest(1m * rest_minutes)
}

// Each period has a call of its own.
fn call_for(start: Str, end: Str) -> CommandResult {
  Command {
    name: "{start}-{end}",
    target: 100,
    deadline: at("07:00"),
    start: at(start),
    end: at(end),
  }.run()
}

fn expect_mill_booked(start: Str, end: Str) {
  run = call_for(start, end)
  expect run.exit_code == 0 and reported(run.stdout, "committed") == ["mill"]
}

fn expect_mill_resting(start: Str, end: Str) {
  since = checkpoint()
  run = call_for(start, end)
  expect run.exit_code == 1 and reported(run.stdout, "resting") == ["mill"]
  expect since.outgoing_calls("PUT").is_empty() and since.outgoing_calls("DELETE").is_empty()
}

// The scene begins at 06:00, so that a reduction can start early in the day.
fn with_early_service(scene: fn()) {
  with_service(() => {
    move_clock(at("06:00") - Clock.now())
    scene()
  })
}

test "a shorter rest only applies around reductions that were asked for since" {
  with_early_service(() => {
    give_mill_rest(240)
    expect_mill_booked("12:00", "13:00")

    give_mill_rest(0)
    expect_mill_resting("13:00", "14:00")
    expect_mill_resting("16:59", "18:00")
    expect_mill_booked("17:00", "18:00")
    expect_mill_booked("18:00", "19:00")
  })
}

test "a shorter rest doesn't cut the rest before a booking either" {
  with_early_service(() => {
    give_mill_rest(240)
    expect_mill_booked("12:00", "13:00")

    give_mill_rest(0)
    expect_mill_resting("07:01", "08:01")
    expect_mill_booked("07:00", "08:00")
  })
}

test "a longer rest applies at once" {
  with_early_service(() => {
    give_mill_rest(0)
    expect_mill_booked("12:00", "13:00")

    give_mill_rest(240)
    expect_mill_resting("13:00", "14:00")
  })
}

// Earlier versions could write this, since they went by the latest roster's rest alone.
const booked_too_close = `
  {"requests": [
    {
      "id": "first", "call": "12:00-13:00",
      "period": {"start": "2027-03-01T12:00:00.000Z", "end": "2027-03-01T13:00:00.000Z"},
      "kw": 100, "rest_minutes": 240, "status": "committed"
    },
    {
      "id": "second", "call": "13:00-14:00",
      "period": {"start": "2027-03-01T13:00:00.000Z", "end": "2027-03-01T14:00:00.000Z"},
      "kw": 100, "rest_minutes": 0, "status": "committed"
    }
  ]}
  `

test "a history with a booking inside an earlier one's rest still opens, and its bookings stand" {
  with_early_service(() => {
    write_file("history/mill.json", booked_too_close)
    give_mill_rest(0)
    expect_mill_booked("13:00", "14:00")
    expect Peers.asked().is_empty()

    expect_mill_resting("16:00", "17:00")
    expect_mill_booked("17:00", "18:00")
  })
}

// ## A released site

test "a site that's released during its reduction rests from when it was told" {
  with_heat(() => {
    // The run takes a moment, and the confirmations have to be heard by 12:20:00.
    move_clock(at("12:20") - 100ms - Clock.now())
    run = release_to(0).run()
    expect run.exit_code == 0
    expect reported(run.stdout, "released, and may have cut until told") == heat_ids

    expect reported(call_all("early", "16:19", "17:00").stdout, "resting") == heat_ids
    expect reported(call_all("rested", "16:20", "17:00").stdout, "committed") == heat_ids
  })
}

test "a released site rests until it's told, which the same command again does" {
  with_heat(() => {
    Peers.set_broken_site("quarry")
    run = release_to(0, options: "--grace 2s").run()
    expect run.exit_code == 3 and has_totals(run.stdout, committed: 0, shortfall: 0, released: 750)
    expect reported(run.stdout, "released, and NOT TOLD") == ["quarry"]
    expect run.stdout.ends_with(
      "\n1 site couldn't be told, and may still cut.\nTo tell them, run this again.\n"
    )
    expect reported(call_all("next", "13:00", "14:00").stdout, "resting") == ["quarry"]

    Peers.set_broken_site(none)
    expect release_to(0, options: "--grace 2s").run().exit_code == 0
    expect reported(call_all("another", "13:00", "14:00").stdout, "committed") == ["quarry"]
  })
}

test "a booking in an old history can be released, and the site's other bookings stand" {
  with_early_service(() => {
    write_file("history/mill.json", booked_too_close)
    give_mill_rest(0)
    run = release_to(0, "12:00-13:00").run()
    expect run.exit_code == 0 and reported(run.stdout, "released, and told") == ["mill"]

    expect_mill_resting("13:30", "15:00")
    expect_mill_booked("13:00", "14:00")
    expect_mill_booked("14:00", "15:00")
  })
}

test "whatever fails as a reduction is ended early, a later call honors the rest" {
  set_time_limit(120s)
  with_heat(() => {
    move_clock(at("12:20") - Clock.now())
    _ = simulate(() => release_to(600, options: "--grace 2s").run())
    power_loss()
    expect reported(call_all("early", "16:19", "17:00").stdout, "resting") == heat_ids

    standing = Peers.standing()
    resting = reported(call_all("later", "16:59", "18:00").stdout, "resting")
    expect standing.all(site => resting.has(site))
  })
}
