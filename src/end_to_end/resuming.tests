// Rule 2: no retry books a site twice, and nor does running the command again. The fake service
// also checks at each request that no site is asked twice at once.
import json
import tasks
import server/scenarios { PeerResponse, Peers, checkpoint, move_clock, set_peer, wait, write_file }
import /src/fake_service { FakeService }
import /src/main { with_service }
import /src/samples { at, regular }
import ./helpers/checks { expect_settled_by, expect_truthful, reported }
import ./helpers/commands { Command }
import ./helpers/scenes { start_and_kill }

with scenarios, Peers = FakeService.new()

test "calls that fail or lose their replies are retried, and book each site once" {
  with_service(() => {
    set_peer("dispatch", each(PeerResponse.down, :status(503), :drop, :stall, :slow(6s), :late(2s)))
    (run, _) = tasks.all(
      () => Command {}.run(),
      () => {
        wait(7s)
        set_peer("dispatch", :ok)
      },
    )
    expect run.exit_code == 0 and Peers.asked() == ["dairy", "mill"]
    expect run.stderr.count(`"mill": can't ask`) == 1
  })
}

test "running a finished call again reports the same, and contacts nobody" {
  with_service(() => {
    Peers.set_habit("dairy", :refuses(0s))
    first = Command {}.run()
    since = checkpoint()
    again = Command {}.run()
    expect again.stdout == first.stdout and again.exit_code == 0
    expect since.outgoing_calls("PUT").is_empty() and since.outgoing_calls("DELETE").is_empty()
  })
}

test "a stop isn't final, so running the call again before its deadline resumes it" {
  with_service(() => {
    Peers.set_habit("dairy", :accepts(10s))
    process = Command {}.launch()
    wait(5s)
    process.signal(:term)
    expect process.wait_for_exit(1s) == 1 and Peers.booked() == ["mill"]

    expect Command {}.run().exit_code == 0 and Peers.booked() == ["dairy", "mill"]
  })
}

test "a call that was killed is resumed, and books each site once" {
  with_service(() => {
    start_and_kill()
    run = Command {}.run()
    expect run.exit_code == 0 and reported(run.stdout, "committed") == ["dairy", "mill"]
    expect Peers.booked() == ["dairy", "mill"] and Peers.asked() == ["dairy", "dairy", "mill"]
  })
}

test "after the deadline, running it again tells the sites, which only rest if they may have cut" {
  with_service(() => {
    (now, resting) = each(("11:59", "mill"), ("12:01", "dairy mill"))
    start_and_kill()
    move_clock(at(now) - Clock.now())
    run = Command {}.run()
    expect run.exit_code == 1 and run.stdout.contains("Committed: 300 kW")
    expect Peers.told() == ["dairy"] and Peers.asked() == ["dairy", "mill"]

    next =
      Command { name: "next", deadline: at("13:00"), start: at("13:00"), end: at("14:00") }.run()
    expect reported(next.stdout, "resting").join(" ") == resting
  })
}

test "nobody is contacted if a call is resumed for another period, or without a site that it holds" {
  with_service(() => {
    (command, message) = each(
      (Command { end: at("14:00") }, "to 2027-03-01T13:00:00"),
      (
        Command { start: at("17:00"), end: at("18:00") },
        "that name was used for a call from 2027-03-01T12:00",
      ),
      (Command { roster: "mill.json" }, "site dairy may be booked for this call"),
    )
    write_file("mill.json", json.encode([regular("mill", 300)]))
    start_and_kill()
    since = checkpoint()
    refused = command.run()
    expect refused.exit_code == 2 and refused.stdout.is_empty() and refused.stderr.contains(message)
    expect since.outgoing_calls("PUT").is_empty() and since.outgoing_calls("DELETE").is_empty()

    expect Command {}.run().exit_code == 0 and Peers.booked() == ["dairy", "mill"]
  })
}

test "whatever fails as a call is stopped and resumed, no site is booked twice" {
  set_time_limit(120s)
  with_service(() => {
    Peers.set_habit("mill", :accepts(2s))
    command = Command { target: 300, deadline: at("11:00") }
    run = simulate(() => {
      process = Command { ..command, options: "--grace 1s" }.launch()
      wait(1500ms)
      process.signal(:term)
      _ = process.wait_for_exit(10s)
      command.run()
    })

    expect_truthful(run)
    expect_settled_by(command)
  })
}
