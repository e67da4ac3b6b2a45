// Rule 5: the report never counts on a site that isn't booked, and never hides a shortfall.
import json
import server/scenarios { Peers, wait, write_file }
import /src/fake_service { FakeService }
import /src/main { with_service }
import /src/samples { at, regular }
import ./helpers/checks { expect_settled_by, expect_truthful, reported }
import ./helpers/commands { Command }
import ./helpers/drawn { Target }

with scenarios, Peers = FakeService.new()

test "at the deadline, it reports what's committed, what's unanswered and the shortfall" {
  with_service(() => {
    Peers.set_habit("mill", :ignores)
    Peers.set_habit("quarry", :refuses(1s))
    run = Command {}.run()
    expect at("09:01") < Clock.now() < at("09:01") + 2s
    expect run.exit_code == 1 and Peers.told() == ["mill"]
    expect run.stdout == """
      Call heat closed because the deadline passed.
      Target: 500 kW
      Committed: 300 kW
      Unanswered: 300 kW
      Shortfall: 200 kW

      dairy   200 kW  committed
      rink    100 kW  committed
      mill    300 kW  unanswered, and told that the call is over
      quarry  250 kW  refused

      """
  })
}

test "a site that accepted while the call was open isn't said to have been late" {
  with_service(() => {
    // The dairy accepts first, but the mill is polled first, and meets the target by itself.
    write_file("roster.json", json.encode([regular("dairy", 200), regular("mill", 300)]))
    Peers.set_lag("dairy", 500ms)
    Peers.set_habit("dairy", :accepts(100ms))
    Peers.set_habit("mill", :accepts(900ms))
    run = Command { target: 300 }.run()
    expect reported(run.stdout, "told that it's declined") == ["dairy"]
    expect not run.stdout.contains("after the call closed")
  })
}

test "whatever fails, the report is true, and running the call again settles it" {
  set_time_limit(120s)
  with_service(() => {
    Peers.set_habit("dairy", :refuses(1s))
    Peers.set_habit("quarry", :ignores)
    wait(at("09:01") - 4s - Clock.now())
    expect_truthful(simulate(() => Command {}.run()))
    expect_settled_by(Command {})
  })
}
