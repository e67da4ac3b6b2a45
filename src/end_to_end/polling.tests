// Rule 7: while a call is open, neither line of contacts keeps the other from getting a place.
import json
import server/scenarios { Peers, wait, write_file }
import /src/fake_service { FakeService }
import /src/main { with_service }
import /src/samples { at, regular }
import ./helpers/checks { reported }
import ./helpers/commands { Command }
import ./helpers/drawn { PlaceCount }
import ./helpers/scenes { slow_sites }

with scenarios, Peers = FakeService.new()

test "a site that's slow to answer, or whose contacts time out, doesn't keep the only place" {
  with_service(() => {
    Peers.set_habit("mill", :ignores)
    Peers.set_lag("mill", each(0s, 6s))
    Peers.set_habit("quarry", :accepts(2s))
    _ = Command { target: 450, options: "--parallel 1" }.run()
    expect Peers.booked() == ["dairy", "quarry"] and Peers.told() == ["mill"]
  })
}

test "a site that accepts in good time is polled among requests and retries that hang" {
  set_time_limit(120s)
  with_service(() => {
    (answer_time, time_left) = each((2s, 19s), (22s, 33s))
    write_file("roster.json", json.encode([regular("mill", 100)] + slow_sites(64, 6s)))
    Peers.set_habit("mill", :accepts(answer_time))
    wait(at("09:01") - time_left - Clock.now())

    run = Command { target: 740 }.run()
    expect reported(run.stdout, "committed") == ["mill"]
    expect run.stdout.contains("Shortfall: 640 kW\n")
  })
}

type HangingCount = Int where 0 <= it <= 12
type AnswerSeconds = Int where 0 <= it <= 30

test "sites whose contacts hang never cost the call one that accepts in good time" (
  hanging_count: HangingCount,
  places: PlaceCount,
  answer_seconds: AnswerSeconds,
) {
  set_time_limit(120s)
  with_service(() => {
    write_file("roster.json", json.encode([regular("mill", 100)] + slow_sites(hanging_count, 6s)))
    Peers.set_habit("mill", :accepts(1s * answer_seconds))

    // That's time for its poll to fall due, and then to wait for one contact that hangs.
    wait(at("09:01") - 1s * answer_seconds - 7s - Clock.now())
    run = Command { options: "--parallel {places} --grace 1s" }.run()
    expect reported(run.stdout, "committed") == ["mill"]
  })
}
