// Rule 3: an acceptance that arrives after the deadline never counts.
import server/scenarios { Peers, set_peer, wait }
import /src/fake_service { FakeService }
import /src/main { with_service }
import /src/requests { Reply }
import /src/samples { at }
import ./helpers/checks { expect_settled_by, expect_truthful, reported, run_idle }
import ./helpers/commands { Command, from_now }
import ./helpers/drawn { Conduct, Target }
import ./helpers/scenes { with_sites }

with scenarios, Peers = FakeService.new()

test "a site is sent the operator's name, period and deadline, and its own capacity" {
  with_service(() => {
    expect Command { target: 1 }.run().exit_code == 0
    expect Peers.bodies() == [
      `{"call":"heat","kw":300,`
        + `"start":"2027-03-01T12:00:00.000Z","end":"2027-03-01T13:00:00.000Z",`
        + `"answer_by":"2027-03-01T09:01:00.000Z"}`,
    ]
  })
}

test "a new call whose deadline has passed asks nobody, and saves nothing" {
  with_sites(["mill"], () => {
    run = run_idle(Command { target: 100, deadline: from_now(-5s) })
    expect run.exit_code == 1
    expect run.stdout == """
      Call heat closed because the deadline passed.
      Target: 100 kW
      Committed: 0 kW
      Unanswered: 0 kW
      Shortfall: 100 kW

      mill  100 kW  not asked

      """
  })
}

test "an acceptance that arrives after the deadline is declined, and the site is told" {
  with_service(() => {
    wait(at("09:01") - 2s - Clock.now())
    set_peer("dispatch", :slow(3s))
    run = Command { target: 300 }.run()
    expect run.exit_code == 1 and run.stdout.contains("Committed: 0 kW")
    expect reported(run.stdout, "told that it's declined") == ["mill"]
    expect Peers.told() == ["mill"] and Peers.booked().is_empty()
  })
}

// Checks a first run's report, word for word, against what the service knows of each site.
fn expect_true_words(report: Str, sites: [Str]) {
  for site in sites {
    words = match Peers.reply_for(site) {
      none => "not asked"
      some(Reply { answer: :refused, .. }) => "refused"
      some(Reply { answer: :accepted, withdrawn: false }) => "committed"
      some(Reply { answer: :accepted, withdrawn: true }) =>
        "accepted but not counted, and told that it's declined"
      some(Reply { answer: :pending, withdrawn: true }) =>
        "unanswered, and told that the call is over"
      some(Reply { answer: :pending, withdrawn: false }) => panic("its request is still open")
    }

    expect report.lines().any(line => line.starts_with("{site} ") and line.ends_with("kW  {words}"))
  }
}

test "however sites answer through a flaky service, only timely acceptances count" (
  conducts: [Conduct; 4],
  target: Target,
) {
  set_time_limit(120s)
  with_service(() => {
    sites = [("mill", 300), ("dairy", 200), ("quarry", 250), ("rink", 100)]
    for index, (site, _) in sites { Peers.set_habit(site, conducts[index].habit()) }

    set_peer("dispatch", :flaky(20))
    deadline = Clock.monotonic() + (at("09:01") - Clock.now())
    run = Command { target }.run()
    expect_truthful(run)
    if run.exit_code != 3 { expect_true_words(run.stdout, sites.map(site => site.0)) }

    committed = reported(run.stdout, "committed")
    committed_kw = sites.filter(site => committed.has(site.0)).sum(site => site.1)
    expect run.stdout.contains("Committed: {committed_kw} kW\n")
    expect run.stdout.contains("Shortfall: {max(target - committed_kw, 0)} kW\n")
    expect committed.all(site => Peers.accepted_by(deadline).has(site))

    set_peer("dispatch", :ok)
    expect_settled_by(Command { target })
  })
}
