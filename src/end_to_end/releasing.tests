// Rules 8 and 9: a release is final, and leaves the call what it still needs.
import json
import tasks
import unix
import server/scenarios {
  Peers, checkpoint, main_host, move_clock, power_loss, set_disk_fault, wait, write_file,
}
import /src/fake_service { FakeService }
import /src/main { with_service }
import /src/samples { at }
import ./helpers/checks { expect_settled_by, has_totals, reported, run_idle }
import ./helpers/commands { Command, from_now, release_to }
import ./helpers/drawn { Target }
import ./helpers/scenes {
  call_all, heat_ids, heat_sites, start_and_kill, with_heat, with_sites, write_equal_roster,
}

with scenarios, Peers = FakeService.new()

test "calling a call off tells every site, and frees it for the next call" {
  with_heat(() => {
    since = checkpoint()
    run = release_to(0).run()
    expect since.outgoing_calls("DELETE").size == 4 and since.outgoing_calls("").size == 4
    expect run.exit_code == 0 and has_totals(run.stdout, committed: 0, shortfall: 0, released: 750)
    expect reported(run.stdout, "released, and told") == heat_ids and Peers.told() == heat_ids

    expect reported(call_all("next", "13:00", "14:00").stdout, "committed") == heat_ids
  })
}

test "lowering a call goes by what each site was booked for, and a second time changes nothing" {
  with_heat(() => {
    write_file("roster.json", json.encode(heat_sites(mill_kw: each(300, 1000))))
    run = release_to(500).run()
    expect run.exit_code == 0 and Peers.booked() == ["dairy", "mill"]
    expect run.stdout == """
      Release for call heat.
      Target: 500 kW
      Committed: 500 kW
      Unanswered: 0 kW
      Shortfall: 0 kW
      Released: 250 kW

      dairy   200 kW  committed
      mill    300 kW  committed
      quarry  100 kW  released, and told
      spare   150 kW  released, and told

      """

    again = run_idle(release_to(500))
    expect again.exit_code == 0 and again.stdout == run.stdout
  })
}

test "running a lowered call again asks a released site afresh, if it's needed" {
  with_heat(() => {
    _ = release_to(500).run()
    since = checkpoint()
    run = Command { target: 600, deadline: at("11:00") }.run()
    expect run.exit_code == 0 and run.stdout.contains("Committed: 600 kW\n")
    expect reported(run.stdout, "committed") == ["dairy", "mill", "quarry"]
    expect reported(run.stdout, "released, and told") == ["spare"]
    expect not run.stdout.contains("Released:")
    expect since.outgoing_calls("").size == 1 and Peers.booked() == ["dairy", "mill", "quarry"]
  })
}

test "a call that's already short releases nothing, and one that isn't never falls short" {
  with_heat(() => {
    short = run_idle(release_to(800))
    expect short.exit_code == 1
    expect has_totals(short.stdout, committed: 750, shortfall: 50, released: 0)

    run = release_to(601).run()
    expect run.exit_code == 0 and Peers.told() == ["quarry"]
    expect has_totals(run.stdout, committed: 650, shortfall: 0, released: 100)
  })
}

test "a site that was released and told may be taken off the roster, and then isn't reported" {
  with_sites(["mill", "dairy"], () => {
    expect Command { target: 200, deadline: from_now(20s) }.run().exit_code == 0
    expect reported(release_to(100).run().stdout, "released, and told") == ["dairy"]

    write_equal_roster(["mill"])
    again = run_idle(release_to(100))
    expect again.exit_code == 0 and Peers.told() == ["dairy"]
    expect has_totals(again.stdout, committed: 100, shortfall: 0, released: 0)
    expect again.stdout.ends_with("\n\nmill  100 kW  committed\n")
  })
}

test "a release withdraws the call's open requests, and doesn't count on them or ask anybody" {
  with_service(() => {
    start_and_kill()
    since = checkpoint()
    run = release_to(100).run()
    expect run.exit_code == 0 and has_totals(run.stdout, committed: 300, shortfall: 0, released: 0)
    expect reported(run.stdout, "told that it's declined") == ["dairy"]
    expect since.outgoing_calls("PUT").is_empty() and Peers.standing() == ["mill"]
  })
}

test "a release is retried, keeps to --parallel, and isn't cut short by a signal" {
  with_heat(() => {
    for site in heat_ids { Peers.set_lag(site, 1s) }
    set_disk_fault(:slow(100ms))
    Peers.set_broken_site("mill")
    process = release_to(0, options: "--parallel 2").launch()

    // The first of these is while the releases are being saved.
    wait(each(300ms, 2s))
    process.signal(each(unix.SignalKind.int, :term, :hup))
    wait(5s)
    Peers.set_broken_site(none)

    expect process.wait_for_exit(10s) == 0 and Peers.told() == heat_ids
    expect process.stdout().starts_with("Release for call heat.\n")
    expect Peers.most_contacts_at_once() == 2
  })
}

test "a release stands even if the grace period ends before its site gets a place" {
  with_heat(() => {
    Peers.set_lag("quarry", 6s)
    run = release_to(0, options: "--parallel 1 --grace 1s").run()
    expect run.exit_code == 3 and reported(run.stdout, "released, and NOT TOLD") == heat_ids
    expect Command { target: 750, options: "--grace 1s" }.run().stdout.contains("Committed: 0 kW\n")
  })
}

test "a release that's refused contacts nobody, and changes nothing" {
  with_heat(() => {
    write_file("three.json", json.encode(heat_sites()[..3]))
    (now, command, message) = each(
      ("10:00", release_to(0, "haet"), "has no request of that name"),
      ("13:00", release_to(0), "ended at 2027-03-01T13:00:00"),
      ("10:00", Command { ..release_to(0), target: 100 }, "can't be given with"),
      ("10:00", Command { ..release_to(0), deadline: at("11:00") }, "can't be given with"),
      ("10:00", Command { ..release_to(0), start: at("12:00") }, "can't be given with"),
      ("10:00", Command { ..release_to(0), end: at("13:00") }, "can't be given with"),
      ("10:00", release_to(0, options: "--patience 1s"), "can't be given with"),
      ("10:00", Command { ..release_to(0), roster: "three.json" }, "site spare may be booked"),
      ("10:00", release_to(-1), "can't be negative"),
    )
    move_clock(at(now) - Clock.now())
    run = run_idle(command)
    expect run.exit_code == 2 and run.stdout.is_empty() and run.stderr.contains(message)
  })
}

// ## Kills and a failing disk

test "a release that can't be saved isn't sent, and its site stays committed" {
  with_heat(() => {
    set_disk_fault(:full)
    run = run_idle(release_to(500))
    expect run.exit_code == 3 and reported(run.stdout, "committed") == heat_ids
    expect run.stdout.ends_with(
      "\nThe release couldn't be saved for: quarry, spare.\n"
        + "They're still committed. To release them, run this again.\n"
    )

    set_disk_fault(:ok)
    expect release_to(500).run().exit_code == 0 and Peers.booked() == ["dairy", "mill"]
  })
}

test "wherever a save fails, a site that's reported as committed stays so" {
  with_heat(() => {
    change = each(0..16)
    main_host().edit_disk(disk => { disk.failing_changes = [change] })
    committed = reported(release_to(500).run().stdout, "committed")
    main_host().edit_disk(disk => { disk.failing_changes = [] })

    expect committed.has("dairy") and committed.has("mill") and Peers.booked() == committed
    expect reported(Command { target: 750 }.run().stdout, "committed") == committed
  })
}

test "a release that an earlier run didn't sync is synced before its site is told" {
  with_heat(() => {
    // The spare's new file takes the old one's name, and then the folder can't be synced.
    set_disk_fault(:error_after(1))
    expect release_to(600).run().exit_code == 3
    expect run_idle(Command { target: 750 }).exit_code == 2
    set_disk_fault(:ok)

    Peers.set_lag("spare", 4s)
    _ = each(release_to(600), Command { target: 750 }).launch()
    wait(1s)
    expect Peers.told() == ["spare"]

    simulate(only: [], () => power_loss())
    expect_settled_by(Command { target: 750 })
  })
}

test "a release that was killed as it told a site is final" {
  with_heat(() => {
    Peers.set_lag("spare", 4s)
    process = release_to(500).launch()
    wait(1s)
    process.signal(:kill)
    wait(1s)
    expect Peers.told().has("spare")

    run = Command { target: 750 }.run()
    expect run.exit_code == 1 and run.stdout.contains("Committed: 500 kW\n")
    expect reported(run.stdout, "released, and told") == ["quarry", "spare"]
  })
}

test "whatever fails in a release, a site that was told never counts, and enough stay booked" {
  set_time_limit(120s)
  with_heat(() => {
    release = simulate(() => release_to(500, options: "--grace 2s").run())
    power_loss()
    expect reported(release.stdout, "committed").all(site => Peers.booked().has(site))
    expect_settled_by(Command { target: 750 })
    expect Peers.booked().has("dairy") and Peers.booked().has("mill")

    expect release_to(500).run().exit_code == 0 and Peers.booked() == ["dairy", "mill"]
  })
}

// ## Two runs at once

test "a release can't start while another run has the folder" {
  with_heat(() => {
    Peers.set_lag("spare", 4s)
    first = release_to(500).launch()
    wait(1s)
    second = run_idle(release_to(0))
    expect second.exit_code == 2 and second.stderr.contains("another run is using")
    expect first.wait_for_exit(5s) == 0 and Peers.booked() == ["dairy", "mill"]
  })
}

test "two releases at once leave the call what the lower one needs" {
  with_heat(() => {
    runs = simulate(only: [], () => tasks.map([601, 500], kw => release_to(kw).run()))
    expect runs.all(run => run.exit_code is 0 | 1 | 2) and runs.any(run => run.exit_code == 0)
    expect Peers.booked()
      == if runs[1].exit_code == 0 { heat_ids[..2] } else { ["dairy", "mill", "spare"] }
    expect_settled_by(Command { target: 750 })
  })
}
