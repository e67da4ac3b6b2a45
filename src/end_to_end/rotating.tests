// Rule 11: with --rotate, sites share the calls out.
import tasks
import server/scenarios { Peers, checkpoint, move_clock, power_loss, wait }
import /src/fake_service { FakeService, Habit }
import /src/samples { at }
import ./helpers/checks { reported, run_idle }
import ./helpers/commands { Command, release_to }
import ./helpers/drawn { PlaceCount, SiteCount, Target }
import ./helpers/scenes { numbered_ids, with_sites, write_equal_roster }

with scenarios, Peers = FakeService.new()

// Days are counted from Monday, 1 March.
const monday = 0
const tuesday = 1
const wednesday = 2
const thursday = 3
const friday = 4
const saturday = 5

fn go_to(day: Int, time_of_day: Str) { move_clock(at(time_of_day) + 24h * day - Clock.now()) }

fn with_four_sites(scene: fn()) { with_sites(["quarry", "dairy", "mill", "foundry"], scene) }

fn call_on(day: Int, target: Int, take options: Text = "--rotate --parallel 1") -> Command {
  later = 24h * day
  Command {
    name: "day-{day}",
    target,
    deadline: at("11:00") + later,
    start: at("12:00") + later,
    end: at("13:00") + later,
    options,
  }
}

// Runs a call that has to meet its target. Returns the sites that it asks, in order, and checks
// that it books just those, apart from any that are to refuse or stay silent.
fn asked_by(command: Command, unwilling: [Text] = []) -> List<Text> {
  earlier = Peers.asked().size
  run = command.run()
  asked = Peers.asked_in_order()
  expect run.exit_code == 0
  expect reported(run.stdout, "committed")
    == asked[earlier..].filter(site => not unwilling.has(site)).sorted()
  asked[earlier..]
}

// Does the same for a day's rotating call, at 10:00 that day.
fn asked_on(day: Int, target: Int, unwilling: [Text] = []) -> List<Text> {
  go_to(day, "10:00")
  asked_by(call_on(day, target), unwilling)
}

test "--rotate shares calls out, and the table stays in the roster's order" {
  with_four_sites(() => {
    expect asked_on(monday, 300) == ["quarry", "dairy", "mill"]

    go_to(tuesday, "10:00")
    run = call_on(tuesday, 300).run()
    expect run.exit_code == 0 and Peers.asked_in_order()[3..] == ["foundry", "quarry", "dairy"]
    expect run.stdout == """
      Call day-1 closed because the target was met.
      Target: 300 kW
      Committed: 300 kW
      Unanswered: 0 kW
      Shortfall: 0 kW

      quarry   100 kW  committed
      dairy    100 kW  committed
      foundry  100 kW  committed
      mill     100 kW  not asked

      """

    expect asked_on(wednesday, 300) == ["mill", "foundry", "quarry"]
    expect asked_on(thursday, 300) == ["dairy", "mill", "foundry"]
  })
}

test "calls without --rotate go by the roster, and still count as turns" {
  with_four_sites(() => {
    for day in monday..=thursday {
      go_to(day, "10:00")
      expect asked_by(call_on(day, 300, "--parallel 1")) == ["quarry", "dairy", "mill"]
    }

    expect asked_on(friday, 100) == ["foundry"]
    expect asked_on(saturday, 100) == ["foundry"]
  })
}

test "a rotating call that was killed goes back to the same site" {
  with_four_sites(() => {
    expect asked_on(monday, 100) == ["quarry"]

    go_to(tuesday, "10:00")
    command = call_on(tuesday, 100, each("--rotate --parallel 1", "--rotate"))
    Peers.set_habit("dairy", :ignores)
    process = command.launch()
    wait(5s)
    process.signal(:kill)
    wait(1s)
    expect Peers.asked_in_order() == ["quarry", "dairy"]

    Peers.set_habit("dairy", :accepts(0s))
    since = checkpoint()
    expect asked_by(command) == ["dairy"] and Peers.told() == ["dairy"]
    expect since.outgoing_calls("").size == 2 and Peers.booked() == ["dairy", "quarry"]
  })
}

test "--rotate is refused with --release-to" {
  with_four_sites(() => {
    expect asked_on(monday, 200) == ["quarry", "dairy"]

    run = run_idle(release_to(0, "day-{monday}", "--rotate"))
    expect run.exit_code == 2 and run.stdout.is_empty()
    expect run.stderr.contains("--rotate can't be given with --release-to, since a release asks")
    expect Peers.booked() == ["dairy", "quarry"]
  })
}

test "a call that rotated is still released from the bottom of the roster up" {
  with_four_sites(() => {
    expect asked_by(call_on(friday, 300)) == ["quarry", "dairy", "mill"]
    expect asked_by(call_on(monday, 200)) == ["foundry", "quarry"]
    expect release_to(100, "day-{monday}").run().exit_code == 0 and Peers.told() == ["foundry"]
  })
}

// ## What counts as a turn

test "a refusal isn't a turn, and nor is silence" {
  with_four_sites(() => {
    Peers.set_habit("quarry", each(Habit.refuses(0s), Habit.ignores))
    expect asked_on(monday, 100, unwilling: ["quarry"]) == ["quarry", "dairy"]

    Peers.set_habit("quarry", :accepts(0s))
    expect asked_on(tuesday, 200) == ["quarry", "mill"]
  })
}

test "a released booking is a turn unless its site was told before the start" {
  with_four_sites(() => {
    (released_at, is_told, next) =
      each(("10:30", true, "dairy"), ("12:20", true, "mill"), ("10:30", false, "mill"))
    expect asked_on(monday, 200) == ["quarry", "dairy"]

    go_to(monday, released_at)
    if not is_told { Peers.set_broken_site("dairy") }
    release = release_to(100, "day-{monday}").run()
    expect release.exit_code == if is_told { 0 } else { 3 }
    expect reported(release.stdout, "released") == ["dairy"]

    Peers.set_broken_site(none)
    expect asked_on(tuesday, 100) == [next]
  })
}

test "a turn counts for a call that starts up to 30 days after it" {
  with_four_sites(() => {
    (start, site) = each(("12:00", "dairy"), ("12:01", "quarry"))
    expect asked_on(monday, 100) == ["quarry"]

    go_to(30, "10:00")
    expect asked_by(Command { ..call_on(30, 100), start: at(start) + 24h * 30 }) == [site]
  })
}

test "a booking for a later day is already a turn" {
  with_four_sites(() => {
    expect asked_by(call_on(friday, 100)) == ["quarry"]
    expect asked_on(tuesday, 100) == ["dairy"]
  })
}

test "whatever fails in a rotating call, the next one starts with a site that has had no turn" {
  set_time_limit(120s)
  with_four_sites(() => {
    _ = simulate(() => call_on(monday, 100, "--rotate --parallel 1 --grace 2s").run())
    power_loss()
    standing = Peers.standing()

    // A new site comes last, so that there's always one with no turn.
    write_equal_roster(["quarry", "dairy", "mill", "foundry", "rink"])
    expect asked_on(tuesday, 100) is [site] and not standing.has(site)
  })
}

test "two rotating calls at once don't give one site both turns" {
  with_four_sites(() => {
    days = [monday, tuesday]
    runs = simulate(only: [], () => tasks.map(days, day => call_on(day, 100).run()))
    expect runs.all(run => run.exit_code is 0 | 2)
    expect Peers.asked_in_order().join(" ")
      == if runs.all(run => run.exit_code == 0) { "quarry dairy" } else { "quarry" }
  })
}

// ## Thirty days of calls

// Runs a rotating call each day on sites of 100 kW, and checks their bookings after each.
fn expect_fair_shares(site_count: Size, targets: [Int], options: Str) {
  ids = numbered_ids(site_count)
  with_sites(ids, () => {
    for day, target in targets {
      go_to(day, "10:00")
      expect asked_by(call_on(day, target, options)).size == target.ceil_div(100)

      booked = Peers.booked()
      turns = ids.map(id => booked.count(site => site == id))
      expect turns.all(most => turns.all(fewest => most - fewest <= 1))
    }
  })
}

test "ten sites share 30 days of calls for three of them" {
  expect_fair_shares(10, List.filled(31, 300), "--rotate")
}

type Percent = Int where 1 <= it <= 100

test "identical sites stay within one turn of each other through 30 days of rotating calls" (
  site_count: SiteCount,
  percents_needed: [Percent; 31],
  places: PlaceCount,
) {
  set_time_limit(120s)
  targets: List<Int> = percents_needed.map(percent => percent * site_count)
  expect_fair_shares(site_count, targets, "--rotate --parallel {places}")
}
