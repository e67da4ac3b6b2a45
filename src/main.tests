// `with_service` runs the real main against a fake service, on a simulated network, disk and clock.
// Each scene begins on 2027-03-01 at 09:00 UTC. This file tests how a run starts, and end_to_end/
// has the tests of each rule in NOTES.md.
import json
import server/scenarios { Peers, peer_address, run_command, write_file }
import ./end_to_end/helpers/checks { run_idle }
import ./end_to_end/helpers/commands { Command }
import ./fake_service { FakeService }
import ./samples { at, regular, reserve }

with scenarios, Peers = FakeService.new()

const roster_file = `
  [
    {"id": "mill", "capacity_kw": 300, "rest_minutes": 120},
    {"id": "dairy", "capacity_kw": 200, "rest_minutes": 120},
    {"id": "quarry", "capacity_kw": 250, "rest_minutes": 120, "reserve": true},
    {"id": "rink", "capacity_kw": 100, "rest_minutes": 120, "reserve": true}
  ]
  `

const token_setting = "DISPATCH_TOKEN=placeholder-token"

fn url_setting() -> Text { "DISPATCH_URL={peer_address("dispatch")}" }

pub fn with_service(scene: fn()) { with_settings([url_setting(), token_setting], scene) }

fn with_settings(variables: [Str], scene: fn()) {
  scenarios.run(
    main,
    autostart: false,
    settings: variables,
    files: [("roster.json", roster_file), ("history/README", "")],
    scene,
  )
}

test "nobody is asked if the command line, the roster or the history is unusable" {
  with_service(() => {
    write_file("bad.json", `[{"id": "mill"}]`)
    write_file("twice.json", json.encode([regular("mill", 300), reserve("mill", 200)]))
    write_file("damaged/rink.json", "[")
    (command, message) = each(
      (Command { target: 0 }, "--target"),
      (Command { target: none }, "--target is needed (see --help)"),
      (Command { deadline: none }, "--deadline is needed"),
      (Command { start: none }, "--start is needed"),
      (Command { end: none }, "--end is needed"),
      (Command { name: "' '" }, "--name"),
      (Command { options: "--parallel 0" }, "--parallel"),
      (Command { deadline: at("12:01") }, "--deadline is after --start"),
      (Command { end: at("12:00") }, "--end isn't after --start"),
      (Command { roster: "bad.json" }, "can't use the roster"),
      (Command { roster: "twice.json" }, "is listed twice"),
      (Command { history: "histroy" }, "doesn't exist"),
      (Command { history: "damaged" }, "rink.json is damaged"),
    )
    run = command.run()
    expect run.exit_code == 2 and run.stderr.contains(message) and Peers.asked().is_empty()
  })
}

test "nobody is contacted without a token, and an address that it's safe to send one to" {
  (url, token, reason) = each(
    ("UNUSED=1", token_setting, "DISPATCH_URL"),
    (url_setting(), "UNUSED=1", "DISPATCH_TOKEN"),
    ("DISPATCH_URL=http://grid.example", token_setting, "https"),
  )
  with_settings([url, token], () => {
    run = run_idle(Command {})
    expect run.exit_code == 2 and run.stdout.is_empty() and run.stderr.contains(reason)
  })
}

test "--help gives --rotate" {
  with_service(() => { expect run_command("--help").stdout.contains("--rotate") })
}
