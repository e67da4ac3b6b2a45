// The rosters and the histories that several files' tests begin with.
import json
import server/scenarios { CommandResult, Peers, move_clock, wait, write_file }
import /src/fake_service { FakeService }
import /src/main { with_service }
import /src/roster { Kilowatts, Site, SiteId }
import /src/samples { at, regular, reserve }
import ./commands { Command }

with scenarios, Peers = FakeService.new()

// ## The usual roster

// Leaves the mill booked. The dairy accepts once nobody is listening.
pub fn start_and_kill() {
  Peers.set_habit("dairy", :accepts(10s))
  process = Command {}.launch()
  wait(5s)
  process.signal(:kill)
  wait(10s)
}

// ## Equal sites

pub fn numbered_ids(count: Size) -> List<SiteId> {
  List.filled_by(count, number => "site-{number}")
}

pub fn write_equal_roster(ids: [SiteId]) {
  sites = ids.map(id => Site { id, capacity_kw: 100, rest_minutes: 60 })
  write_file("roster.json", json.encode(sites))
}

// The scene begins at 10:00, with regular sites that each have 100 kW and an hour's rest.
pub fn with_sites(ids: [SiteId], scene: fn()) {
  with_service(() => {
    write_equal_roster(ids)
    Peers.set_rest(1h)
    move_clock(at("10:00") - Clock.now())
    scene()
  })
}

// ## Slow sites

// Returns regular sites of 10 kW, whose contacts each take `lag`.
pub fn slow_sites(count: Size, lag: Duration) -> List<Site> {
  sites = List.filled_by(count, number => regular("slow-{number}", 10))
  for site in sites { Peers.set_lag(site.id, lag) }
  sites
}

pub fn write_slow_roster(slow_count: Size, lag: Duration, others: [Site] = []) {
  write_file("roster.json", json.encode(slow_sites(slow_count, lag) + others))
}

// ## Four sites that are booked

pub const heat_ids: List<Text> = ["dairy", "mill", "quarry", "spare"]

pub fn heat_sites(mill_kw: Kilowatts = 300) -> List<Site> {
  sites = [
    regular("quarry", 100),
    regular("dairy", 200),
    regular("mill", mill_kw),
    reserve("spare", 150),
  ]
  sites.map(site => Site { ..site, rest_minutes: 240 })
}

// The scene begins at 10:00, and the call "heat" has booked all four sites from 12:00 to 13:00.
pub fn with_heat(scene: fn()) {
  with_service(() => {
    write_file("roster.json", json.encode(heat_sites()))
    Peers.set_rest(4h)
    expect Command { target: 750 }.run().exit_code == 0 and Peers.booked() == heat_ids
    move_clock(at("10:00") - Clock.now())
    scene()
  })
}

// Runs a new call that needs all four sites.
pub fn call_all(name: Str, start: Str, end: Str) -> CommandResult {
  Command { name, target: 750, deadline: at("13:00"), start: at(start), end: at(end) }.run()
}
