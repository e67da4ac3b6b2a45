// Rule 12: no request or release goes out unless it was saved in the folder that the run read.
import file_details
import io
import server/scenarios {
  HostProcess, Peers, checkpoint, main_host, read_file, set_disk_fault, wait,
}
import /src/fake_service { FakeService }
import /src/main { with_service }
import /src/roster { SiteId }
import ./helpers/checks { files_in, reported }
import ./helpers/commands { Command, from_now, release_to }
import ./helpers/scenes { with_sites, write_equal_roster }

with scenarios, Peers = FakeService.new()

test "nobody is asked if the history can't be saved" {
  with_service(() => {
    set_disk_fault(:full)
    run = Command {}.run()
    expect run.exit_code == 3 and Peers.asked().is_empty() and Peers.told().is_empty()
    expect run.stdout.starts_with("Call heat closed because the history couldn't be saved.")
    expect reported(run.stdout, "not asked").size == 4
  })
}

test "if the disk fills during a call, sites are still told, and a booked one still rests" {
  with_service(() => {
    Peers.set_habit("mill", :accepts(5s))
    Peers.set_habit("dairy", :ignores)
    process = Command {}.launch()
    wait(2s)
    set_disk_fault(:full)

    expect process.wait_for_exit(10s) == 3
    expect reported(process.stdout(), "committed") == ["mill"] and Peers.standing() == ["mill"]
    expect process.stdout().contains("for: dairy, mill.\nRunning this call again would withdraw")

    set_disk_fault(:ok)
    expect reported(Command { name: "next" }.run().stdout, "resting").has("mill")
  })
}

// ## A history folder that's replaced

// Moves the history to history.old, and leaves a link to it.
fn link_history() {
  main_host().run_function(() => {
    io.rename("history", "history.old")
    file_details.make_symlink("history.old", "history")
  })
}

fn point_link_at_empty_folder() {
  main_host().run_function(() => {
    io.make_folders("empty")
    io.remove("history")
    file_details.make_symlink("empty", "history")
  })
}

// Moves the history to history.old, and puts a copy in its place.
fn replace_history_by_copy() {
  main_host().run_function(() => {
    io.rename("history", "history.old")
    io.make_folders("history")

    // A save's hidden file may be gone by the time that it would be read.
    for name in io.list_names("history.old").filter(name => not name.starts_with(".")) {
      io.save("history/{name}", io.read("history.old/{name}"))
    }
  })
}

// Starts a call that turns to the mill after 3 s, and returns after 1 s.
fn start_behind_mute() -> HostProcess {
  Peers.set_habit("mute", :ignores)
  process =
    Command { name: "one", target: 100, deadline: from_now(20s), options: "--patience 3s" }.launch()
  wait(1s)
  write_equal_roster(["mill"])
  process
}

test "a call whose folder is replaced asks nobody else, and leaves the new folder alone" {
  with_sites(["mute", "mill"], () => {
    is_link = each(false, true)
    if is_link { link_history() }
    one = start_behind_mute()
    if is_link { point_link_at_empty_folder() } else { replace_history_by_copy() }

    expect Command { name: "two", target: 100, deadline: from_now(20s) }.run().exit_code == 0
    files = files_in("history")
    since = checkpoint()
    expect one.wait_for_exit(5s) == 3 and files_in("history") == files
    expect one.stdout().starts_with("Call one closed because the history couldn't be saved.")
    expect one.stdout().contains("Committed: 0 kW\n")
    expect one.stderr().contains("--history no longer leads to the folder that this run read")
    expect not since.outgoing_calls("").any(call => call.contains("/sites/mill/"))
    expect Peers.told() == ["mute"] and Peers.booked() == ["mill"]
  })
}

test "a link to the history that stays put works, and keeps a second run out" {
  with_sites(["mute", "mill"], () => {
    link_history()
    one = start_behind_mute()
    expect Command { name: "two", target: 100, deadline: from_now(20s) }.run().exit_code == 2
    expect one.wait_for_exit(5s) == 0 and Peers.booked() == ["mill"]
  })
}

test "a try that can't be saved since the folder was replaced is only logged" {
  with_sites(["mill"], () => {
    expect Command { target: 100, deadline: from_now(20s) }.run().exit_code == 0
    Peers.set_lag("mill", 6s)
    process = release_to(0, options: "--grace 2s").launch()
    wait(1s)
    replace_history_by_copy()

    files = files_in("history")
    expect process.wait_for_exit(5s) == 3 and files_in("history") == files
    expect process.stderr().contains("can't save that it was tried")
    expect reported(process.stdout(), "released, and NOT TOLD") == ["mill"]
    expect not process.stdout().contains("history")
  })
}

type Milliseconds = Int where 0 <= it <= 500

test "whenever the folder is replaced, all that goes out was saved in the one that was read" (
  is_link: Bool,
  is_release: Bool,
  after_ms: Milliseconds,
) {
  set_time_limit(120s)
  ids: List<SiteId> = ["dairy", "mill", "quarry"]
  with_sites(ids, () => {
    if is_link { link_history() }
    if is_release {
      expect Command { target: 300, deadline: from_now(20s) }.run().exit_code == 0
    }

    // A slow disk lets the change fall inside a save.
    set_disk_fault(:slow(30ms), optional: true)
    command = if is_release {
      release_to(0)
    } else {
      Command { target: 300, deadline: from_now(20s) }
    }

    process = Command { ..command, options: "--parallel 2" }.launch()
    wait(10ms + 1ms * after_ms)
    set_disk_fault(:ok)
    if is_link { point_link_at_empty_folder() } else { replace_history_by_copy() }

    files = files_in("history")
    expect process.wait_for_exit(5s) is some(0 | 3) and files_in("history") == files
    for site in Peers.asked() {
      saved = read_file("history.old/{site}.json") else ""
      expect saved.contains(`"heat"`)
      if is_release and Peers.told().has(site) { expect saved.contains(`"status": "releas`) }
    }

    // A copy that was taken after the move knows of all that went out.
    if not is_link {
      expect Command { name: "next", target: 300, deadline: from_now(20s) }.run().exit_code is 0 | 1
      report = release_to(1000).run().stdout
      expect reported(report, "committed").all(site => Peers.booked().has(site))
    }
  })
}
