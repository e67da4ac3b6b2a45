#!/usr/bin/env python3
# Runs the built program against the demo's service, with real sockets, files and signals.
import contextlib
import datetime
import json
import os
import pathlib
import select
import signal
import subprocess
import sys
import time

sys.dont_write_bytecode = True
from harness import booked, demo, finish, launch, reported, reset_service, run_cases, service, start, write_willing_roster


def reserves_fill_in_and_then_rest():
    report = finish(start(demo / "roster.json", "first", "a", 650, "--patience", "2s"), 0)
    assert reported(report, "committed") == booked() == ["cold-store", "mill", "quarry"], report

    sites = [site for site in json.loads((demo / "roster.json").read_text()) if site["id"] != "foundry"]
    pathlib.Path("answering.json").write_text(json.dumps(sites))
    report = finish(start("answering.json", "second", "a", 100), 1)
    assert reported(report, "resting") == booked() == ["cold-store", "mill", "quarry"], report


def a_signal_winds_down_even_if_nobody_reads_the_log():
    process = start(demo / "roster.json", "stopped", "b", 650, stderr=subprocess.PIPE)
    while '"quarry": committed' not in (line := process.stderr.readline()):
        assert line, "it ended early"

    # Ctrl-C also ends the `tee` in `drcall … 2>&1 | tee log`.
    process.stderr.close()
    process.stderr = None
    process.send_signal(signal.SIGINT)
    report = finish(process, 1)
    assert report.startswith("Call stopped closed because it was stopped."), report
    assert [site for site, _ in service.withdrawn].count("foundry") == 1


def add_a_year_of_calls(history, site_count):
    requests = []
    for day in range(365):
        start = datetime.datetime(2020, 1, 1) + datetime.timedelta(days=day)
        period = {"start": f"{start:%F}T12:00:00Z", "end": f"{start:%F}T13:00:00Z"}
        requests.append(
            {"id": "old", "call": f"day-{day}", "period": period, "kw": 10, "rest_minutes": 60, "status": "committed"}
        )

    # Hard links keep this small on disk.
    pathlib.Path(history, "old-0.json").write_text(json.dumps({"requests": requests}))
    for number in range(1, site_count):
        os.link(f"{history}/old-0.json", f"{history}/old-{number}.json")


def wait_until_reading(process):
    # Only the history is as much as a megabyte.
    while int(pathlib.Path(f"/proc/{process.pid}/io").read_text().split()[1]) < 1_000_000:
        assert process.poll() is None, "it ended early"
        time.sleep(0.005)


def a_signal_while_the_history_is_read_winds_down():
    sites = [{"id": site, "capacity_kw": 100, "rest_minutes": 60} for site in ["mill", "foundry", "quarry"]]
    pathlib.Path("three.json").write_text(json.dumps(sites))
    call = ("three.json", "early", "f")
    process = start(*call, 200, stderr=subprocess.PIPE)
    while '"mill": committed' not in (line := process.stderr.readline()):
        assert line, "it ended early"
    process.kill()
    process.communicate()
    add_a_year_of_calls("f", 5000)

    # A second Ctrl-C doesn't wait for the history.
    process = start(*call, 200)
    wait_until_reading(process)
    process.send_signal(signal.SIGINT)
    time.sleep(0.3)
    assert process.poll() is None
    process.send_signal(signal.SIGINT)
    assert finish(process, -signal.SIGINT) == "" and not service.withdrawn

    for sign in [signal.SIGTERM, signal.SIGINT, signal.SIGHUP]:
        process = start(*call, 200)
        wait_until_reading(process)
        process.send_signal(sign)
        report = finish(process, 1)
        assert report.startswith("Call early closed because it was stopped."), report
        assert sorted(site for site, _ in service.asked) == ["foundry", "mill"]
        assert [site for site, _ in service.withdrawn] == ["foundry"]

    process = launch(*call, "--release-to", "0")
    wait_until_reading(process)
    process.terminate()
    assert reported(finish(process, 0), "released, and told") == ["mill"] and booked() == []


def a_call_goes_on_while_its_log_is_stalled():
    # This is the pipe in `drcall … 2>&1 | less`, once it has filled.
    reader, writer = os.pipe()
    os.set_blocking(writer, False)
    with contextlib.suppress(BlockingIOError):
        while True:
            os.write(writer, b"\n")
    os.set_blocking(writer, True)

    process = start(demo / "roster.json", "stalled", "d", 650, "--patience", "2s", stderr=writer)
    report = finish(process, 0, timeout=60)
    assert reported(report, "committed") == booked() == ["cold-store", "mill", "quarry"], report
    os.close(reader)
    os.close(writer)


def a_lost_report_is_given_again():
    ids = write_willing_roster("one.json", 1)
    with open("/dev/full", "w") as full_disk:
        process = start("one.json", "lost", "g", 10, stdout=full_disk, stderr=subprocess.PIPE)
    log = process.communicate(timeout=60)[1]
    assert process.returncode == 3 and "the report was lost" in log and booked() == ids, log

    # The service has now forgotten the booking, so any contact would show.
    reset_service()
    assert reported(finish(start("one.json", "lost", "g", 10), 0), "committed") == ids
    assert not service.asked and not service.withdrawn


def a_signal_doesnt_wait_for_a_piped_roster():
    roster = (demo / "roster.json").read_text()
    reader, writer = os.pipe()
    os.write(writer, roster[: len(roster) // 2].encode())
    process = start("/dev/stdin", "piped", "h", 100, stdin=reader, stderr=subprocess.PIPE)

    # Once the pipe is empty, the program is waiting for the rest.
    time.sleep(1)
    while select.select([reader], [], [], 0)[0]:
        assert process.poll() is None, "it ended early"
        time.sleep(0.05)

    process.terminate()
    report, log = process.communicate(timeout=60)
    assert process.returncode == 2 and report == "" and "can't use the roster" in log, log
    assert not service.asked and not service.withdrawn and not os.listdir("h")
    os.close(reader)
    os.close(writer)


def a_large_roster_is_filled_and_then_released(size=int(os.environ.get("SITES", 2000))):
    kinds = ["mill"] * 8 + ["dairy", "foundry"]
    sites = [
        {"id": f"{kinds[n % 10]}-{n}", "capacity_kw": 10, "rest_minutes": 60, "reserve": n >= size / 2}
        for n in range(size)
    ]
    pathlib.Path("large.json").write_text(json.dumps(sites))
    report = finish(start("large.json", "large", "c", size * 5, "--patience", "3s"), 0)
    assert reported(report, "committed") == booked() and len(booked()) == size / 2

    for need in [size, 0]:
        report = finish(launch("large.json", "large", "c", "--release-to", str(need)), 0)
        assert reported(report, "committed") == booked() and len(booked()) == need / 10
        assert f"Released: {size * 5 - need} kW\n" in report


def a_large_roster_shares_its_calls_out(size=int(os.environ.get("SITES", 2000))):
    ids = write_willing_roster("equal.json", size)
    for day, half in enumerate([ids[: size // 2], ids[size // 2 :]]):
        report = finish(start("equal.json", f"day-{day}", "e", len(half) * 10, "--rotate", day=day), 0)
        assert reported(report, "committed") == sorted(half)
    assert booked() == sorted(ids)


run_cases(
    reserves_fill_in_and_then_rest,
    a_signal_winds_down_even_if_nobody_reads_the_log,
    a_signal_while_the_history_is_read_winds_down,
    a_call_goes_on_while_its_log_is_stalled,
    a_lost_report_is_given_again,
    a_signal_doesnt_wait_for_a_piped_roster,
    a_large_roster_is_filled_and_then_released,
    a_large_roster_shares_its_calls_out,
)
