#!/usr/bin/env python3
# Runs the built program against the demo's service, with real sockets, files and signals.
import contextlib
import datetime
import json
import os
import pathlib
import signal
import subprocess
import sys
import time

demo = pathlib.Path(__file__).resolve().parent.parent / "demo"
sys.path.insert(0, str(demo))
sys.dont_write_bytecode = True
from service import Service

service = Service(int(os.environ["PORT"]))
environment = {**os.environ, "DISPATCH_URL": os.environ["URL"], "DISPATCH_TOKEN": "placeholder"}


def now():
    return datetime.datetime.now(datetime.timezone.utc)


began = now()


def launch(roster, name, history, *options, stderr=subprocess.DEVNULL):
    return subprocess.Popen(
        [os.environ["PROGRAM"], roster, "--name", name, "--history", history, *options],
        env=environment, stdout=subprocess.PIPE, stderr=stderr, text=True,
    )


def start(roster, name, history, target, *options, day=0, seconds_left=600, stderr=subprocess.DEVNULL):
    os.makedirs(history, exist_ok=True)
    deadline = now() + datetime.timedelta(seconds=seconds_left)
    arguments = ["--target", str(target), "--deadline", deadline.isoformat(), *options]
    for option, minutes in [("--start", 60), ("--end", 120)]:
        arguments += [option, (began + datetime.timedelta(days=day, minutes=minutes)).isoformat()]
    return launch(roster, name, history, *arguments, stderr=stderr)


def finish(process, exit_code, timeout=300):
    try:
        report = process.communicate(timeout=timeout)[0]
    finally:
        process.kill()
    assert process.returncode == exit_code, (process.returncode, report[:1000])
    return report


def reported(report, words):
    return sorted(line.split()[0] for line in report.splitlines() if f" kW  {words}" in line)


def booked():
    standing = [key for key in service.asked if key not in service.withdrawn]
    return sorted(key[0] for key in standing if service.answer(key) == "accepted")


def write_willing_roster(path, size):
    ids = [f"mill-{n}" for n in range(size)]
    sites = [{"id": site, "capacity_kw": 10, "rest_minutes": 60} for site in ids]
    pathlib.Path(path).write_text(json.dumps(sites))
    return ids


def reset_service():
    service.asked.clear()
    service.withdrawn.clear()
    service.answer_seconds = 1


def reserves_fill_in_and_then_rest():
    report = finish(start(demo / "roster.json", "first", "a", 650, "--patience", "2s"), 0)
    assert reported(report, "committed") == booked() == ["cold-store", "mill", "quarry"], report

    sites = [site for site in json.loads((demo / "roster.json").read_text()) if site["id"] != "foundry"]
    pathlib.Path("answering.json").write_text(json.dumps(sites))
    report = finish(start("answering.json", "second", "a", 100), 1)
    assert reported(report, "resting") == booked() == ["cold-store", "mill", "quarry"], report


def a_signal_winds_down_even_if_nobody_reads_the_log():
    process = start(demo / "roster.json", "stopped", "b", 650, stderr=subprocess.PIPE)
    while '"quarry": committed' not in (line := process.stderr.readline()):
        assert line, "it ended early"

    # Ctrl-C also ends the `tee` in `drcall … 2>&1 | tee log`.
    process.stderr.close()
    process.stderr = None
    process.send_signal(signal.SIGINT)
    report = finish(process, 1)
    assert report.startswith("Call stopped closed because it was stopped."), report
    assert [site for site, _ in service.withdrawn].count("foundry") == 1


def a_call_goes_on_while_its_log_is_stalled():
    # This is the pipe in `drcall … 2>&1 | less`, once it has filled.
    reader, writer = os.pipe()
    os.set_blocking(writer, False)
    with contextlib.suppress(BlockingIOError):
        while True:
            os.write(writer, b"\n")
    os.set_blocking(writer, True)

    process = start(demo / "roster.json", "stalled", "d", 650, "--patience", "2s", stderr=writer)
    report = finish(process, 0, timeout=60)
    assert reported(report, "committed") == booked() == ["cold-store", "mill", "quarry"], report
    os.close(reader)
    os.close(writer)


def a_large_roster_is_filled_and_then_released(size=int(os.environ.get("SITES", 2000))):
    kinds = ["mill"] * 8 + ["dairy", "foundry"]
    sites = [
        {"id": f"{kinds[n % 10]}-{n}", "capacity_kw": 10, "rest_minutes": 60, "reserve": n >= size / 2}
        for n in range(size)
    ]
    pathlib.Path("large.json").write_text(json.dumps(sites))
    report = finish(start("large.json", "large", "c", size * 5, "--patience", "3s"), 0)
    assert reported(report, "committed") == booked() and len(booked()) == size / 2

    for need in [size, 0]:
        report = finish(launch("large.json", "large", "c", "--release-to", str(need)), 0)
        assert reported(report, "committed") == booked() and len(booked()) == need / 10
        assert f"Released: {size * 5 - need} kW\n" in report


def a_large_roster_shares_its_calls_out(size=int(os.environ.get("SITES", 2000))):
    ids = write_willing_roster("equal.json", size)
    for day, half in enumerate([ids[: size // 2], ids[size // 2 :]]):
        report = finish(start("equal.json", f"day-{day}", "e", len(half) * 10, "--rotate", day=day), 0)
        assert reported(report, "committed") == sorted(half)
    assert booked() == sorted(ids)


def spare_places_dont_hold_a_call_up():
    for size in [20_000, 50_000]:
        needed = sorted(write_willing_roster("wide.json", size)[:100])
        seconds = []
        for places in ["16", str(size + 1)]:
            reset_service()
            service.answer_seconds = 3
            run_began = time.monotonic()
            process = start("wide.json", "wide", f"f-{size}-{places}", 1000, "--parallel", places, seconds_left=20)
            assert reported(finish(process, 0), "committed") == needed
            assert sorted(site for site, _ in service.asked) == needed
            seconds.append(time.monotonic() - run_began)

        # A poll may just miss its answer, and then takes another second.
        assert seconds[1] < 1.5 * seconds[0] + 1, seconds


for case in [
    reserves_fill_in_and_then_rest,
    a_signal_winds_down_even_if_nobody_reads_the_log,
    a_call_goes_on_while_its_log_is_stalled,
    a_large_roster_is_filled_and_then_released,
    a_large_roster_shares_its_calls_out,
    spare_places_dont_hold_a_call_up,
]:
    reset_service()
    case_began = time.monotonic()
    case()
    print(f"{case.__name__}: {time.monotonic() - case_began:.1f} s")
