#!/usr/bin/env python3
# Runs the built program with a --parallel that's too high.
import os
import pathlib
import re
import resource
import sys
import time

sys.dont_write_bytecode = True
from harness import booked, finish, launch, reported, reset_service, run_cases, service, start, write_willing_roster


def spare_places_dont_hold_a_call_up():
    for size in [20_000, 50_000]:
        needed = sorted(write_willing_roster("wide.json", size)[:100])
        seconds = []
        for places in ["16", str(size + 1)]:
            reset_service()
            service.answer_seconds = 3
            run_began = time.monotonic()
            process = start("wide.json", "wide", f"f-{size}-{places}", 1000, "--parallel", places, seconds_left=20)
            assert reported(finish(process, 0), "committed") == needed
            assert sorted(site for site, _ in service.asked) == needed
            seconds.append(time.monotonic() - run_began)

        # A poll may just miss its answer, and then takes another second.
        assert seconds[1] < 1.5 * seconds[0] + 1, seconds


def limited_to(open_files):
    def set_limit():
        resource.setrlimit(resource.RLIMIT_NOFILE, (open_files, open_files))

    return {"preexec_fn": set_limit, "stderr": open("log", "w")}


def log():
    return pathlib.Path("log").read_text()


def logged_places():
    return [int(count) for count in re.findall(r"places in use: (\d+)", log())]


def a_call_keeps_within_the_limit_on_open_files():
    ids = sorted(write_willing_roster("thousand.json", 1000))

    # Slow replies make sure that the places fill up.
    for places, reply_seconds, notes in [("1100", 2, 1), ("1100", 0, 1), ("16", 0, 0)]:
        reset_service()
        service.answer_seconds = 0
        service.reply_seconds = reply_seconds
        call = ("thousand.json", "limited", f"g-{places}-{reply_seconds}")
        process = start(*call, 10_000, "--parallel", places, seconds_left=60, **limited_to(1024))
        assert reported(finish(process, 0), "committed") == booked() == ids
        assert len(logged_places()) == notes and all(count > 300 for count in logged_places())

        process = launch(*call, "--release-to", "0", "--parallel", places, **limited_to(1024))
        assert reported(finish(process, 0), "released, and told") == ids and booked() == []


def no_limit_fails_a_save():
    ids = sorted(write_willing_roster("sixty.json", 60))
    exit_codes = []
    for room, inherited_count in [(n, 0) for n in [*range(12, 36, 2), 64, 150]] + [(n, 200) for n in [*range(9, 15), 64]]:
        reset_service()
        service.answer_seconds = 0
        service.reply_seconds = 0.01

        # Files that the program is started with count against its limit too.
        inherited = [os.open(os.devnull, os.O_RDONLY) for _ in range(inherited_count)]
        limit = room + inherited_count
        history = f"h-{limit}"
        call = ("sixty.json", "limited", history)
        process = start(*call, 600, "--parallel", "999", pass_fds=inherited, **limited_to(limit))
        exit_codes.append(process.wait(120))
        if process.returncode == 2:
            assert room < 30 and "open" in log() and not service.asked and not os.listdir(history)
        else:
            assert reported(finish(process, 0), "committed") == booked() == ids
            assert len(logged_places()) == 1 and "can't" not in log(), log()

            process = launch(*call, "--release-to", "0", "--parallel", "999", pass_fds=inherited, **limited_to(limit))
            assert reported(finish(process, 0), "released, and told") == ids and "can't" not in log()

        for descriptor in inherited:
            os.close(descriptor)

    assert 2 in exit_codes


run_cases(
    spare_places_dont_hold_a_call_up,
    a_call_keeps_within_the_limit_on_open_files,
    no_limit_fails_a_save,
)
