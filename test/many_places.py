#!/usr/bin/env python3
# Runs the built program with a --parallel that's too high.
import sys
import time

sys.dont_write_bytecode = True
from harness import finish, reported, reset_service, run_cases, service, start, write_willing_roster


def spare_places_dont_hold_a_call_up():
    for size in [20_000, 50_000]:
        needed = sorted(write_willing_roster("wide.json", size)[:100])
        seconds = []
        for places in ["16", str(size + 1)]:
            reset_service()
            service.answer_seconds = 3
            run_began = time.monotonic()
            process = start("wide.json", "wide", f"f-{size}-{places}", 1000, "--parallel", places, seconds_left=20)
            assert reported(finish(process, 0), "committed") == needed
            assert sorted(site for site, _ in service.asked) == needed
            seconds.append(time.monotonic() - run_began)

        # A poll may just miss its answer, and then takes another second.
        assert seconds[1] < 1.5 * seconds[0] + 1, seconds


run_cases(
    spare_places_dont_hold_a_call_up,
)
