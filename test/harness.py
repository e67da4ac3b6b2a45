# Runs the built program against the demo's service, for the scripts beside this file.
import datetime
import json
import os
import pathlib
import signal
import subprocess
import sys
import time

demo = pathlib.Path(__file__).resolve().parent.parent / "demo"
sys.path.insert(0, str(demo))
from service import Service

# The program would inherit these as ignored, if the script were run by nohup or in the background.
signal.signal(signal.SIGHUP, signal.SIG_DFL)
signal.signal(signal.SIGINT, signal.default_int_handler)

service = Service(int(os.environ["PORT"]))
environment = {**os.environ, "DISPATCH_URL": os.environ["URL"], "DISPATCH_TOKEN": "placeholder"}


def now():
    return datetime.datetime.now(datetime.timezone.utc)


began = now()


def launch(roster, name, history, *options, stdout=subprocess.PIPE, stderr=subprocess.DEVNULL, **setup):
    return subprocess.Popen(
        [os.environ["PROGRAM"], roster, "--name", name, "--history", history, *options],
        env=environment, stdout=stdout, stderr=stderr, text=True, **setup,
    )


def start(roster, name, history, target, *options, day=0, seconds_left=600, **setup):
    os.makedirs(history, exist_ok=True)
    deadline = now() + datetime.timedelta(seconds=seconds_left)
    arguments = ["--target", str(target), "--deadline", deadline.isoformat(), *options]
    for option, minutes in [("--start", 60), ("--end", 120)]:
        arguments += [option, (began + datetime.timedelta(days=day, minutes=minutes)).isoformat()]
    return launch(roster, name, history, *arguments, **setup)


def finish(process, exit_code, timeout=300):
    try:
        report = process.communicate(timeout=timeout)[0]
    finally:
        process.kill()
    assert process.returncode == exit_code, (process.returncode, report[:1000])
    return report


def reported(report, words):
    return sorted(line.split()[0] for line in report.splitlines() if f" kW  {words}" in line)


def booked():
    standing = [key for key in service.asked if key not in service.withdrawn]
    return sorted(key[0] for key in standing if service.answer(key) == "accepted")


def write_willing_roster(path, size):
    ids = [f"mill-{n}" for n in range(size)]
    sites = [{"id": site, "capacity_kw": 10, "rest_minutes": 60} for site in ids]
    pathlib.Path(path).write_text(json.dumps(sites))
    return ids


def reset_service():
    service.asked.clear()
    service.withdrawn.clear()
    service.answer_seconds = 1
    service.reply_seconds = 0


def run_cases(*cases):
    for case in cases:
        reset_service()
        case_began = time.monotonic()
        case()
        print(f"{case.__name__}: {time.monotonic() - case_began:.1f} s")
