#!/usr/bin/env python3
# Runs the built program with 2,000 parcels that always get a 500. It takes over a minute, so the
# gate leaves it out. To run it: stet build && PROGRAM=tmp/main slow/failing_parcels.py
import os
import subprocess
import sys
import time

sys.dont_write_bytecode = True
sys.path.append(os.path.join(os.path.dirname(__file__), "..", "test"))
from depot import Depot, feed, line, wait_for


def timed_wait(what, seconds, condition):
    print(f"{what}: ", end="", flush=True)
    start = time.monotonic()
    wait_for(condition, seconds)
    print(f"{time.monotonic() - start:.2f} s")


with Depot() as depot:
    service = depot.service
    service.broken_places.add("broken")
    text = "".join(line(f"BAD{number}", "broken") for number in range(2000))
    worker = depot.start_worker(text, stderr=subprocess.DEVNULL)
    timed_wait("each was tried", 120, lambda: len({call["id"] for call in service.calls}) == 2000)

    feed(worker, line("GOOD", "1") + line("GOOD", "2"))
    timed_wait("the good scans were delivered", 2, lambda: len(service.recorded) == 2)
    assert depot.recorded() == {"GOOD": ["1", "2"]}

    timed_wait("the others went on being retried", 60, lambda: len(service.calls) > 2700)
    report = depot.command("status")
    assert report == "scans kept: 2000, parcels parked: 0\n", report

    service.broken_places.clear()
    timed_wait("all were delivered", 120, lambda: len(service.recorded) == 2002)
    worker.stdin.close()
    assert worker.wait(20) == 0
