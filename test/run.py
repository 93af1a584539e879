#!/usr/bin/env python3
# Tests the built program, $PROGRAM, with real pipes, signals, files and sockets.
import atexit
import json
import os
import subprocess
import sys
import threading
import time

sys.dont_write_bytecode = True
from tracking_service import Service

program = os.environ["PROGRAM"]
port = int(os.environ["PORT"])
service = Service(port)
threading.Thread(target=service.serve_forever, daemon=True).start()


def line(parcel, place):
    scan = {"parcel": parcel, "event": "sorting", "place": place, "time": "2027-01-06T08:00:00Z"}
    return json.dumps(scan) + "\n"


def start(state, text="", port=port, stdin=subprocess.PIPE):
    arguments = [program, "run", "--state", state, "--url", f"http://127.0.0.1:{port}"]
    worker = subprocess.Popen(arguments, stdin=stdin, text=True)
    atexit.register(worker.kill)
    if text:
        worker.stdin.write(text)
        worker.stdin.flush()
    return worker


def resume(state):
    return start(state, stdin=subprocess.DEVNULL).wait(120)


def command(*arguments):
    return subprocess.run([program, *arguments], check=True, capture_output=True, text=True).stdout


def wait_for(condition):
    deadline = time.monotonic() + 120
    while not condition():
        assert time.monotonic() < deadline, "it never came true"
        time.sleep(0.02)


def places(parcel):
    return [call["place"] for call in service.calls if call["parcel"] == parcel]


def a_scan_in_flight_is_repeated_after_a_shutdown():
    service.answering.clear()
    worker = start("flight", line("F", "1") + line("F", "2"))
    wait_for(lambda: places("F") == ["1"])
    worker.terminate()
    assert worker.wait(20) == 0

    service.answering.set()
    assert resume("flight") == 0
    assert places("F") == ["1", "1", "2"] and len(service.recorded) == 2


def a_parked_parcel_waits_for_its_release():
    worker = start("parking", line("P", "nowhere") + line("P", "2"))
    wait_for(lambda: places("P"))
    wait_for(lambda: "parked P" in command("status", "--state", "parking"))
    worker.stdin.write(line("Q", "1"))
    worker.stdin.flush()
    wait_for(lambda: places("Q"))

    service.closed_places.clear()
    command("release", "--state", "parking", "P")
    wait_for(lambda: places("P") == ["nowhere"] * 4 + ["2"])
    worker.stdin.close()
    assert worker.wait(20) == 0


def a_large_backlog_outlasts_an_outage_and_a_kill():
    parcels, scans_each = 2000, 20
    total = parcels * scans_each
    text = "".join(line(f"L{p}", f"{n}") for n in range(scans_each) for p in range(parcels))

    # Nothing listens on this port. The signal comes while the pipe is still full.
    worker = start("large", text, port=port + 1)
    worker.terminate()
    assert worker.wait(30) == 0
    assert command("status", "--state", "large") == f"scans kept: {total}, parcels parked: 0\n"

    service.calls.clear()
    service.recorded.clear()
    worker = start("large")
    wait_for(lambda: len(service.calls) > total * 3 // 4)
    worker.kill()
    worker.wait()
    assert resume("large") == 0

    received = {}
    for scan in service.recorded.values():
        received.setdefault(scan["parcel"], []).append(int(scan["place"]))
    assert received == {f"L{p}": list(range(scans_each)) for p in range(parcels)}
    assert len(service.calls) <= total + 8  # Only the calls in flight were repeated.


a_scan_in_flight_is_repeated_after_a_shutdown()
a_parked_parcel_waits_for_its_release()
a_large_backlog_outlasts_an_outage_and_a_kill()
