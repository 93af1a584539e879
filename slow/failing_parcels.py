#!/usr/bin/env python3
# Runs the built program with 2,000 parcels that always get a 500. It takes over a minute, so the
# gate leaves it out. To run it: stet build && PROGRAM=tmp/main slow/failing_parcels.py
import atexit
import json
import os
import subprocess
import sys
import tempfile
import threading
import time

sys.dont_write_bytecode = True
sys.path.append(os.path.join(os.path.dirname(__file__), "..", "test"))
from tracking_service import Service

program = os.environ["PROGRAM"]
state = tempfile.TemporaryDirectory()
service = Service(0)
service.broken_places.add("broken")
threading.Thread(target=service.serve_forever, daemon=True).start()

url = f"http://127.0.0.1:{service.server_port}"
arguments = [program, "run", "--state", state.name, "--url", url]
worker = subprocess.Popen(arguments, stdin=subprocess.PIPE, stderr=subprocess.DEVNULL, text=True)
atexit.register(worker.kill)


def feed(parcel, place):
    scan = {"parcel": parcel, "event": "sorting", "place": place, "time": "2027-01-06T08:00:00Z"}
    print(json.dumps(scan), file=worker.stdin, flush=True)


def wait_for(what, seconds, condition):
    start = time.monotonic()
    while not condition():
        assert time.monotonic() - start < seconds, f"{what}: not within {seconds} s"
        time.sleep(0.01)
    print(f"{what}: {time.monotonic() - start:.2f} s")


for number in range(2000):
    feed(f"BAD{number}", "broken")
wait_for("each was tried", 120, lambda: len({call["id"] for call in service.calls}) == 2000)

feed("GOOD", "1")
feed("GOOD", "2")
wait_for("the good scans were delivered", 2, lambda: len(service.recorded) == 2)
assert [scan["place"] for scan in service.recorded.values()] == ["1", "2"]

wait_for("the others went on being retried", 60, lambda: len(service.calls) > 2700)
report = subprocess.check_output([program, "status", "--state", state.name], text=True)
assert report == "scans kept: 2000, parcels parked: 0\n", report

service.broken_places.clear()
wait_for("all were delivered", 120, lambda: len(service.recorded) == 2002)
worker.stdin.close()
assert worker.wait(20) == 0
