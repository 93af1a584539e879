#!/usr/bin/env python3
# Corrects 2,000 parked parcels with the built program, $PROGRAM, whose worker is killed part way.
import atexit
import json
import os
import subprocess
import sys
import threading
import time

sys.dont_write_bytecode = True
from tracking_service import Service

program = os.environ["PROGRAM"]
service = Service(0)
service.closed_places = {"belt7": "unknown place", "dock 3": "unknown parcel"}
threading.Thread(target=service.serve_forever, daemon=True).start()
run = ["run", "--url", f"http://127.0.0.1:{service.server_port}"]


def line(parcel, place):
    scan = {"parcel": parcel, "event": "sorting", "place": place, "time": "2027-01-06T08:00:00Z"}
    return json.dumps(scan) + "\n"


def command(*arguments, text="", code=0):
    arguments = [program, "--state", "many", *arguments]
    result = subprocess.run(arguments, input=text, capture_output=True, text=True, timeout=300)
    assert result.returncode == code, (arguments, result.returncode, result.stderr[-1000:])
    return result.stdout.splitlines()


parcels = sorted(f"P{n}" for n in range(2000))
others = [f"D{n}" for n in range(5)]
text = "".join(line(p, "belt7") + line(p, "gate") for p in parcels)
command(*run, text=text + "".join(line(p, "dock 3") for p in others), code=3)

preview = command("status", "--at", "dock 3")
assert len(preview) == 16 and preview[0] == "scans kept: 4005, parcels parked: 2005"
command("drop", "--at", "dock 3", "--reason", "unknown place", code=1)
command("drop", "--all", code=2)
command("correct", "--at", "belt7", "--place", b"belt \xff", code=2)
printed = command("correct", "--at", "belt7", "--place", "belt 7")
assert printed == [f"correction requested for {p}" for p in parcels]

# The first kill comes while the worker is logging the corrections, and the second while it sends.
service.calls.clear()
pipes = {"stdin": subprocess.PIPE, "stderr": subprocess.PIPE, "text": True}
for calls in [0, 1000]:
    worker = subprocess.Popen([program, "--state", "many", *run], **pipes)
    atexit.register(worker.kill)
    if calls == 0:
        assert worker.stderr.readline().startswith("corrected P")
    deadline = time.monotonic() + 120
    while len(service.calls) < calls:
        assert time.monotonic() < deadline, "the scans didn't go out"
        time.sleep(0.01)
    worker.kill()
    worker.wait()
command(*run, code=3)

received = {}
for scan in service.recorded.values():
    received.setdefault(scan["parcel"], []).append(scan["place"])
assert received == {p: ["belt 7", "gate"] for p in parcels}
history = command("history")
assert sorted(json.loads(entry)["to"]["parcel"] for entry in history) == parcels

# These are enough for several compactions, after which the rejected scans are still withdrawn.
text = "".join(line(f"M{n % 500}", f"{n}") for n in range(100_000))
command(*run, text=text, code=3)
command(*run, text="".join(line(p, "belt7") for p in parcels), code=3)
assert len(service.recorded) == 104_000 and command("history") == history
assert not any(scan["place"] == "belt7" for scan in service.calls)
assert command("release", "--all") == [f"release requested for {p}" for p in others]
