#!/usr/bin/env python3
# Renames places for 5,000 parcels with the built program, $PROGRAM, across an outage and a restart.
import atexit
import json
import os
import subprocess
import sys
import threading

sys.dont_write_bytecode = True
from tracking_service import Service

program = os.environ["PROGRAM"]
service = Service(0)
service.closed_places = {"belt7": "unknown place"}
threading.Thread(target=service.serve_forever, daemon=True).start()
parcels = [f"P{n}" for n in range(5000)]


def lines(places):
    scan = {"event": "sorting", "time": "2027-01-06T08:00:00Z"}
    scans = [{**scan, "parcel": parcel, "place": place} for place in places for parcel in parcels]
    return "".join(json.dumps(scan) + "\n" for scan in scans)


def arguments(*renames, port=service.server_port):
    options = [word for rename in renames for word in ["--rename", rename]]
    return [program, "run", "--state", "renames", "--url", f"http://127.0.0.1:{port}", *options]


wrong, right = ["dock 3", "belt7", "Belt7", "g9"], ["dock 3", "belt 7", "Belt7", "gate=9"]
with open("scans", "w") as file:
    file.write(lines(wrong))

# A refused run leaves its input unread.
for rename in ["belt7", "belt7=belt7", b"belt7=belt \xff", b"belt\xff=belt 7"]:
    with open("scans", "rb", buffering=0) as file:
        result = subprocess.run(arguments(rename), stdin=file, capture_output=True, timeout=60)
        assert (result.returncode, file.tell()) == (2, 0) and b"--rename" in result.stderr

# Nothing listens on this port, so the scans are only saved.
offline = arguments("belt7=belt 7", "g9=gate=9", port=os.environ["PORT"])
worker = subprocess.Popen(offline, stdin=subprocess.PIPE, stderr=subprocess.PIPE, text=True)
atexit.register(worker.kill)
worker.stdin.write(lines(wrong))
worker.stdin.flush()
worker.terminate()
assert worker.wait(30) == 0
logged = [line for line in worker.stderr if "renaming" in line]
assert logged == ['renaming belt7 to "belt 7"\n', 'renaming g9 to "gate=9"\n'], logged

# The next start doesn't rename them again.
subprocess.run(arguments("belt 7=belt7"), input=b"", check=True, timeout=300)
received = {}
for scan in service.calls:
    received.setdefault(scan["parcel"], []).append(scan["place"])
assert received == {parcel: right for parcel in parcels}

# The service recognizes them from a repaired scanner, and when they're renamed the same way.
again = lines(["belt 7", "g9"]).encode()
subprocess.run(arguments("g9=gate=9"), input=again, check=True, timeout=300)
assert (len(service.calls), len(service.recorded)) == (30_000, 20_000)
