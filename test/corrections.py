#!/usr/bin/env python3
# Corrects 2,000 parked parcels with the built program, $PROGRAM, whose worker is killed part way.
import json
import subprocess
import sys

sys.dont_write_bytecode = True
from depot import Depot, line, wait_for

parcels = sorted(f"P{n}" for n in range(2000))
others = [f"D{n}" for n in range(5)]

with Depot() as depot:
    service = depot.service
    service.closed_places = {"belt7": "unknown place", "dock 3": "unknown parcel"}
    text = "".join(line(p, "belt7") + line(p, "gate") for p in parcels)
    depot.forward(text + "".join(line(p, "dock 3") for p in others), code=3)

    preview = depot.command("status", "--at", "dock 3").splitlines()
    assert len(preview) == 16 and preview[0] == "scans kept: 4005, parcels parked: 2005"
    depot.command("drop", "--at", "dock 3", "--reason", "unknown place", code=1)
    depot.command("drop", "--all", code=2)
    depot.command("correct", "--at", "belt7", "--place", b"belt \xff", code=2)
    printed = depot.command("correct", "--at", "belt7", "--place", "belt 7")
    assert printed.splitlines() == [f"correction requested for {p}" for p in parcels]

    # The first kill comes while the worker is logging the corrections, and the second as it sends.
    service.calls.clear()
    for calls in [0, 1000]:
        worker = depot.start_worker(stderr=subprocess.PIPE)
        if calls == 0:
            assert worker.stderr.readline().startswith("corrected P")
        wait_for(lambda: len(service.calls) >= calls)
        worker.kill()
        worker.wait()
    depot.forward(code=3)

    assert depot.recorded() == {p: ["belt 7", "gate"] for p in parcels}
    history = depot.command("history")
    assert sorted(json.loads(entry)["to"]["parcel"] for entry in history.splitlines()) == parcels

    # These are enough for several compactions, after which the rejected scans are still withdrawn.
    depot.forward("".join(line(f"M{n % 500}", f"{n}") for n in range(100_000)), code=3)
    depot.forward("".join(line(p, "belt7") for p in parcels), code=3)
    assert len(service.recorded) == 104_000 and depot.command("history") == history
    assert not any(scan["place"] == "belt7" for scan in service.calls)
    printed = depot.command("release", "--all")
    assert printed.splitlines() == [f"release requested for {p}" for p in others]
