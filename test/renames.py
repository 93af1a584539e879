#!/usr/bin/env python3
# Renames places for 5,000 parcels with the built program, $PROGRAM, across an outage and a restart.
import subprocess
import sys
import tempfile

sys.dont_write_bytecode = True
from depot import Depot, line, places_by_parcel

parcels = [f"P{n}" for n in range(5000)]
wrong, right = ["dock 3", "belt7", "Belt7", "g9"], ["dock 3", "belt 7", "Belt7", "gate=9"]


def lines(places):
    return "".join(line(parcel, place) for place in places for parcel in parcels)


def renaming(*renames):
    return [word for rename in renames for word in ["--rename", rename]]


with Depot() as depot, tempfile.TemporaryFile(buffering=0) as file:
    service = depot.service
    service.closed_places = {"belt7": "unknown place"}

    # A refused run leaves its input unread.
    file.write(lines(wrong).encode())
    file.seek(0)
    for rename in ["belt7", "belt7=belt7", b"belt7=belt \xff", b"belt\xff=belt 7"]:
        worker = depot.start_worker(options=renaming(rename), stdin=file, stderr=subprocess.PIPE)
        _, log = worker.communicate(timeout=60)
        assert (worker.returncode, file.tell()) == (2, 0) and "--rename" in log

    # The scans are only saved.
    options = renaming("belt7=belt 7", "g9=gate=9")
    worker = depot.start_worker(lines(wrong), options, is_offline=True, stderr=subprocess.PIPE)
    worker.terminate()
    assert worker.wait(30) == 0
    logged = [message for message in worker.stderr if "renaming" in message]
    assert logged == ['renaming belt7 to "belt 7"\n', 'renaming g9 to "gate=9"\n'], logged

    # The next start doesn't rename them again.
    depot.forward(options=renaming("belt 7=belt7"))
    assert places_by_parcel(service.calls) == {parcel: right for parcel in parcels}

    # The service recognizes them from a repaired scanner, and when they're renamed the same way.
    depot.forward(lines(["belt 7", "g9"]), renaming("g9=gate=9"))
    assert (len(service.calls), len(service.recorded)) == (30_000, 20_000)
