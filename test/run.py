#!/usr/bin/env python3
# Tests the built program, $PROGRAM, with real pipes, signals, files and sockets. Each scenario has
# its own service and state folder. To run only some, give their names as arguments.
import json
import os
import resource
import shutil
import signal
import subprocess
import sys
import tempfile
import threading

sys.dont_write_bytecode = True
from depot import Depot, feed, line, places_by_parcel, wait_for

scenarios = {}


def scenario(function):
    scenarios[function.__name__] = function
    return function


def numbers(count):
    return [f"{n}" for n in range(count)]


def large_backlog():
    """Returns the input for 40,000 scans, and their places for each parcel."""
    parcels, places = [f"L{n}" for n in range(2000)], numbers(20)
    text = "".join(line(parcel, place) for place in places for parcel in parcels)
    return text, {parcel: places for parcel in parcels}


@scenario
def a_scan_in_flight_is_repeated_after_a_shutdown(depot):
    depot.service.answering.clear()
    worker = depot.start_worker(line("F", "1") + line("F", "2"))
    wait_for(lambda: depot.calls_for("F") == ["1"])
    worker.terminate()
    assert worker.wait(20) == 0

    depot.service.answering.set()
    assert depot.start_worker(stdin=subprocess.DEVNULL).wait(120) == 0
    assert depot.calls_for("F") == ["1", "1", "2"] and depot.recorded() == {"F": ["1", "2"]}


@scenario
def a_restart_loses_nothing_from_a_writer_that_buffers(depot):
    # Such a writer sends whole blocks, so it nearly always pauses in the middle of a line.
    text = "".join(line("W", place) for place in numbers(100)).encode()
    reading, writing = os.pipe()
    for block, last_whole_line in [(text[:4096], "48"), (text[4096:], "99")]:
        worker = depot.start_worker(stdin=reading)
        os.write(writing, block)
        wait_for(lambda: last_whole_line in depot.calls_for("W"))
        worker.terminate()
        assert worker.wait(20) == 0

    # A call that was in flight at the signal is repeated.
    assert depot.recorded() == {"W": numbers(100)}, depot.recorded()


@scenario
def a_parked_parcel_waits_for_its_release(depot):
    worker = depot.start_worker(line("P", "nowhere") + line("P", "2"))
    wait_for(lambda: depot.calls_for("P"))
    wait_for(lambda: "parked P" in depot.command("status"))
    feed(worker, line("Q", "1"))
    wait_for(lambda: depot.calls_for("Q"))

    depot.service.closed_places.clear()
    depot.command("release", "P")
    wait_for(lambda: depot.calls_for("P") == ["nowhere"] * 4 + ["2"])
    worker.stdin.close()
    assert worker.wait(20) == 0


@scenario
def a_release_requests_every_parcel_whatever_becomes_of_its_output(depot):
    # The names are long, so that a hundred lines of output overfill a pipe.
    parcels = [f"R{n}".ljust(900, "x") for n in range(400)]
    depot.forward("".join(line(parcel, "nowhere") for parcel in parcels), code=3)

    def release(names, output):
        return depot.start("release", *names, stdout=output)

    def requested():
        return depot.command("status").count("(release requested)")

    reading, closed = os.pipe()
    os.close(reading)
    assert (release(parcels[:200], closed).wait(120), requested()) == (0, 200)
    assert (release(parcels[200:300], open("/dev/full", "w")).wait(120), requested()) == (0, 300)

    unread = release(parcels[300:], subprocess.PIPE)
    wait_for(lambda: requested() == 400)
    assert unread.communicate(timeout=120)[0].count("\n") == 100 and unread.returncode == 0


@scenario
def a_large_backlog_outlasts_an_outage_and_a_kill(depot):
    text, places = large_backlog()

    # The signal comes while the pipe is still full.
    worker = depot.start_worker(text, is_offline=True)
    worker.terminate()
    assert worker.wait(30) == 0
    assert depot.command("status") == "scans kept: 40000, parcels parked: 0\n"

    worker = depot.start_worker()
    wait_for(lambda: len(depot.service.calls) > 30_000)
    worker.kill()
    worker.wait()
    assert depot.start_worker(stdin=subprocess.DEVNULL).wait(120) == 0
    assert depot.recorded() == places
    assert len(depot.service.calls) <= 40_000 + 8  # Only the calls in flight were repeated.


@scenario
def status_is_right_while_the_worker_compacts(depot):
    # A hundred scans stay, while enough large ones pass through for several compactions.
    worker = depot.start_worker("".join(line("B", place) for place in ["nowhere", *numbers(99)]))
    wait_for(lambda: depot.calls_for("B"))
    wait_for(lambda: "parked B" in depot.command("status"))

    def feed_large_scans():
        for n in range(300):
            feed(worker, line(f"C{n}", "x" * 100_000))
        worker.stdin.close()

    threading.Thread(target=feed_large_scans, daemon=True).start()
    while True:
        has_ended = worker.poll() is not None
        report = depot.command("status")
        assert "parcels parked: 1\n" in report and "holding 100\n" in report, report
        if has_ended:
            break
    assert worker.returncode == 3 and report.startswith("scans kept: 100,")


@scenario
def scans_that_cannot_be_saved_are_printed_before_the_signal_ends_it(depot):
    scans = tempfile.TemporaryFile("w+")
    scans.writelines(line("D", place) for place in numbers(3000))
    scans.seek(0)

    # The journal has room for only the first of them.
    def limit_files():
        resource.setrlimit(resource.RLIMIT_FSIZE, (100 << 10, 100 << 10))

    pipes = {"stdout": subprocess.PIPE, "stderr": subprocess.PIPE}
    worker = depot.start_worker(is_offline=True, stdin=scans, preexec_fn=limit_files, **pipes)
    assert any("can't save" in logged for logged in worker.stderr)
    worker.terminate()
    printed, _ = worker.communicate(timeout=60)
    assert worker.returncode == -signal.SIGTERM and printed

    depot.forward(printed)
    assert depot.calls_for("D") == numbers(3000)


@scenario
def a_large_backlog_is_printed_if_its_folder_is_removed(depot):
    text, places = large_backlog()
    worker = depot.start_worker(text, is_offline=True, stdout=subprocess.PIPE)
    wait_for(lambda: "kept: 40000," in depot.command("status"))
    shutil.rmtree(depot.state)
    worker.terminate()
    output, _ = worker.communicate(timeout=60)
    assert worker.returncode == -signal.SIGTERM
    assert places_by_parcel(map(json.loads, output.splitlines())) == places


@scenario
def a_lack_of_file_descriptors_is_not_taken_for_a_lost_folder(depot):
    def limit_descriptors():
        resource.setrlimit(resource.RLIMIT_NOFILE, (16, 16))

    text = "".join(line(f"N{n}", "1") for n in range(100))
    worker = depot.start_worker(text, preexec_fn=limit_descriptors)
    worker.stdin.close()
    assert worker.wait(120) == 0


for name in sys.argv[1:] or scenarios:
    with Depot() as new_depot:
        scenarios[name](new_depot)
