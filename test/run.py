#!/usr/bin/env python3
# Tests the built program, $PROGRAM, with real pipes, signals, files and sockets.
import atexit
import json
import os
import resource
import shutil
import signal
import subprocess
import sys
import threading
import time

sys.dont_write_bytecode = True
from tracking_service import Service

program = os.environ["PROGRAM"]
port = int(os.environ["PORT"])
service = Service(port)
threading.Thread(target=service.serve_forever, daemon=True).start()


def line(parcel, place):
    scan = {"parcel": parcel, "event": "sorting", "place": place, "time": "2027-01-06T08:00:00Z"}
    return json.dumps(scan) + "\n"


def start(state, text="", port=port, stdin=subprocess.PIPE, **options):
    arguments = [program, "run", "--state", state, "--url", f"http://127.0.0.1:{port}"]
    worker = subprocess.Popen(arguments, stdin=stdin, text=True, **options)
    atexit.register(worker.kill)
    if text:
        worker.stdin.write(text)
        worker.stdin.flush()
    return worker


def resume(state):
    return start(state, stdin=subprocess.DEVNULL).wait(120)


def command(*arguments):
    return subprocess.run([program, *arguments], check=True, capture_output=True, text=True).stdout


def wait_for(condition):
    deadline = time.monotonic() + 120
    while not condition():
        assert time.monotonic() < deadline, "it never came true"
        time.sleep(0.02)


def places(parcel):
    return [call["place"] for call in service.calls if call["parcel"] == parcel]


def a_scan_in_flight_is_repeated_after_a_shutdown():
    service.answering.clear()
    worker = start("flight", line("F", "1") + line("F", "2"))
    wait_for(lambda: places("F") == ["1"])
    worker.terminate()
    assert worker.wait(20) == 0

    service.answering.set()
    assert resume("flight") == 0
    assert places("F") == ["1", "1", "2"] and len(service.recorded) == 2


def a_restart_loses_nothing_from_a_writer_that_buffers():
    # Such a writer sends whole blocks, so it nearly always pauses in the middle of a line.
    text = "".join(line("W", f"{n}") for n in range(100)).encode()
    reading, writing = os.pipe()
    for block, last_whole_line in [(text[:4096], "48"), (text[4096:], "99")]:
        worker = start("buffered", stdin=reading)
        os.write(writing, block)
        wait_for(lambda: last_whole_line in places("W"))
        worker.terminate()
        assert worker.wait(20) == 0

    # A call that was in flight at the signal is repeated.
    recorded = [scan["place"] for scan in service.recorded.values() if scan["parcel"] == "W"]
    assert recorded == [f"{n}" for n in range(100)], recorded


def a_parked_parcel_waits_for_its_release():
    worker = start("parking", line("P", "nowhere") + line("P", "2"))
    wait_for(lambda: places("P"))
    wait_for(lambda: "parked P" in command("status", "--state", "parking"))
    worker.stdin.write(line("Q", "1"))
    worker.stdin.flush()
    wait_for(lambda: places("Q"))

    service.closed_places.clear()
    command("release", "--state", "parking", "P")
    wait_for(lambda: places("P") == ["nowhere"] * 4 + ["2"])
    worker.stdin.close()
    assert worker.wait(20) == 0


def a_release_requests_every_parcel_whatever_becomes_of_its_output():
    # The names are long, so that a hundred lines of output overfill a pipe.
    parcels = [f"R{n}".ljust(900, "x") for n in range(400)]
    service.closed_places["nowhere"] = "unknown place"
    worker = start("output", "".join(line(p, "nowhere") for p in parcels), stderr=subprocess.DEVNULL)
    worker.stdin.close()
    assert worker.wait(120) == 3

    def release(names, output):
        return subprocess.Popen([program, "release", "--state", "output", *names], stdout=output)

    def requested():
        return command("status", "--state", "output").count("(release requested)")

    reading, closed = os.pipe()
    os.close(reading)
    assert (release(parcels[:200], closed).wait(120), requested()) == (0, 200)
    assert (release(parcels[200:300], open("/dev/full", "w")).wait(120), requested()) == (0, 300)

    unread = release(parcels[300:], subprocess.PIPE)
    wait_for(lambda: requested() == 400)
    assert unread.communicate(timeout=120)[0].count(b"\n") == 100 and unread.returncode == 0


def a_large_backlog_outlasts_an_outage_and_a_kill():
    parcels, scans_each = 2000, 20
    total = parcels * scans_each
    text = "".join(line(f"L{p}", f"{n}") for n in range(scans_each) for p in range(parcels))

    # Nothing listens on this port. The signal comes while the pipe is still full.
    worker = start("large", text, port=port + 1)
    worker.terminate()
    assert worker.wait(30) == 0
    assert command("status", "--state", "large") == f"scans kept: {total}, parcels parked: 0\n"

    service.calls.clear()
    service.recorded.clear()
    worker = start("large")
    wait_for(lambda: len(service.calls) > total * 3 // 4)
    worker.kill()
    worker.wait()
    assert resume("large") == 0

    received = {}
    for scan in service.recorded.values():
        received.setdefault(scan["parcel"], []).append(int(scan["place"]))
    assert received == {f"L{p}": list(range(scans_each)) for p in range(parcels)}
    assert len(service.calls) <= total + 8  # Only the calls in flight were repeated.


def status_is_right_while_the_worker_compacts():
    # A hundred scans stay, while enough large ones pass through for several compactions.
    service.closed_places["nowhere"] = "unknown place"
    worker = start("busy", line("B", "nowhere") + "".join(line("B", f"{n}") for n in range(99)))
    wait_for(lambda: places("B"))
    wait_for(lambda: "parked B" in command("status", "--state", "busy"))

    def feed():
        for n in range(300):
            worker.stdin.write(line(f"C{n}", "x" * 100_000))
        worker.stdin.close()

    threading.Thread(target=feed, daemon=True).start()
    while True:
        has_ended = worker.poll() is not None
        report = command("status", "--state", "busy")
        assert "parcels parked: 1\n" in report and "holding 100\n" in report, report
        if has_ended:
            break
    assert worker.returncode == 3 and report.startswith("scans kept: 100,")


def scans_that_cannot_be_saved_are_printed_before_the_signal_ends_it():
    total = 3000
    with open("input", "w") as file:
        file.writelines(line("D", f"{n}") for n in range(total))

    # The journal has room for only the first of them.
    def limit_files():
        resource.setrlimit(resource.RLIMIT_FSIZE, (100 << 10, 100 << 10))

    pipes = {"stdout": subprocess.PIPE, "stderr": subprocess.PIPE}
    worker = start("cramped", port=port + 1, stdin=open("input"), preexec_fn=limit_files, **pipes)
    assert any("can't save" in logged for logged in worker.stderr)
    worker.terminate()
    printed, _ = worker.communicate(timeout=60)
    assert worker.returncode == -signal.SIGTERM and printed

    worker = start("cramped", printed)
    worker.stdin.close()
    assert worker.wait(120) == 0
    assert places("D") == [f"{n}" for n in range(total)]


def a_large_backlog_is_printed_if_its_folder_is_removed():
    parcels, scans_each = 2000, 20
    text = "".join(line(f"G{p}", f"{n}") for n in range(scans_each) for p in range(parcels))
    worker = start("gone", text, port=port + 1, stdout=subprocess.PIPE)
    wait_for(lambda: f"kept: {parcels * scans_each}," in command("status", "--state", "gone"))
    shutil.rmtree("gone")
    worker.terminate()
    output, _ = worker.communicate(timeout=60)
    assert worker.returncode == -signal.SIGTERM

    printed = {}
    for scan in map(json.loads, output.splitlines()):
        printed.setdefault(scan["parcel"], []).append(int(scan["place"]))
    assert printed == {f"G{p}": list(range(scans_each)) for p in range(parcels)}


def a_lack_of_file_descriptors_is_not_taken_for_a_lost_folder():
    def limit_descriptors():
        resource.setrlimit(resource.RLIMIT_NOFILE, (16, 16))

    text = "".join(line(f"N{n}", "1") for n in range(100))
    worker = start("descriptors", text, preexec_fn=limit_descriptors)
    worker.stdin.close()
    assert worker.wait(120) == 0


a_scan_in_flight_is_repeated_after_a_shutdown()
a_restart_loses_nothing_from_a_writer_that_buffers()
a_parked_parcel_waits_for_its_release()
a_release_requests_every_parcel_whatever_becomes_of_its_output()
a_large_backlog_outlasts_an_outage_and_a_kill()
status_is_right_while_the_worker_compacts()
scans_that_cannot_be_saved_are_printed_before_the_signal_ends_it()
a_large_backlog_is_printed_if_its_folder_is_removed()
a_lack_of_file_descriptors_is_not_taken_for_a_lost_folder()
