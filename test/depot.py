"""What the scripts share, to try the built program, $PROGRAM, against the stand-in service."""
import json
import os
import socket
import subprocess
import tempfile
import threading
import time

from tracking_service import Service


def line(parcel, place):
    scan = {"parcel": parcel, "event": "sorting", "place": place, "time": "2027-01-06T08:00:00Z"}
    return json.dumps(scan) + "\n"


def feed(worker, text):
    worker.stdin.write(text)
    worker.stdin.flush()


def wait_for(condition, seconds=120):
    deadline = time.monotonic() + seconds
    while not condition():
        assert time.monotonic() < deadline, f"it didn't come true within {seconds} s"
        time.sleep(0.01)


def places_by_parcel(scans):
    places = {}
    for scan in scans:
        places.setdefault(scan["parcel"], []).append(scan["place"])
    return places


class Depot:
    """A new service and a new state folder, which last for one `with` block."""

    def __enter__(self):
        self.service = Service(0)
        threading.Thread(target=self.service.serve_forever, daemon=True).start()
        self._folder = tempfile.TemporaryDirectory()
        self.state = os.path.join(self._folder.name, "state")
        self._processes = []

        # This keeps a port on which nothing listens.
        self._dead_end = socket.socket()
        self._dead_end.bind(("127.0.0.1", 0))
        return self

    def __exit__(self, *_):
        for process in self._processes:
            process.kill()
            process.wait()
        self.service.shutdown()
        self.service.server_close()
        self._dead_end.close()
        self._folder.cleanup()

    def start(self, *arguments, **popen_options):
        """Starts any of the program's commands."""
        words = [os.environ["PROGRAM"], "--state", self.state, *arguments]
        process = subprocess.Popen(words, text=True, **popen_options)
        self._processes.append(process)
        return process

    def command(self, *arguments, text="", code=0):
        """Runs a command to its end, checks its exit code, and returns what it printed."""
        pipe = subprocess.PIPE
        process = self.start(*arguments, stdin=pipe, stdout=pipe, stderr=pipe)
        output, log = process.communicate(text, timeout=300)
        assert process.returncode == code, (arguments, process.returncode, log[-1000:])
        return output

    def start_worker(self, text="", options=(), is_offline=False, **popen_options):
        """Starts a worker whose input stays open. If it's offline, its calls are all refused."""
        popen_options.setdefault("stdin", subprocess.PIPE)
        worker = self.start(*self._run_arguments(is_offline), *options, **popen_options)
        if text:
            feed(worker, text)
        return worker

    def forward(self, text="", options=(), code=0):
        """Runs a worker to its end, and checks its exit code."""
        self.command(*self._run_arguments(), *options, text=text, code=code)

    def calls_for(self, parcel):
        """The places of the parcel's scans that the service was sent, with repeats."""
        return places_by_parcel(self.service.calls).get(parcel, [])

    def recorded(self):
        """The places of the scans that the service accepted, for each parcel."""
        return places_by_parcel(self.service.recorded.values())

    def _run_arguments(self, is_offline=False):
        port = self._dead_end.getsockname()[1] if is_offline else self.service.server_port
        return ["run", "--url", f"http://127.0.0.1:{port}"]
