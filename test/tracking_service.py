"""A stand-in for the tracking service, for the scripts and for trying the worker by hand.

    python3 test/tracking_service.py PORT
"""
import http.server
import json
import sys
import threading


class Service(http.server.ThreadingHTTPServer):
    request_queue_size = 1024

    def __init__(self, port):
        super().__init__(("127.0.0.1", port), Handler)
        self.calls = []  # every scan that arrived, with repeats
        self.recorded = {}  # the accepted scans by id, in order
        self.closed_places = {"nowhere": "unknown place"}  # why a scan from each is rejected
        self.broken_places = set()  # a scan from one of these gets a 500
        self.answering = threading.Event()  # while this is clear, answers are held back
        self.answering.set()

    def handle_error(self, request, address):
        # A worker that's stopped hangs up in the middle of its calls.
        if not isinstance(sys.exc_info()[1], ConnectionError):
            super().handle_error(request, address)


class Handler(http.server.BaseHTTPRequestHandler):
    protocol_version = "HTTP/1.1"
    disable_nagle_algorithm = True
    wbufsize = -1  # Each answer goes out in one write, which is quicker.

    def do_POST(self):
        if self.path != "/scans":
            return self.send_error(404)
        scan = json.loads(self.rfile.read(int(self.headers["Content-Length"])))
        self.server.calls.append(scan)
        if scan["place"] in self.server.broken_places:
            return self.reply(500, {})
        if reason := self.server.closed_places.get(scan["place"]):
            return self.reply(422, {"rejected": scan["id"], "reason": reason})
        self.server.recorded.setdefault(scan["id"], scan)
        self.reply(200, {"accepted": scan["id"]})

    def reply(self, status, verdict):
        self.server.answering.wait()
        body = json.dumps(verdict).encode()
        self.send_response(status)
        self.send_header("Content-Type", "application/json")
        self.send_header("Content-Length", str(len(body)))
        self.end_headers()
        self.wfile.write(body)

    def log_message(self, *_):
        pass


if __name__ == "__main__":
    Service(int(sys.argv[1])).serve_forever()
