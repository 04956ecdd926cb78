"""Starts a service on the loopback address, and runs the built program, $PROGRAM, against it."""
import os
import subprocess
import threading
from contextlib import contextmanager, suppress
from http.server import BaseHTTPRequestHandler, ThreadingHTTPServer
from urllib.parse import parse_qs, urlparse

TOKEN = "placeholder"

# A run begins with this many counts, unless the service has customers outside its dates.
OPENING_COUNTS = 4

PAGE_OF_ONE = b'{"total_count": 1, "items": [{"id": 1, "created": 1600000000}]}'


class Handler(BaseHTTPRequestHandler):
    """A script's service extends this with its own do_GET."""

    protocol_version = "HTTP/1.1"
    disable_nagle_algorithm = True

    def search(self):
        """Returns the request's offset, limit and filters."""
        query = parse_qs(urlparse(self.path).query)
        filters = query["filter"][0].split(";") if "filter" in query else []
        return int(query["offset"][0]), int(query["limit"][0]), filters

    def respond(self, status, headers, body):
        """Sends just these headers, so that they can be wrong about the body."""
        self.send_response(status)
        for name, value in headers.items():
            self.send_header(name, value)
        self.end_headers()
        self.wfile.write(body)

    def handle(self):
        # The program hangs up when it's stopped, or on a body that's too large.
        with suppress(ConnectionError):
            super().handle()

    def log_message(self, *_):
        pass


def whole(body):
    """Returns the headers and the body of an answer that isn't damaged."""
    return {"content-length": len(body)}, body


def serve(handler):
    """Returns a server that runs until the script ends."""
    server = ThreadingHTTPServer(("127.0.0.1", 0), handler)
    threading.Thread(target=server.serve_forever, daemon=True).start()
    return server


@contextmanager
def running(server, *arguments, query="", stdout=subprocess.PIPE, stderr=None):
    """Starts the program, and kills it if it outlasts the block."""
    settings = {
        "CUSTOMERS_URL": f"http://127.0.0.1:{server.server_port}/customers{query}",
        "CUSTOMERS_TOKEN": TOKEN,
    }
    command = [os.environ["PROGRAM"], *arguments]
    with subprocess.Popen(
        command, env=os.environ | settings, stdout=stdout, stderr=stderr, encoding="utf-8"
    ) as process:
        try:
            yield process
        finally:
            process.kill()


def run(server, *arguments, stdout=subprocess.PIPE, stderr=subprocess.PIPE, timeout=120):
    """Runs the program to its end."""
    with running(server, *arguments, stdout=stdout, stderr=stderr) as process:
        output, errors = process.communicate(timeout=timeout)
    return subprocess.CompletedProcess(arguments, process.returncode, output, errors)
