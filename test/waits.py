#!/usr/bin/env python3
"""Checks that the built program, $PROGRAM, keeps to a wait that comes with a damaged body.

The fakes in src/ can't damage a body, so this uses real connections on the loopback address.
"""
import gzip
import itertools
import os
import subprocess
import threading
import time
from concurrent.futures import ThreadPoolExecutor
from http.server import BaseHTTPRequestHandler, ThreadingHTTPServer

# This is longer than the program waits of its own accord, before a retry or a second pass.
WAIT = 4

# The first search after the four of the census.
WAITING_SEARCH = 5

PAGE = b'{"total_count": 1, "items": [{"id": 1, "created": 1600000000}]}'
ZIPPED = gzip.compress(PAGE)
GZIP = {"content-encoding": "gzip"}
CHUNKED = {"transfer-encoding": "chunked"}

STATUSES = [200, 403, 429, 503]

# The headers that describe each body, and what's sent before the connection closes.
BODIES = {
    "whole": ({"content-length": len(PAGE)}, PAGE),
    "broken off": ({"content-length": len(PAGE)}, PAGE[:9]),
    "broken off, with no length": ({}, PAGE[:9]),
    "badly chunked": (CHUNKED, b"zz\r\n"),
    "zipped": (GZIP | {"content-length": len(ZIPPED)}, ZIPPED),
    "half zipped": (GZIP | {"content-length": 20}, ZIPPED[:20]),
    "not zipped, though it says so": (GZIP | {"content-length": len(PAGE)}, PAGE),
}


class Service(BaseHTTPRequestHandler):
    protocol_version = "HTTP/1.1"

    def do_GET(self):
        self.server.times.append(time.monotonic())
        status, (headers, body) = 200, BODIES["zipped"]
        if len(self.server.times) == WAITING_SEARCH:
            status, (headers, body) = self.server.answer
            headers = headers | {"retry-after": WAIT}

        self.send_response(status)
        for name, value in (headers | {"connection": "close"}).items():
            self.send_header(name, value)
        self.end_headers()
        self.wfile.write(body)

    def log_message(self, *_):
        pass


def problem_with(status, body):
    """Exports a service of one customer, and says what went wrong, if anything did."""
    server = ThreadingHTTPServer(("127.0.0.1", 0), Service)
    server.times, server.answer = [], (status, BODIES[body])
    threading.Thread(target=server.serve_forever, daemon=True).start()
    settings = {
        "CUSTOMERS_URL": f"http://127.0.0.1:{server.server_port}/customers",
        "CUSTOMERS_TOKEN": "placeholder",
    }
    name = f"{status}, {body}"
    command = [os.environ["PROGRAM"], name]
    run = subprocess.run(command, env=os.environ | settings, capture_output=True, timeout=120)
    if (run.returncode, run.stdout) != (0, b"Complete: exported 1 record.\n"):
        return f"{name}: {run}"

    answered, *later = server.times[WAITING_SEARCH - 1:]
    if bool(later) == (status == 200 and body in ("whole", "zipped")):
        return f"{name}: there were {len(later)} more searches"
    if later and later[0] - answered < WAIT:
        return f"{name}: asked again after {later[0] - answered:.1f} s"


cases = list(itertools.product(STATUSES, BODIES))
with ThreadPoolExecutor(len(cases)) as pool:
    problems = [problem for problem in pool.map(problem_with, *zip(*cases)) if problem]
assert not problems, "\n".join(problems)
