#!/usr/bin/env python3
"""Checks the errors that the built program, $PROGRAM, gives for damaged and very large refusals."""
import gzip
import json
import os
import subprocess
import threading
from http.server import BaseHTTPRequestHandler, ThreadingHTTPServer
from pathlib import Path

LARGEST = 16 << 20
CENSUS_SEARCHES = 4
ESCAPES = r"%70\u0068/"  # These begin the token, the address and its path.
PAGE = b'{"total_count": 1, "items": [{"id": 1, "created": 1600000000}]}'


def whole(body):
    return {"content-length": len(body)}, body


def zipped(body):
    packed = gzip.compress(body)
    return {"content-length": len(packed), "content-encoding": "gzip"}, packed


# The headers of each body, what's sent before the connection closes, and the end of its error.
REFUSALS = {
    "with no length": ({}, b"No", ": No"),
    "chunked": ({"transfer-encoding": "chunked"}, b"2\r\nNo\r\n0\r\n\r\n", ": No"),
    "badly chunked": ({"transfer-encoding": "chunked"}, b"2\r\nNo\r\nzz\r\n", ""),
    "broken off": ({"content-length": 9}, b"No", ""),
    "largest": (*whole(b"x" * LARGEST), f": {'x' * 200}..."),
    "largest, zipped": (*zipped(b"No".rjust(LARGEST)), ": No"),
    "largest JSON": (*whole(b'{"a":[' + b"0," * (LARGEST // 2 - 11) + b'0],"error":"No"}'), ": No"),
    "too large": (*whole(b"x" * (LARGEST + 1)), ""),
    "too large, zipped": (*zipped(b"x" * (LARGEST + 1)), ""),
    "full of escapes": (*whole(ESCAPES.encode() * (LARGEST // 10)), f": {ESCAPES * 20}..."),
    "full of the token": (*whole(b"placeholder " * (LARGEST // 12)), f": {'*** ' * 50}..."),
}


class Service(BaseHTTPRequestHandler):
    protocol_version = "HTTP/1.1"

    def do_GET(self):
        server.pages_left -= 1
        status, (headers, body) = (200, whole(PAGE)) if server.pages_left >= 0 else server.refusal
        self.send_response(status)
        for name, value in (headers | {"content-type": "text/plain", "connection": "close"}).items():
            self.send_header(name, value)
        self.end_headers()
        self.wfile.write(body)

    def log_message(self, *_):
        pass


server = ThreadingHTTPServer(("127.0.0.1", 0), Service)
server.handle_error = lambda *_: None  # The program hangs up on a body that's too large.
threading.Thread(target=server.serve_forever, daemon=True).start()


def export(pages, refusal, *arguments):
    """Runs the program against a service that refuses it after this many pages."""
    server.pages_left, server.refusal = pages, (422, refusal)
    settings = {
        "CUSTOMERS_URL": f"http://127.0.0.1:{server.server_port}/customers",
        "CUSTOMERS_TOKEN": "placeholder",
    }
    command = [os.environ["PROGRAM"], *arguments, "--passes", "1"]
    run = subprocess.run(
        command, env=os.environ | settings, capture_output=True, encoding="utf-8", timeout=120
    )
    assert server.pages_left == -1, run
    return run


for name, (headers, body, ending) in REFUSALS.items():
    run = export(CENSUS_SEARCHES, (headers, body), name)
    assert run.returncode == 1 and run.stdout.endswith(f": answered 422{ending}\n"), run
    [window] = json.loads(Path(name, "account.json").read_bytes())["windows"]
    assert window["error"] == f"answered 422{ending}", name

# Nothing but --message-length cuts a message on standard error.
message = "é" * 100_000
run = export(0, whole(message.encode()), "unsaved", "--message-length", "100000")
assert run.returncode == 3
assert run.stderr == f"customer-export: can't search the service: answered 422: {message}\n"
