#!/usr/bin/env python3
"""Checks the errors that the built program, $PROGRAM, gives for damaged and very large refusals."""
import gzip
import json
from pathlib import Path

import harness
from harness import OPENING_COUNTS, PAGE_OF_ONE, whole

LARGEST = 16 << 20
ESCAPES = r"%70\u0068/"  # These begin the token, the address and its path.


def zipped(body):
    packed = gzip.compress(body)
    return {"content-length": len(packed), "content-encoding": "gzip"}, packed


# The headers of each body, what's sent before the connection closes, and the end of its error.
REFUSALS = {
    "with no length": ({}, b"No", ": No"),
    "chunked": ({"transfer-encoding": "chunked"}, b"2\r\nNo\r\n0\r\n\r\n", ": No"),
    "badly chunked": ({"transfer-encoding": "chunked"}, b"2\r\nNo\r\nzz\r\n", ""),
    "broken off": ({"content-length": 9}, b"No", ""),
    "largest": (*whole(b"x" * LARGEST), f": {'x' * 200}..."),
    "largest, zipped": (*zipped(b"No".rjust(LARGEST)), ": No"),
    "largest JSON": (*whole(b'{"a":[' + b"0," * (LARGEST // 2 - 11) + b'0],"error":"No"}'), ": No"),
    "too large": (*whole(b"x" * (LARGEST + 1)), ""),
    "too large, zipped": (*zipped(b"x" * (LARGEST + 1)), ""),
    "full of escapes": (*whole(ESCAPES.encode() * (LARGEST // 10)), f": {ESCAPES * 20}..."),
    "full of the token": (*whole(b"placeholder " * (LARGEST // 12)), f": {'*** ' * 50}..."),
}


class Service(harness.Handler):
    def do_GET(self):
        server.pages_left -= 1
        is_refused = server.pages_left < 0
        status, (headers, body) = server.refusal if is_refused else (200, whole(PAGE_OF_ONE))
        self.respond(status, headers | {"content-type": "text/plain", "connection": "close"}, body)


server = harness.serve(Service)


def export(pages, refusal, *arguments):
    """Runs the program against a service that refuses it after this many pages."""
    server.pages_left, server.refusal = pages, (422, refusal)
    run = harness.run(server, *arguments, "--passes", "1")
    assert server.pages_left == -1, run
    return run


for name, (headers, body, ending) in REFUSALS.items():
    run = export(OPENING_COUNTS, (headers, body), name)
    assert run.returncode == 1 and run.stdout.endswith(f": answered 422{ending}\n"), run
    [window] = json.loads(Path(name, "account.json").read_bytes())["windows"]
    assert window["error"] == f"answered 422{ending}", name

# Nothing but --message-length cuts a message on standard error.
message = "é" * 100_000
run = export(0, whole(message.encode()), "unsaved", "--message-length", "100000")
assert run.returncode == 3
assert run.stderr == f"customer-export: can't search the service: answered 422: {message}\n"
