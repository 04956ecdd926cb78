#!/usr/bin/env python3
"""Checks that the built program, $PROGRAM, keeps to a wait that comes with a damaged body.

The fakes in src/ can't damage a body, so this uses real connections on the loopback address.
"""
import gzip
import itertools
import time
from concurrent.futures import ThreadPoolExecutor

import harness
from harness import PAGE_OF_ONE as PAGE

# This is longer than the program waits of its own accord, before a retry or a second pass.
WAIT = 4

WAITING_SEARCH = harness.OPENING_COUNTS + 1

ZIPPED = gzip.compress(PAGE)
GZIP = {"content-encoding": "gzip"}
CHUNKED = {"transfer-encoding": "chunked"}

STATUSES = [200, 403, 429, 503]

# The headers that describe each body, and what's sent before the connection closes.
BODIES = {
    "whole": ({"content-length": len(PAGE)}, PAGE),
    "broken off": ({"content-length": len(PAGE)}, PAGE[:9]),
    "broken off, with no length": ({}, PAGE[:9]),
    "badly chunked": (CHUNKED, b"zz\r\n"),
    "zipped": (GZIP | {"content-length": len(ZIPPED)}, ZIPPED),
    "half zipped": (GZIP | {"content-length": 20}, ZIPPED[:20]),
    "not zipped, though it says so": (GZIP | {"content-length": len(PAGE)}, PAGE),
}


class Service(harness.Handler):
    def do_GET(self):
        self.server.times.append(time.monotonic())
        status, (headers, body) = 200, BODIES["zipped"]
        if len(self.server.times) == WAITING_SEARCH:
            status, (headers, body) = self.server.answer
            headers = headers | {"retry-after": WAIT}

        self.respond(status, headers | {"connection": "close"}, body)


def problem_with(status, body):
    """Exports a service of one customer, and says what went wrong, if anything did."""
    server = harness.serve(Service)
    server.times, server.answer = [], (status, BODIES[body])
    name = f"{status}, {body}"
    run = harness.run(server, name)
    if (run.returncode, run.stdout) != (0, "Complete: exported 1 record.\n"):
        return f"{name}: {run}"

    answered, *later = server.times[WAITING_SEARCH - 1:]
    if bool(later) == (status == 200 and body in ("whole", "zipped")):
        return f"{name}: there were {len(later)} more searches"
    if later and later[0] - answered < WAIT:
        return f"{name}: asked again after {later[0] - answered:.1f} s"


cases = list(itertools.product(STATUSES, BODIES))
with ThreadPoolExecutor(len(cases)) as pool:
    problems = [problem for problem in pool.map(problem_with, *zip(*cases)) if problem]
assert not problems, "\n".join(problems)
