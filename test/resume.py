#!/usr/bin/env python3
"""Stops the built program, $PROGRAM, with real signals, and resumes it until it has everyone.

An argument sets the number of customers, for timing a larger export by hand.
"""
import json
import os
import shutil
import signal
import sys
import threading
import time
from pathlib import Path

import harness

SIZE = int(sys.argv[1]) if len(sys.argv) > 1 else 100_000
START = 1_600_000_000
WAIT = 4

# Each run's signal, and the answer that it comes during: its status, and whether its body stalls.
# With no status, nothing is answered. The others have a Retry-After.
STOPS = [
    (signal.SIGINT, 429, False),
    (signal.SIGTERM, None, True),
    (signal.SIGINT, 200, True),
]


def customer(number):
    return {"id": number, "created": START + number, "notes": "x" * 250}


class Service(harness.Handler):
    def do_GET(self):
        server.searches += 1
        server.early_searches += time.monotonic() < server.blocked_until
        if server.holdup and server.searches == SIZE // 500:
            return self.hold_up(*server.holdup)

        offset, limit, filters = self.search()
        found = range(1, SIZE + 1)
        if filters:
            low, high = map(int, filters[0].removeprefix("created:").split(".."))
            found = range(max(low - START, 1), min(high - START, SIZE) + 1)
        page = {"total_count": len(found), "items": list(map(customer, found[offset:][:limit]))}
        self.respond(200, *harness.whole(json.dumps(page).encode()))

    def hold_up(self, status, stalls):
        if status:
            server.blocked_until = time.monotonic() + WAIT
            self.respond(status, {"retry-after": WAIT, "content-length": 100 if stalls else 0}, b"")
        server.is_held_up.set()


server = harness.serve(Service)
server.early_searches, server.blocked_until, server.is_held_up = 0, 0, threading.Event()


def running(folder, earlier, holdup=()):
    server.searches, server.holdup = 0, holdup
    server.is_held_up.clear()
    options = ["--resume", earlier] if earlier else []
    return harness.running(server, folder, *options, query="?key=hidden")


def export(folder, earlier, stop_signal=None, *holdup):
    """Returns the ids that were exported. The earlier export is then removed."""
    with running(folder, earlier, holdup) as run:
        if stop_signal:
            assert server.is_held_up.wait(120)
            time.sleep(1)
            run.send_signal(stop_signal)

        # A search has a minute to answer, so this is too short for sitting one out.
        summary, _ = run.communicate(timeout=50)

    assert (run.returncode, "interrupted" in summary) == ((1, True) if stop_signal else (0, False))
    assert server.early_searches == 0 and (not stop_signal or server.searches == SIZE // 500)
    for text in (file.read_text() for file in Path(folder).iterdir()):
        assert not any(secret in text for secret in ["127.0.0.1", "hidden", harness.TOKEN])

    if earlier:
        shutil.rmtree(earlier)
    with open(f"{folder}/customers.jsonl") as lines:
        return sorted(json.loads(line)["id"] for line in lines)


earlier, had = None, []
for number, stop in enumerate(STOPS):
    ids = export(f"run{number}", earlier, *stop)
    assert set(ids) > set(had)
    earlier, had = f"run{number}", ids

everyone = list(range(1, SIZE + 1))
assert export("all", earlier) == everyone

# A complete export takes the opening counts, and one for the whole search.
assert export("again", "all") == everyone and server.searches == harness.OPENING_COUNTS + 1

# The wait is kept even if the signal comes while the body of the 429 is on its way.
export("cut off", None, signal.SIGTERM, 429, True)
with running("unsaved", "cut off") as waiting:
    time.sleep(max(server.blocked_until - time.monotonic(), 1))
    waiting.terminate()
    assert waiting.wait(50) == 3 and server.searches == 0 and not os.path.exists("unsaved")
