#!/usr/bin/env python3
"""Stops the built program, $PROGRAM, with real signals, and resumes it until it has everyone.

An argument sets the number of customers, for timing a larger export by hand.
"""
import json
import os
import shutil
import signal
import subprocess
import sys
import threading
import time
from http.server import BaseHTTPRequestHandler, ThreadingHTTPServer
from pathlib import Path
from urllib.parse import parse_qs, urlparse

SIZE = int(sys.argv[1]) if len(sys.argv) > 1 else 100_000
START = 1_600_000_000
WAIT = 4

# Each run's signal, and the answer that it comes during: its status, and whether its body stalls.
# With no status, nothing is answered. The others have a Retry-After.
STOPS = [
    (signal.SIGINT, 429, False),
    (signal.SIGTERM, None, True),
    (signal.SIGINT, 200, True),
]


def customer(number):
    return {"id": number, "created": START + number, "notes": "x" * 250}


class Service(BaseHTTPRequestHandler):
    protocol_version = "HTTP/1.1"
    disable_nagle_algorithm = True

    def do_GET(self):
        server.searches += 1
        server.early_searches += time.monotonic() < server.blocked_until
        if server.holdup and server.searches == SIZE // 500:
            return self.hold_up(*server.holdup)

        query = parse_qs(urlparse(self.path).query)
        found = range(1, SIZE + 1)
        if "filter" in query:
            low, high = map(int, query["filter"][0].removeprefix("created:").split(".."))
            found = range(max(low - START, 1), min(high - START, SIZE) + 1)
        page = found[int(query["offset"][0]):][:int(query["limit"][0])]
        body = json.dumps({"total_count": len(found), "items": list(map(customer, page))}).encode()
        self.send_response(200)
        self.send_header("content-length", len(body))
        self.end_headers()
        self.wfile.write(body)

    def hold_up(self, status, stalls):
        if status:
            server.blocked_until = time.monotonic() + WAIT
            self.send_response(status)
            self.send_header("retry-after", WAIT)
            self.send_header("content-length", 100 if stalls else 0)
            self.end_headers()
        server.is_held_up.set()

    def log_message(self, *_):
        pass


server = ThreadingHTTPServer(("127.0.0.1", 0), Service)
server.early_searches, server.blocked_until, server.is_held_up = 0, 0, threading.Event()
server.handle_error = lambda *_: None  # A run that's stopped may reset its connection.
threading.Thread(target=server.serve_forever, daemon=True).start()


def start(folder, earlier, holdup=()):
    settings = {
        "CUSTOMERS_URL": f"http://127.0.0.1:{server.server_port}/customers?key=hidden",
        "CUSTOMERS_TOKEN": "placeholder",
    }
    server.searches, server.holdup = 0, holdup
    server.is_held_up.clear()
    command = [os.environ["PROGRAM"], folder] + (["--resume", earlier] if earlier else [])
    return subprocess.Popen(command, env=os.environ | settings, stdout=subprocess.PIPE, text=True)


def export(folder, earlier, stop_signal=None, *holdup):
    """Returns the ids that were exported. The earlier export is then removed."""
    run = start(folder, earlier, holdup)
    try:
        if stop_signal:
            assert server.is_held_up.wait(120)
            time.sleep(1)
            run.send_signal(stop_signal)

        # A search has a minute to answer, so this is too short for sitting one out.
        summary, _ = run.communicate(timeout=50)
    finally:
        run.kill()

    assert (run.returncode, "interrupted" in summary) == ((1, True) if stop_signal else (0, False))
    assert server.early_searches == 0 and (not stop_signal or server.searches == SIZE // 500)
    for text in (file.read_text() for file in Path(folder).iterdir()):
        assert not any(secret in text for secret in ["127.0.0.1", "hidden", "placeholder"])

    if earlier:
        shutil.rmtree(earlier)
    with open(f"{folder}/customers.jsonl") as lines:
        return sorted(json.loads(line)["id"] for line in lines)


earlier, had = None, []
for number, stop in enumerate(STOPS):
    ids = export(f"run{number}", earlier, *stop)
    assert set(ids) > set(had)
    earlier, had = f"run{number}", ids

everyone = list(range(1, SIZE + 1))
assert export("all", earlier) == everyone

# A complete export takes the four opening counts, and one for the whole search.
assert export("again", "all") == everyone and server.searches == 5

# The wait is kept even if the signal comes while the body of the 429 is on its way.
export("cut off", None, signal.SIGTERM, 429, True)
waiting = start("unsaved", "cut off")
time.sleep(max(server.blocked_until - time.monotonic(), 1))
waiting.terminate()
assert waiting.wait(50) == 3 and server.searches == 0 and not os.path.exists("unsaved")
