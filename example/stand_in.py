"""A stand-in for the service, for trying README.md's example. It stops after half an hour.

It has 5,000 customers. 3,500 signed up two hours apart from the start of 2026, and the other 1,500
were imported in one second. It takes any token, and an argument sets its port.
"""
import json
import sys
import threading
import time
from http.server import BaseHTTPRequestHandler, ThreadingHTTPServer
from urllib.parse import parse_qs, urlparse

PORT = int(sys.argv[1]) if len(sys.argv) > 1 else 8765
CAP = 1000
NEW_YEAR = 1_767_225_600  # 2026-01-01T00:00:00Z
IMPORT_TIME = 1_788_255_000  # 2026-09-01T09:30:00Z

TIMES = [NEW_YEAR + 7200 * number for number in range(3500)] + [IMPORT_TIME] * 1500
CUSTOMERS = [
    {"id": number, "created": created, "plan": ["free", "team", "pro"][number % 3]}
    for number, created in enumerate(TIMES, start=1)
]


def narrow(customers, condition):
    """Applies a filter, such as "id:1..99" or "plan:free,team"."""
    name, values = condition.split(":", 1)
    if ".." in values:
        low, high = map(int, values.split(".."))
        return [one for one in customers if name in one and low <= one[name] <= high]
    return [one for one in customers if one.get(name) in values.split(",")]


class Service(BaseHTTPRequestHandler):
    def do_GET(self):
        query = parse_qs(urlparse(self.path).query)
        matches = CUSTOMERS
        for condition in query["filter"][0].split(";") if "filter" in query else []:
            matches = narrow(matches, condition)

        offset, limit = int(query["offset"][0]), int(query["limit"][0])
        page = {"total_count": len(matches), "items": matches[:CAP][offset:offset + limit]}
        body = json.dumps(page).encode()
        self.send_response(200)
        self.send_header("content-length", len(body))
        self.end_headers()
        self.wfile.write(body)

    def log_message(self, *_):
        pass


server = ThreadingHTTPServer(("127.0.0.1", PORT), Service)
threading.Thread(target=server.serve_forever, daemon=True).start()
print(f"The stand-in is at http://127.0.0.1:{PORT}/customers", flush=True)
time.sleep(30 * 60)
