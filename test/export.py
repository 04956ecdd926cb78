#!/usr/bin/env python3
"""Runs the built program, $PROGRAM, against a busy service on the loopback address.

An argument sets the number of customers, for timing a larger export by hand.
"""
import bisect
import json
import os
import random
import sys
import time

import harness

CAP = 1000
SIZE = int(sys.argv[1]) if len(sys.argv) > 1 else 50_000
IMPORTED = 4000
IMPORT_TIME = 1_600_000_000
BUSY_SEARCHES = 400

# The searches that are told to wait: the status, the seconds, and whether the body breaks off.
WAITS = {21: (403, 1, False), 50: (429, 1, False), 70: (429, 2, True), 80: (200, 2, True)}

rng = random.Random(1)


def customer(number, created):
    return {
        "id": number,
        "created": created,
        "plan": rng.choice(["free", "team", "pro"]),
        "name": f"Zoë \"{number}\"\n",
        "notes": "x" * 200,
    }


# The customers are in order of creation. Those that were imported share one instant.
rows = [customer(n, IMPORT_TIME) for n in range(IMPORTED)]
rows += [customer(n, rng.randrange(1_400_000_000, 1_700_000_000)) for n in range(IMPORTED, SIZE)]
rows.sort(key=lambda row: row["created"])
times = [row["created"] for row in rows]
everyone = {row["id"]: row for row in rows}
searches = 0
blocked_until = 0
early_searches = 0


def matches(filters):
    found = rows
    for name, values in (text.split(":") for text in filters):
        if ".." not in values:
            found = [row for row in found if row[name] in values.split(",")]
            continue
        low, high = map(int, values.split(".."))
        if name == "created":
            found = rows[bisect.bisect_left(times, low):bisect.bisect_right(times, high)]
        else:
            found = [row for row in found if low <= row[name] <= high]
    return found


class Service(harness.Handler):
    def do_GET(self):
        global searches, blocked_until, early_searches
        searches += 1
        early_searches += time.monotonic() < blocked_until
        offset, limit, filters = self.search()
        if self.headers["authorization"] != f"Bearer {harness.TOKEN}":
            return self.answer(401)
        if offset + limit > CAP:
            return self.answer(422)
        if searches in WAITS:
            status, seconds, breaks_off = WAITS[searches]
            blocked_until = time.monotonic() + seconds
            return self.answer(status, headers={"retry-after": seconds}, breaks_off=breaks_off)
        if searches == 90:
            return self.answer(502)

        found = matches(filters)
        self.answer(200, {"total_count": len(found), "items": found[offset:offset + limit]})

        # For a while, customers are deleted just after they've been read, which shifts the pages.
        if searches < BUSY_SEARCHES and searches % 7 == 0 and found:
            at = rows.index(found[0])
            del rows[at], times[at]

    def answer(self, status, body=None, headers={}, breaks_off=False):
        length, data = harness.whole(json.dumps(body).encode())
        self.respond(status, length | headers, data[:1] if breaks_off else data)
        self.close_connection = breaks_off


server = harness.serve(Service)


def export(folder, *options, stdout=None):
    code = harness.run(server, folder, *options, stdout=stdout, stderr=None, timeout=600).returncode
    with open(f"{folder}/customers.jsonl", encoding="utf-8") as lines:
        records = [json.loads(line) for line in lines]
    with open(f"{folder}/account.json", encoding="utf-8") as text:
        account = json.load(text)

    assert len({record["id"] for record in records}) == len(records) == account["records"]
    assert all(record == everyone[record["id"]] for record in records)
    assert account["complete"] == (code == 0)
    for window in account["windows"]:
        assert window["server_count"] < CAP or window["was_split"] or window["status"] == "capped"
    return code, {record["id"] for record in records}, account


code, ids, account = export("all", "--split-by", "plan:free,team,pro", "--split-by", f"id:0..{SIZE}")
assert code == 0 and len(rows) < SIZE and ids == {row["id"] for row in rows}
assert all(window["server_count"] == window["distinct_records"] for window in account["windows"])
assert early_searches == 0
assert os.stat("all/customers.jsonl").st_mode & 0o077 == 0
print(f"{len(ids)} records in {searches} searches")

# With no field to divide the import by, only its first thousand can be had.
code, ids, account = export("day", "--since", "2020-09-13", "--until", "2020-09-14", "--passes", "1")
capped = [window for window in account["windows"] if window["status"] == "capped"]
assert code == 1
assert [(window["since"], window["distinct_records"]) for window in capped] == [
    ("2020-09-13T12:26:40Z", CAP)
]

# The exit code is still the verdict if the summary can't be printed.
reader, closed_pipe = os.pipe()
os.close(reader)
with open("/dev/full", "w") as full_disk:
    assert export("full", "--until", "2015-01-01", stdout=full_disk)[0] == 0
assert export("closed", "--since", "2020-09-13", "--until", "2020-09-14", "--passes", "1",
              stdout=closed_pipe)[0] == 1
