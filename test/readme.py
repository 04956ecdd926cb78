#!/usr/bin/env python3
"""Runs README.md's example with the built program, $PROGRAM, and expects the summaries it shows."""
import os
import re
import subprocess
import sys
from pathlib import Path

PROJECT = Path(__file__).resolve().parent.parent
PORT = os.environ["PORT"]
README = (PROJECT / "README.md").read_text(encoding="utf-8").replace(":8765/", f":{PORT}/")

[stand_in] = re.findall(r"^    \$ python3 (\S+) &$", README, re.MULTILINE)
[settings] = re.findall(r"^    \$ export (.*)$", README, re.MULTILINE)
runs = re.findall(r"^    \$ tmp/customer-export (.*)\n((?:    .*\n)+)", README, re.MULTILINE)
assert len(runs) == 3

os.mkdir("tmp")
environment = os.environ | dict(setting.split("=") for setting in settings.split())
with subprocess.Popen([sys.executable, PROJECT / stand_in, PORT], stdout=subprocess.PIPE) as service:
    try:
        service.stdout.readline()  # It's listening once it has printed its address.
        for arguments, shown in runs:
            command = [os.environ["PROGRAM"], *arguments.split()]
            run = subprocess.run(command, env=environment, capture_output=True, text=True, timeout=120)
            assert run.stdout.splitlines() == [line.strip() for line in shown.splitlines()], run
    finally:
        service.kill()
