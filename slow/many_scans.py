#!/usr/bin/env python3
"""Sends SIGTERM in the middle of a run whose live.json has passed 1.8 GB.

It takes about a minute and 6 GB of disk. Run it in an empty folder, with the program in PROGRAM.
"""
import json
import os
import pathlib
import signal
import subprocess
import sys
import time

sys.dont_write_bytecode = True
sys.path.insert(0, str(pathlib.Path(__file__).resolve().parent.parent / "example"))
from recording import write_stream

paths = [f"{antenna}.bca" for antenna in range(128)]
for antenna, path in enumerate(paths):
    write_stream(path, antenna, 0, 1000, [b"\x50\x60" * 1000] * 1000)
scans = [f"target,{start},{start + 250}\n" for start in range(0, 1_000_000, 250)]
pathlib.Path("scans.csv").write_text("source,start,end\n" + "".join(scans))

live = pathlib.Path("out/live.json")
command = [os.environ["PROGRAM"], "-i", "250", "--scans", "scans.csv", "-o", "out", *paths]
with subprocess.Popen(command) as process:
    while process.poll() is None and not (live.exists() and live.stat().st_size > 1.8e9):
        time.sleep(0.1)
    time.sleep(0.5)
    process.terminate()
    sent_at = time.monotonic()

assert time.monotonic() - sent_at < 5
assert process.returncode == -signal.SIGTERM
assert not list(live.parent.glob(".*"))
seen = json.loads(live.read_text())
assert seen["state"] == "failed"
for tally in seen["tallies"]:
    own = [sums for sums in seen["baselines"] if tally["antenna"] in (sums["lower"], sums["upper"])]
    for part in ("real", "imaginary", "weight"):
        assert tally[part] == sum(sums[part] for sums in own), tally
