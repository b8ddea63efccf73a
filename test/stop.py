#!/usr/bin/env python3
"""Signals the built program while it's busy, which has to tell the solver and leave nothing else."""
import json
import os
import pathlib
import signal
import subprocess
import sys
import time

sys.dont_write_bytecode = True
sys.path.insert(0, str(pathlib.Path(__file__).resolve().parent.parent / "example"))
from recording import write_stream

FRAME_SAMPLES = 65535


def check(name, antennas, size, sent):
    paths = [f"{name}{antenna}.bca" for antenna in range(antennas)]
    for antenna, path in enumerate(paths):
        write_stream(path, antenna, 0, FRAME_SAMPLES, [b"\x01\x01" * FRAME_SAMPLES] * 4)

    with subprocess.Popen([os.environ["PROGRAM"], "-i", str(size), "-o", name, *paths]) as process:
        live = pathlib.Path(name, "live.json")
        while process.poll() is None and not (live.exists() and has_credit(live)):
            time.sleep(0.1)
        process.send_signal(sent)
    for path in paths:
        os.remove(path)

    assert process.returncode == -sent, name
    assert json.loads(live.read_text())["state"] == "failed", name
    assert os.listdir(name) == ["live.json"], name


def has_credit(live):
    return json.loads(live.read_text())["tallies"][0]["weight"] > 0


# On one core, a single window of this array takes far longer than the 5 s that a signal allows.
os.environ["STET_CORES"] = "1"
check("wide", antennas=512, size=100_000, sent=signal.SIGTERM)
