#!/usr/bin/env python3
"""Signals the built program while it's busy, which has to tell the solver and leave nothing else."""
import itertools
import json
import os
import pathlib
import signal
import sys

sys.dont_write_bytecode = True
sys.path.insert(0, str(pathlib.Path(__file__).resolve().parent.parent / "example"))
from live_checks import stop_with_signal
from recording import write_stream

FRAME_SAMPLES = 65535


def has_credit(live):
    return live.exists() and json.loads(live.read_text())["tallies"][0]["weight"] > 0


def is_saving_much(live):
    try:
        return any(draft.stat().st_size > 50e6 for draft in live.parent.glob(".live.json*"))
    except FileNotFoundError:
        return False


def check(paths, size, sent, options=(), every="200ms", is_ready=has_credit, results=()):
    folder = f"{len(paths)}-{size}"
    command = [os.environ["PROGRAM"], "-i", str(size), "--every", every, "-o", folder, *paths]
    stop_with_signal([*command, *options], folder, sent, is_ready)
    assert set(os.listdir(folder)) == {"live.json", *results}, folder


paths = [f"{antenna}.bca" for antenna in range(512)]
for antenna, path in enumerate(paths):
    write_stream(path, antenna, 0, FRAME_SAMPLES, [b"\x01\x01" * FRAME_SAMPLES] * 4)

# On one core, one window of the widest array can take far longer than 5 s.
os.environ["STET_CORES"] = "1"
signals = itertools.cycle([signal.SIGINT, signal.SIGTERM, signal.SIGHUP])
for antennas, size in [(32, 1), (512, 1), (512, 1000), (512, 100_000), (512, 1 << 37)]:
    check(paths[:antennas], size, next(signals))

pathlib.Path("scans.csv").write_text("source,start,end\n3C286,0,100\nCas A,100,1000000\n")
check(paths[:64], 2, next(signals), ["--scans", "scans.csv", "--average", "1"])

# One baseline is enough to have a scan listed with all 8,128, so live.json soon comes to over 2 GB.
# The signal comes during its last save, when the results are already complete.
for antenna in range(2, 128):
    write_stream(paths[antenna], antenna, 0, FRAME_SAMPLES, [])
scans = [f"target,{start},{start + 50}\n" for start in range(0, 200_000, 50)]
pathlib.Path("scans.csv").write_text("source,start,end\n" + "".join(scans))
results = ["visibilities.csv", "tallies.csv", "discards.csv", "intervals.csv"]
check(paths[:128], 50, next(signals), ["--scans", "scans.csv"], "1h", is_saving_much, results)
