#!/usr/bin/env python3
"""Sends SIGTERM in the middle of a run whose live.json has passed 1.8 GB.

It takes about a minute and 6 GB of disk. Run it in an empty folder, with the program in PROGRAM.
"""
import os
import pathlib
import signal
import sys

sys.dont_write_bytecode = True
project = pathlib.Path(__file__).resolve().parent.parent
sys.path[:0] = [str(project / "example"), str(project / "test")]
from live_checks import check_balance, stop_with_signal
from recording import write_stream


def is_large(live):
    return live.exists() and live.stat().st_size > 1.8e9


paths = [f"{antenna}.bca" for antenna in range(128)]
for antenna, path in enumerate(paths):
    write_stream(path, antenna, 0, 1000, [b"\x50\x60" * 1000] * 1000)
scans = [f"target,{start},{start + 250}\n" for start in range(0, 1_000_000, 250)]
pathlib.Path("scans.csv").write_text("source,start,end\n" + "".join(scans))

command = [os.environ["PROGRAM"], "-i", "250", "--scans", "scans.csv", "-o", "out", *paths]
check_balance(stop_with_signal(command, "out", signal.SIGTERM, is_large, seconds_later=0.5))
